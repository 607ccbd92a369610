import calls { ExportCall }
import server/scenarios
import ./cast { Actor, agreed, hired, lasting, open_salon }
import ./home
import ./main { play }
import ./offers
import ./people
import ./terms { february, march }

with scenarios

pub data Salon { owner: Actor, ann: Actor, bea: Actor, sam: Actor, tess: Actor, uma: Actor }

// Sam owes Ann three lessons, since February 1, 10 and 20, with two hours left over.
pub fn sam_owes_three() -> Salon {
  (owner, ann, sam) = open_salon()
  for (day, minutes) in [(1, 600), (10, 600), (20, 720)] {
    agreed(ann, sam, lasting(minutes, february(day)))
  }

  Salon {
    owner,
    ann,
    bea: hired("Bea", :apprentice),
    sam,
    tess: hired("Tess", :stylist),
    uma: hired("Uma", :stylist),
  }
}

pub fn offering(apprentice: Actor, giver: Actor, count: Int, taker: Actor) -> ExportCall<Proposal> {
  Server.offers.make(apprentice.id, giver.id, count, taker.id)
}

pub fn declining(seen: Proposal) -> ExportCall<()> { Server.offers.decline(Seen.of(seen)) }
pub fn withdrawing(seen: Proposal) -> ExportCall<()> { Server.offers.withdraw(Seen.of(seen)) }

pub fn open_offer(reader: Actor, apprentice: Actor, giver: Actor) -> OpenOffer? {
  reader.client.send(Server.offers.of_pair(apprentice.id, giver.id))
}

pub fn on_first_screen(reader: Actor) -> List<OpenOffer> {
  reader.client.send(Server.home.overview()).offers
}

test "an offer is of one to all, by the stylist or an owner, and to another stylist who's here" {
  play(() => {
    Salon { owner, ann, bea, sam, tess, uma } = sam_owes_three()
    owner.client.send(Server.people.set_disabled(uma.id, true))
    for count in [-1, 0, 4] {
      expect sam.client.send(offering(ann, sam, count, tess)) fails e and e.kind is :invalid
    }

    for taker in [sam, bea, uma, ann] {
      expect sam.client.send(offering(ann, sam, 1, taker)) fails e and e.kind is :invalid
    }

    expect ann.client.send(offering(ann, sam, 1, tess)) fails e and e.kind is :forbidden
    expect tess.client.send(offering(ann, sam, 1, tess)) fails e and e.kind is :not_found

    // Ann can't teach herself, even once she's a stylist.
    owner.client.send(Server.people.set_role(ann.id, :stylist))
    expect sam.client.send(offering(ann, sam, 1, ann)) fails e and e.kind is :invalid
    expect sam.client.send(Server.offers.takers(ann.id, sam.id)).map(it => it.name)
      == ["Owner", "Tess"]
    expect ann.client.send(Server.offers.takers(ann.id, sam.id)).is_empty()

    owner.client.send(Server.people.set_disabled(ann.id, true))
    expect sam.client.send(offering(ann, sam, 1, tess)) fails e and e.kind is :invalid
    expect sam.client.send(Server.offers.takers(ann.id, sam.id)).is_empty()
    expect open_offer(owner, ann, sam) is none
  })
}

test "its three people and owners see an offer, and it waits for the apprentice and the taker" {
  play(() => {
    Salon { owner, ann, bea, sam, tess, uma } = sam_owes_three()
    made = sam.client.send(offering(ann, sam, 2, tess))
    expect [made.apprentice, made.giver, made.taker].map(it => it.name) == ["Ann", "Sam", "Tess"]
    expect made.dates == [february(1), february(10)]
    for reader in [owner, ann, sam, tess] { expect open_offer(reader, ann, sam)?.proposal == made }
    for reader in [ann, tess] {
      expect on_first_screen(reader).map(it => it.proposal) == [made]
    }

    for outsider in [bea, uma] {
      expect on_first_screen(outsider).is_empty()
      expect open_offer(outsider, ann, sam) is none
      expect outsider.client.send(declining(made)) fails e and e.kind is :not_found
      expect outsider.client.send(withdrawing(made)) fails e and e.kind is :not_found
    }
  })
}

test "the apprentice or the taker declines an offer, and its maker or an owner withdraws it" {
  play(() => {
    Salon { owner, ann, sam, tess, uma, .. } = sam_owes_three()
    for (maker, ending, allowed) in [
      (copy sam, declining, [ann.id, tess.id]),
      (copy sam, withdrawing, [sam.id, owner.id]),
      (copy owner, withdrawing, [owner.id, owner.id]),
    ] {
      for actor in [owner, ann, sam, tess] {
        made = maker.client.send(offering(ann, sam, 1, tess))
        expect sam.client.send(offering(ann, sam, 1, uma)) fails e and e.kind is :invalid
        if allowed.has(actor.id) {
          actor.client.send(ending(made))
        } else {
          expect actor.client.send(ending(made)) fails e and e.kind is :forbidden
          owner.client.send(withdrawing(made))
        }

        expect open_offer(ann, ann, sam) is none
      }
    }
  })
}

test "an offer is out of date if a lesson is taught, even if the next has the same date" {
  play(() => {
    Salon { ann, sam, tess, .. } = sam_owes_three()
    agreed(ann, sam, lasting(600, february(1)))
    _ = sam.client.send(offering(ann, sam, 1, tess))
    agreed(ann, sam, lasting(600, february(2)))
    expect on_first_screen(tess)[0].why_out_of_date is none
    agreed(sam, ann, lasting(45, march(1)))
    expect on_first_screen(tess)[0].why_out_of_date
      == "These are no longer the oldest lessons owed."
  })
}
