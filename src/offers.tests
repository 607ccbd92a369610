import calls
import server/scenarios
import ./cast {
  Salon, agreed, agreeing, declining, lasting, offering, on_first_screen, open_offer, owes, records,
  sam_owes, summary, withdrawing,
}
import ./home
import ./main { play }
import ./offers
import ./people
import ./waiting
import ./terms { february, march }

with scenarios

test "an offer is of one to all, by the stylist or an owner, and to another stylist who's here" {
  play(() => {
    Salon { owner, ann, bea, sam, tess, uma } = sam_owes(3)
    owner.client.send(Server.people.set_disabled(uma.id, true))
    for count in [-1, 0, 4] {
      expect sam.client.send(offering(ann, sam, count, tess)) fails e and e.kind is :invalid
    }

    for taker in [sam, bea, uma, ann] {
      expect sam.client.send(offering(ann, sam, 1, taker)) fails e and e.kind is :invalid
    }

    expect ann.client.send(offering(ann, sam, 1, tess)) fails e and e.kind is :forbidden
    expect tess.client.send(offering(ann, sam, 1, tess)) fails e and e.kind is :not_found

    // Ann can't teach herself, even once she's a stylist.
    owner.client.send(Server.people.set_role(ann.id, :stylist))
    expect sam.client.send(offering(ann, sam, 1, ann)) fails e and e.kind is :invalid
    expect sam.client.send(Server.offers.takers(ann.id, sam.id)).map(it => it.name)
      == ["Owner", "Tess"]
    expect ann.client.send(Server.offers.takers(ann.id, sam.id)).is_empty()

    owner.client.send(Server.people.set_disabled(ann.id, true))
    expect sam.client.send(offering(ann, sam, 1, tess)) fails e and e.kind is :invalid
    expect sam.client.send(Server.offers.takers(ann.id, sam.id)).is_empty()
    expect open_offer(owner, ann, sam) is none
  })
}

test "its three people and owners see an offer, and it waits for the apprentice and the taker" {
  play(() => {
    Salon { owner, ann, bea, sam, tess, uma } = sam_owes(3)
    made = sam.client.send(offering(ann, sam, 2, tess))
    expect [made.apprentice, made.giver, made.taker].map(it => it.name) == ["Ann", "Sam", "Tess"]
    expect made.dates == [february(1), february(10)]
    for reader in [owner, ann, sam, tess] { expect open_offer(reader, ann, sam)?.proposal == made }
    for reader in [ann, tess] {
      expect on_first_screen(reader).map(it => it.proposal) == [made]
    }

    for other in [owner, sam] {
      expect other.client.send(agreeing(made)) fails e and e.kind is :forbidden
    }

    for outsider in [bea, uma] {
      expect on_first_screen(outsider).is_empty()
      expect open_offer(outsider, ann, sam) is none
      expect outsider.client.send(agreeing(made)) fails e and e.kind is :not_found
      expect outsider.client.send(declining(made)) fails e and e.kind is :not_found
      expect outsider.client.send(withdrawing(made)) fails e and e.kind is :not_found
    }
  })
}

test "the apprentice or the taker declines an offer, and its maker or an owner withdraws it" {
  play(() => {
    Salon { owner, ann, sam, tess, uma, .. } = sam_owes(3)
    for (maker, ending, allowed) in [
      (copy sam, declining, [ann.id, tess.id]),
      (copy sam, withdrawing, [sam.id, owner.id]),
      (copy owner, withdrawing, [owner.id, owner.id]),
    ] {
      for actor in [owner, ann, sam, tess] {
        made = maker.client.send(offering(ann, sam, 1, tess))
        expect sam.client.send(offering(ann, sam, 1, uma)) fails e and e.kind is :invalid
        if allowed.has(actor.id) {
          actor.client.send(ending(made))
        } else {
          expect actor.client.send(ending(made)) fails e and e.kind is :forbidden
          owner.client.send(withdrawing(made))
        }

        expect open_offer(ann, ann, sam) is none
      }
    }
  })
}

test "an owner who's been demoted can withdraw their offer only if they're one of its three people" {
  play(() => {
    Salon { owner, ann, sam, tess, uma, .. } = sam_owes(3)
    maker = copy each(sam, tess, uma)
    owner.client.send(Server.people.set_role(maker.id, :owner))
    made = maker.client.send(offering(ann, sam, 1, tess))
    owner.client.send(Server.people.set_role(maker.id, :stylist))
    if maker.id == uma.id {
      expect maker.client.send(withdrawing(made)) fails e and e.kind is :not_found
      expect open_offer(ann, ann, sam) is not none
    } else {
      maker.client.send(withdrawing(made))
      expect open_offer(ann, ann, sam) is none
    }
  })
}

test "an offer is out of date if a lesson is taught, even if the next has the same date" {
  play(() => {
    Salon { ann, sam, tess, .. } = sam_owes(3)
    agreed(ann, sam, lasting(600, february(1)))
    _ = sam.client.send(offering(ann, sam, 1, tess))
    agreed(ann, sam, lasting(600, february(2)))
    expect on_first_screen(tess)[0].why_out_of_date is none
    agreed(sam, ann, lasting(45, march(1)))
    expect on_first_screen(tess)[0].why_out_of_date
      == "These are no longer the oldest lessons owed."
  })
}

test "nothing moves until both agree, and then the lessons keep their dates and the hours stay" {
  play(() => {
    Salon { ann, bea, sam, tess, .. } = sam_owes(3)
    made = sam.client.send(offering(ann, sam, 2, tess))
    tess.client.send(agreeing(made))
    expect tess.client.send(agreeing(made)) fails e and e.kind is :forbidden
    expect owes(sam, ann).size == 3 and owes(tess, ann).is_empty()
    expect on_first_screen(tess)[0].yet_to_agree == [made.apprentice]

    ann.client.send(agreeing(made))
    (his, hers) = (summary(sam, ann, sam), summary(tess, ann, tess))
    expect hers.owed.map(it => (it.since, it.days, it.is_taken_over))
      == [(february(1), 28, true), (february(10), 19, true)]
    expect bea.client.send(Server.waiting.overdue()).map(it => (it.stylist.name, it.waits))
      == [("Tess", hers.owed)]
    expect tess.client.send(Server.home.overview()).pairs == [hers]
    expect owes(sam, ann) == [february(20)] and (his.leftover, hers.leftover) == (120, 0)
    expect records(tess, ann, sam).is_empty()
    expect summary(tess, ann, sam) fails e and e.kind is :not_found

    // It's final.
    expect ann.client.send(declining(made)) fails e and e.kind is :not_found
    expect sam.client.send(withdrawing(made)) fails e and e.kind is :not_found

    for stylist in [sam, tess] { agreed(stylist, ann, lasting(45, march(1))) }
    expect owes(sam, ann).is_empty() and owes(tess, ann) == [february(10)]
  })
}

test "an offer that's out of date can't be agreed to, and has to end before another is made" {
  play(() => {
    Salon { ann, sam, tess, uma, .. } = sam_owes(3)
    made = sam.client.send(offering(ann, sam, 2, tess))
    ann.client.send(agreeing(made))
    agreed(sam, ann, lasting(45, march(1)))
    open = copy on_first_screen(tess)[0]
    expect open.why_out_of_date is not none and not open.may_agree and open.may_decline
    expect tess.client.send(agreeing(made)) fails e and e.message.contains("out of date")
    expect owes(sam, ann) == [february(10), february(20)]

    expect sam.client.send(offering(ann, sam, 1, uma)) fails e and e.message.contains("already")
    sam.client.send(withdrawing(made))
    uma.client.send(declining(sam.client.send(offering(ann, sam, 1, uma))))
    expect owes(sam, ann) == [february(10), february(20)]
  })
}
