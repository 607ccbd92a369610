// Who may make, see, answer and withdraw an offer, and what agreeing to it does.
import tasks
import server/scenarios
import ./cast {
  Salon, agreed, agreeing, confirming, declining, lasting, logged, logging, offering,
  on_first_screen, open_offer, owes, questioning, records, sam_owes, summary, withdrawing,
}
import ./home
import ./main { play }
import ./offers { Proposal }
import ./people
import ./waiting
import ./terms { february, march }

with scenarios

test "an offer is of one to all, by the stylist or an owner, and to another stylist who's here" {
  play(() => {
    Salon { owner, ann, bea, sam, tess, uma } = sam_owes(3)
    owner.client.send(Server.people.set_disabled(uma.id, true))
    for count in [-1, 0, 4] {
      expect sam.client.send(offering(ann, sam, count, tess)) fails e and e.kind is :invalid
    }

    for taker in [sam, bea, uma, ann] {
      expect sam.client.send(offering(ann, sam, 1, taker)) fails e and e.kind is :invalid
    }

    expect ann.client.send(offering(ann, sam, 1, tess)) fails e and e.kind is :forbidden
    expect tess.client.send(offering(ann, sam, 1, tess)) fails e and e.kind is :not_found

    // Ann can't teach herself, even once she's a stylist.
    owner.client.send(Server.people.set_role(ann.id, :stylist))
    expect sam.client.send(offering(ann, sam, 1, ann)) fails e and e.kind is :invalid
    expect sam.client.send(Server.offers.takers(ann.id, sam.id)).map(it => it.name)
      == ["Owner", "Tess"]
    expect ann.client.send(Server.offers.takers(ann.id, sam.id)).is_empty()

    owner.client.send(Server.people.set_disabled(ann.id, true))
    expect sam.client.send(offering(ann, sam, 1, tess)) fails e and e.kind is :invalid
    expect sam.client.send(Server.offers.takers(ann.id, sam.id)).is_empty()
    expect open_offer(owner, ann, sam) is none
  })
}

test "its three people and owners see an offer, and it waits for the apprentice and the taker" {
  play(() => {
    Salon { owner, ann, bea, sam, tess, uma } = sam_owes(3)
    made = sam.client.send(offering(ann, sam, 2, tess))
    expect [made.apprentice, made.giver, made.taker].map(it => it.name) == ["Ann", "Sam", "Tess"]
    expect made.dates == [february(1), february(10)]
    for reader in [owner, ann, sam, tess] { expect open_offer(reader, ann, sam)?.proposal == made }
    for reader in [ann, tess] {
      expect on_first_screen(reader).map(it => it.proposal) == [made]
    }

    for other in [owner, sam] {
      expect other.client.send(agreeing(made)) fails e and e.kind is :forbidden
    }

    for outsider in [bea, uma] {
      expect on_first_screen(outsider).is_empty()
      expect open_offer(outsider, ann, sam) is none
      expect outsider.client.send(agreeing(made)) fails e and e.kind is :not_found
      expect outsider.client.send(declining(made)) fails e and e.kind is :not_found
      expect outsider.client.send(withdrawing(made)) fails e and e.kind is :not_found
    }
  })
}

test "the apprentice or the taker declines an offer, and its maker or an owner withdraws it" {
  play(() => {
    Salon { owner, ann, sam, tess, uma, .. } = sam_owes(3)
    for (maker, ending, allowed) in [
      (copy sam, declining, [ann.id, tess.id]),
      (copy sam, withdrawing, [sam.id, owner.id]),
      (copy owner, withdrawing, [owner.id, owner.id]),
    ] {
      for actor in [owner, ann, sam, tess] {
        made = maker.client.send(offering(ann, sam, 1, tess))
        expect sam.client.send(offering(ann, sam, 1, uma)) fails e and e.kind is :invalid
        if allowed.has(actor.id) {
          actor.client.send(ending(made))
        } else {
          expect actor.client.send(ending(made)) fails e and e.kind is :forbidden
          owner.client.send(withdrawing(made))
        }

        expect open_offer(ann, ann, sam) is none
      }
    }
  })
}

test "an owner who's been demoted can withdraw their offer only if they're one of its three people" {
  play(() => {
    Salon { owner, ann, sam, tess, uma, .. } = sam_owes(3)
    maker = copy each(sam, tess, uma)
    owner.client.send(Server.people.set_role(maker.id, :owner))
    made = maker.client.send(offering(ann, sam, 1, tess))
    owner.client.send(Server.people.set_role(maker.id, :stylist))
    if maker.id == uma.id {
      expect maker.client.send(withdrawing(made)) fails e and e.kind is :not_found
      expect open_offer(ann, ann, sam) is not none
    } else {
      maker.client.send(withdrawing(made))
      expect open_offer(ann, ann, sam) is none
    }
  })
}

test "nothing moves until both agree, and then the lessons keep their dates and the hours stay" {
  play(() => {
    Salon { ann, bea, sam, tess, .. } = sam_owes(3)
    made = sam.client.send(offering(ann, sam, 2, tess))
    tess.client.send(agreeing(made))
    expect tess.client.send(agreeing(made)) fails e and e.kind is :forbidden
    expect owes(sam, ann).size == 3 and owes(tess, ann).is_empty()
    expect on_first_screen(tess)[0].yet_to_agree == [made.apprentice]

    ann.client.send(agreeing(made))
    (his, hers) = (summary(sam, ann, sam), summary(tess, ann, tess))
    expect hers.owed.map(it => (it.since, it.days, it.is_taken_over))
      == [(february(1), 28, true), (february(10), 19, true)]
    expect bea.client.send(Server.waiting.overdue()).map(it => (it.stylist.name, it.waits))
      == [("Tess", hers.owed)]
    expect tess.client.send(Server.home.overview()).pairs == [hers]
    expect owes(sam, ann) == [february(20)] and (his.leftover, hers.leftover) == (120, 0)
    expect records(tess, ann, sam).is_empty()
    expect summary(tess, ann, sam) fails e and e.kind is :not_found

    // It's final.
    expect ann.client.send(declining(made)) fails e and e.kind is :not_found
    expect sam.client.send(withdrawing(made)) fails e and e.kind is :not_found

    for stylist in [sam, tess] { agreed(stylist, ann, lasting(45, march(1))) }
    expect owes(sam, ann).is_empty() and owes(tess, ann) == [february(10)]
  })
}

test "an owner who makes an offer to themselves still has to agree to it" {
  play(() => {
    Salon { owner, ann, sam, .. } = sam_owes(3)
    made = owner.client.send(offering(ann, sam, 1, owner))
    ann.client.send(agreeing(made))
    expect owes(owner, ann).is_empty() and on_first_screen(owner)[0].may_agree
    owner.client.send(agreeing(made))
    expect owes(owner, ann) == [february(1)]
  })
}

test "an agreement counts only for just what the screen showed" {
  play(() => {
    Salon { ann, sam, tess, .. } = sam_owes(3)
    withdrawn = sam.client.send(offering(ann, sam, 1, tess))
    tess.client.send(agreeing(withdrawn))
    sam.client.send(withdrawing(withdrawn))
    made = sam.client.send(offering(ann, sam, 3, tess))
    expect ann.client.send(agreeing(withdrawn)) fails e and e.kind is :not_found
    expect ann.client.send(agreeing(Proposal { ..withdrawn, id: made.id })) fails _
    expect on_first_screen(ann)[0].yet_to_agree.size == 2
  })
}

test "a lesson changes hands once or not at all, whatever races with the agreements" {
  set_time_limit(3m)
  play(() => {
    Salon { ann, sam, tess, uma, .. } = sam_owes(3)
    doubted = logged(sam, ann, lasting(45, march(1)))
    ann.client.send(questioning(doubted))
    taught = copy records(ann, ann, sam)[0]
    made = sam.client.send(offering(ann, sam, 2, tess))
    rival = each(0..5)
    did = simulate(only: [], () => tasks.map_index(3, i => match (i, rival) {
      (0, _) => ann.client.post_call(agreeing(made))
      (1, _) => tess.client.post_call(agreeing(made))
      (_, 0) => ann.client.post_call(confirming(taught))
      (_, 1) => sam.client.post_call(withdrawing(made))
      (_, 2) => ann.client.post_call(declining(made))
      (_, 3) => sam.client.post_call(offering(ann, sam, 1, uma))
      else => sam.client.post_call(logging(sam, ann, lasting(45, march(1))))
    })).map(reply => reply.status() < 300)

    all = [february(1), february(10), february(20)]
    is_handed = did[0] and did[1]
    moved = if is_handed { 2 } else { 0 }
    expect owes(tess, ann) == all[..moved]
    expect owes(sam, ann) == all[moved + (if rival == 0 { 1 } else { 0 })..]
    if rival is 1 | 2 { expect did[2] != is_handed }
    if rival == 3 {
      expect is_handed and on_first_screen(uma).is_empty() != did[2]
    }
  })
}
