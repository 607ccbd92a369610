// How lessons count once they've changed hands. Each scene starts with Sam owing Ann three.
import calls
import tasks
import server/scenarios { kill, start, wait }
import ./cast {
  Salon, agreed, agreeing, changing, confirming, declining, hand_over, lasting, logged, logging,
  offering, on_first_screen, open_offer, owes, questioning, records, sam_owes, set_terms, summary,
  withdrawing,
}
import ./main { play }
import ./offers
import ./pairs
import ./people
import ./terms { february, march, terms_of }

with scenarios

test "a lesson taught before a handover keeps what it settled, and the next settles the oldest" {
  play(() => {
    Salon { ann, sam, tess, .. } = sam_owes(3)
    for day in [5, 25] { agreed(ann, tess, lasting(600, february(day))) }
    agreed(tess, ann, lasting(45, march(1)))
    hand_over(ann, sam, 1, tess)
    expect owes(tess, ann) == [february(1), february(25)]
    agreed(tess, ann, lasting(45, march(1)))
    expect owes(tess, ann) == [february(25)]
  })
}

test "a lesson taught ahead settles the oldest handed one, and later help earns more" {
  play(() => {
    Salon { ann, sam, tess, .. } = sam_owes(3)
    agreed(tess, ann, lasting(45, february(26)))
    expect summary(ann, ann, tess).taught_ahead == 1
    hand_over(ann, sam, 3, tess)
    expect owes(sam, ann).is_empty() and owes(tess, ann) == [february(10), february(20)]
    for stylist in [sam, tess] { expect summary(ann, ann, stylist).taught_ahead == 0 }
    agreed(ann, tess, lasting(600, march(1)))
    expect owes(tess, ann) == [february(10), february(20), march(1)]
    agreed(ann, sam, lasting(480, march(1)))
    expect owes(sam, ann) == [march(1)]
  })
}

test "handed lessons follow the help that earned them" {
  play(() => {
    Salon { ann, sam, tess, .. } = sam_owes(3)
    hand_over(ann, sam, 3, tess)
    _ = ann.client.send(changing(records(ann, ann, sam)[1], lasting(660, february(10))))
    expect owes(tess, ann) == [february(1), february(20)] and owes(sam, ann).is_empty()
    sam.client.send(confirming(records(sam, ann, sam)[1]))
    expect owes(tess, ann) == [february(1), february(10), february(20)]
    expect owes(sam, ann).is_empty() and summary(ann, ann, sam).leftover == 180
  })
}

test "lessons can be handed on and back, and are the same after a restart" {
  play(() => {
    Salon { ann, sam, tess, uma, .. } = sam_owes(3)
    hand_over(ann, sam, 2, tess)
    hand_over(ann, tess, 1, uma)
    expect [sam, tess, uma].map(it => owes(it, ann))
      == [[february(20)], [february(10)], [february(1)]]

    hand_over(ann, uma, 1, sam)
    if each(false, true) {
      kill()
      start([])
    }

    expect [sam, tess, uma].map(it => owes(it, ann))
      == [[february(1), february(20)], [february(10)], []]
  })
}

test "a lesson that's handed back is listed once, as taken over, and both handovers are recorded" {
  play(() => {
    Salon { ann, sam, tess, .. } = sam_owes(3)
    hand_over(ann, sam, 1, tess)
    hand_over(ann, tess, 1, sam)
    story = sam.client.send(Server.pairs.one(ann.id, sam.id))
    expect story.lessons.map(it => (it.earned_on?.day else 0, it.outcome, it.is_taken_over))
      == [(1, :overdue, true), (10, :overdue, false), (20, :owed, false)]
    expect story.handovers.map(it => "{it.giver.name} to {it.taker.name}")
      == ["Tess to Sam", "Sam to Tess"]
  })
}

test "a taker can teach an apprentice who has become a stylist, and nobody else can" {
  play(() => {
    Salon { owner, ann, sam, tess, uma, .. } = sam_owes(3)
    owner.client.send(Server.people.set_role(ann.id, :stylist))
    hand_over(ann, sam, 2, tess)
    agreed(tess, ann, lasting(45, march(1)))
    expect owes(tess, ann) == [february(10)]
    expect uma.client.send(logging(uma, ann, lasting(45, march(1)))) fails e and e.kind is :invalid
  })
}

test "an owner who makes an offer to themselves still has to agree to it" {
  play(() => {
    Salon { owner, ann, sam, .. } = sam_owes(3)
    made = owner.client.send(offering(ann, sam, 1, owner))
    ann.client.send(agreeing(made))
    expect owes(owner, ann).is_empty() and on_first_screen(owner)[0].may_agree
    owner.client.send(agreeing(made))
    expect owes(owner, ann) == [february(1)]
  })
}

type Upset = redated | apprentice_left | taker_left | taker_is_apprentice

test "an offer is out of date only while its dates or its people have changed" {
  play(() => {
    Salon { owner, ann, sam, tess, .. } = sam_owes(3)
    made = sam.client.send(offering(ann, sam, 2, tess))
    upset: Upset = each(Upset.all)
    (first, second) = if upset is :apprentice_left { (ann, tess) } else { (tess, ann) }
    first.client.send(agreeing(made))
    for is_upset in [true, false] {
      match upset {
        :redated => {
          day = february(if is_upset { 11 } else { 10 })
          _ = ann.client.send(changing(records(ann, ann, sam)[1], lasting(600, day)))
          sam.client.send(confirming(records(sam, ann, sam)[1]))
        }
        :apprentice_left | :taker_left =>
          owner.client.send(Server.people.set_disabled(first.id, is_upset))
        :taker_is_apprentice => owner.client.send(
          Server.people.set_role(tess.id, if is_upset { :apprentice } else { :stylist })
        )
      }

      expect (on_first_screen(second)[0].why_out_of_date is not none) == is_upset
      if is_upset {
        expect second.client.send(agreeing(made)) fails e and e.kind is :invalid
      }
    }

    second.client.send(agreeing(made))
    expect open_offer(sam, ann, sam) is none and summary(sam, ann, sam).owed.size == 1
  })
}

test "an agreement counts only for just what the screen showed" {
  play(() => {
    Salon { ann, sam, tess, .. } = sam_owes(3)
    withdrawn = sam.client.send(offering(ann, sam, 1, tess))
    tess.client.send(agreeing(withdrawn))
    sam.client.send(withdrawing(withdrawn))
    made = sam.client.send(offering(ann, sam, 3, tess))
    expect ann.client.send(agreeing(withdrawn)) fails e and e.kind is :not_found
    expect ann.client.send(agreeing(offers.Proposal { ..withdrawn, id: made.id })) fails _
    expect on_first_screen(ann)[0].yet_to_agree.size == 2
  })
}

test "a handover changes nothing that's settled if a new time zone has put the date back" {
  play(() => {
    Salon { owner, ann, sam, tess, .. } = sam_owes(3)
    wait(16h)
    agreed(ann, tess, lasting(600, february(5)))
    agreed(tess, ann, lasting(45, march(2)))
    set_terms(owner, terms_of(10.0, zone: "America/Chicago"))
    hand_over(ann, sam, 1, tess)
    expect owes(tess, ann) == [february(1)]
  })
}

test "a lesson changes hands once or not at all, whatever races with the agreements" {
  set_time_limit(3m)
  play(() => {
    Salon { ann, sam, tess, uma, .. } = sam_owes(3)
    doubted = logged(sam, ann, lasting(45, march(1)))
    ann.client.send(questioning(doubted))
    taught = copy records(ann, ann, sam)[0]
    made = sam.client.send(offering(ann, sam, 2, tess))
    rival = each(0..5)
    did = simulate(only: [], () => tasks.map_index(3, i => match (i, rival) {
      (0, _) => ann.client.post_call(agreeing(made))
      (1, _) => tess.client.post_call(agreeing(made))
      (_, 0) => ann.client.post_call(confirming(taught))
      (_, 1) => sam.client.post_call(withdrawing(made))
      (_, 2) => ann.client.post_call(declining(made))
      (_, 3) => sam.client.post_call(offering(ann, sam, 1, uma))
      else => sam.client.post_call(logging(sam, ann, lasting(45, march(1))))
    })).map(reply => reply.status() < 300)

    all = [february(1), february(10), february(20)]
    is_handed = did[0] and did[1]
    moved = if is_handed { 2 } else { 0 }
    expect owes(tess, ann) == all[..moved]
    expect owes(sam, ann) == all[moved + (if rival == 0 { 1 } else { 0 })..]
    if rival is 1 | 2 { expect did[2] != is_handed }
    if rival == 3 {
      expect is_handed and on_first_screen(uma).is_empty() != did[2]
    }
  })
}
