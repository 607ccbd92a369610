// How lessons count once they've changed hands.
import server/scenarios { kill, start, wait }
import ./cast {
  Salon, agreed, changing, confirming, full_salon, hand_over, lasting, logged, logging, owes,
  questioning, records, sam_owes, set_terms, summary,
}
import ./main { play }
import ./pairs
import ./people
import ./terms { february, march, terms_of }
import ./waiting

with scenarios

test "a lesson taught before a handover keeps what it settled, and the next settles the oldest" {
  play(() => {
    Salon { ann, sam, tess, .. } = sam_owes(3)
    for day in [5, 25] { agreed(ann, tess, lasting(600, february(day))) }
    agreed(tess, ann, lasting(45, march(1)))
    hand_over(ann, sam, 1, tess)
    expect owes(tess, ann) == [february(1), february(25)]
    agreed(tess, ann, lasting(45, march(1)))
    expect owes(tess, ann) == [february(25)]
  })
}

test "a lesson taught ahead settles the oldest handed one, and later help earns more" {
  play(() => {
    Salon { ann, sam, tess, .. } = sam_owes(3)
    agreed(tess, ann, lasting(45, february(26)))
    expect summary(ann, ann, tess).taught_ahead == 1
    hand_over(ann, sam, 3, tess)
    expect owes(sam, ann).is_empty() and owes(tess, ann) == [february(10), february(20)]
    for stylist in [sam, tess] { expect summary(ann, ann, stylist).taught_ahead == 0 }
    agreed(ann, tess, lasting(600, march(1)))
    expect owes(tess, ann) == [february(10), february(20), march(1)]
    agreed(ann, sam, lasting(480, march(1)))
    expect owes(sam, ann) == [march(1)]
  })
}

test "handed lessons follow the help that earned them" {
  play(() => {
    Salon { ann, sam, tess, .. } = sam_owes(3)
    hand_over(ann, sam, 3, tess)
    _ = ann.client.send(changing(records(ann, ann, sam)[1], lasting(660, february(10))))
    expect owes(tess, ann) == [february(1), february(20)] and owes(sam, ann).is_empty()
    sam.client.send(confirming(records(sam, ann, sam)[1]))
    expect owes(tess, ann) == [february(1), february(10), february(20)]
    expect owes(sam, ann).is_empty() and summary(ann, ann, sam).leftover == 180
  })
}

test "lessons can be handed on and back, and are the same after a restart" {
  play(() => {
    Salon { ann, sam, tess, uma, .. } = sam_owes(3)
    hand_over(ann, sam, 2, tess)
    hand_over(ann, tess, 1, uma)
    expect [sam, tess, uma].map(it => owes(it, ann))
      == [[february(20)], [february(10)], [february(1)]]

    hand_over(ann, uma, 1, sam)
    if each(false, true) {
      kill()
      start([])
    }

    expect [sam, tess, uma].map(it => owes(it, ann))
      == [[february(1), february(20)], [february(10)], []]
  })
}

test "a lesson that's handed back is listed once, as taken over, and both handovers are recorded" {
  play(() => {
    Salon { ann, sam, tess, .. } = sam_owes(3)
    hand_over(ann, sam, 1, tess)
    hand_over(ann, tess, 1, sam)
    story = sam.client.send(Server.pairs.one(ann.id, sam.id))
    expect story.lessons.map(it => (it.earned_on?.day else 0, it.outcome, it.is_taken_over))
      == [(1, :overdue, true), (10, :overdue, false), (20, :owed, false)]
    expect story.handovers.map(it => "{it.giver.name} to {it.taker.name}")
      == ["Tess to Sam", "Sam to Tess"]
  })
}

test "a taker can teach an apprentice who has become a stylist, and nobody else can" {
  play(() => {
    Salon { owner, ann, sam, tess, uma, .. } = sam_owes(3)
    owner.client.send(Server.people.set_role(ann.id, :stylist))
    hand_over(ann, sam, 2, tess)
    agreed(tess, ann, lasting(45, march(1)))
    expect owes(tess, ann) == [february(10)]
    expect uma.client.send(logging(uma, ann, lasting(45, march(1)))) fails e and e.kind is :invalid
  })
}

test "a handover changes nothing that's settled if a new time zone has put the date back" {
  play(() => {
    Salon { owner, ann, sam, tess, .. } = sam_owes(3)
    wait(16h)
    agreed(ann, tess, lasting(600, february(5)))
    agreed(tess, ann, lasting(45, march(2)))
    set_terms(owner, terms_of(10.0, zone: "America/Chicago"))
    hand_over(ann, sam, 1, tess)
    expect owes(tess, ann) == [february(1)]
  })
}

test "a lesson that's logged or confirmed after a handover settles none that was handed over" {
  play(() => {
    Salon { ann, sam, tess, .. } = sam_owes(2)
    doubted = logged(sam, ann, lasting(45, february(27)))
    ann.client.send(questioning(doubted))
    hand_over(ann, sam, 2, tess)
    ann.client.send(confirming(records(ann, ann, sam)[0]))
    agreed(sam, ann, lasting(45, february(28)))
    expect owes(tess, ann).size == 2 and summary(ann, ann, sam).taught_ahead == 2
  })
}

test "a handed lesson's date moves if older help is confirmed" {
  play(() => {
    Salon { ann, bea, sam, tess, .. } = full_salon()
    agreed(ann, sam, lasting(600, february(27)))
    older = logged(ann, sam, lasting(600, february(1)))
    hand_over(ann, sam, 1, tess)
    expect owes(tess, ann) == [february(27)]

    sam.client.send(confirming(older))
    expect owes(tess, ann) == [february(1)] and owes(sam, ann) == [february(27)]
    board = bea.client.send(Server.waiting.overdue())
    expect board.map(it => (it.stylist.name, it.waits.map(wait => wait.days))) == [("Tess", [28])]
  })
}
