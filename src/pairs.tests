// How a pair's help and lessons add up, at one rate and as the rate changes.
import tasks
import test_tabs { css }
import server/scenarios { wait }
import ./cast {
  agreed, changing, changing_terms, confirming, deleting, hired, lasting, logged, logging,
  open_salon, owes, records, set_terms, summary,
}
import ./main { play }
import ./shown
import ./terms { Hours, february, march, terms_of }

with scenarios

test "minutes and lessons stay with one stylist, and out of another's sight" {
  play(() => {
    (_, ann, sam) = open_salon()
    tess = hired("Tess", :stylist)
    agreed(ann, sam, lasting(900, february(1)))
    agreed(ann, tess, lasting(400, february(2)))
    agreed(tess, ann, lasting(30, february(3)))

    (with_sam, with_tess) = (summary(ann, ann, sam), summary(ann, ann, tess))
    expect (with_sam.owed.size, with_sam.leftover, with_sam.taught) == (1, 300, 0)
    expect (with_tess.owed.size, with_tess.leftover, with_tess.taught_ahead) == (0, 400, 1)
    expect summary(tess, ann, sam) fails e and e.kind is :not_found
  })
}

test "a new rate applies from its day on, and leaves what's been logged alone" {
  play(() => {
    (owner, ann, sam) = open_salon()
    wait(24h)
    agreed(ann, sam, lasting(600, march(2)))
    set_terms(owner, terms_of(15.0))

    _ = ann.client.send(changing(records(ann, ann, sam)[0], lasting(600, march(2), "Towels")))
    sam.client.send(confirming(records(sam, ann, sam)[0]))
    agreed(ann, sam, lasting(600, march(1)))
    agreed(ann, sam, lasting(600, march(2)))

    after = summary(ann, ann, sam)
    expect after.owed.map(it => it.since) == [march(1), march(2)]
    expect (after.leftover, after.rate) == (600, 900)
  })
}

test "help that's moved to another day takes that day's rate" {
  play(() => {
    (owner, ann, sam) = open_salon()
    wait(24h)
    set_terms(owner, terms_of(5.0))
    record = logged(ann, sam, lasting(600, march(2)))
    _ = ann.client.send(changing(record, lasting(600, march(1))))
    sam.client.send(confirming(records(sam, ann, sam)[0]))
    expect summary(ann, ann, sam).owed.size == 1
  })
}

test "after a cut in the rate, confirming or deleting older help only moves the lesson's day" {
  play(() => {
    (owner, ann, sam) = open_salon()
    agreed(ann, sam, lasting(570, march(1)))
    wait(24h)
    late = logged(ann, sam, lasting(30, march(2)))
    wait(24h)
    set_terms(owner, terms_of(8.0))
    wait(24h)
    agreed(ann, sam, lasting(390, march(4)))
    expect owes(sam, ann) == [march(4)] and summary(ann, ann, sam).leftover == 390

    sam.client.send(confirming(late))
    expect owes(sam, ann) == [march(2)] and summary(ann, ann, sam).leftover == 390
    ann.client.send(deleting(shown.Record { ..late, status: :confirmed }))
    expect owes(sam, ann) == [march(4)] and summary(ann, ann, sam).leftover == 390
  })
}

test "a cut earns nothing by itself, and minutes to spare all go into one lesson at the next help" {
  play(() => {
    (owner, ann, sam) = open_salon()
    agreed(ann, sam, lasting(540, march(1)))
    wait(48h)
    set_terms(owner, terms_of(5.0))
    expect owes(sam, ann).is_empty() and summary(ann, ann, sam).leftover == 540
    wait(24h)
    agreed(ann, sam, lasting(60, march(4)))
    expect owes(sam, ann) == [march(4)] and summary(ann, ann, sam).leftover == 60
    wait(24h)
    agreed(ann, sam, lasting(240, march(5)))
    expect owes(sam, ann) == [march(4), march(5)] and summary(ann, ann, sam).leftover == 0
  })
}

// Ann helps for `before` minutes on March 1, and `after` on the 4th. The rate changes on the 3rd.
table NewRate | from: Hours | to: Hours | before: Int | after: Int | owed: Int {
  deep_cut    | 10.0        | 2.0       | 540         | 300        | 3
  cut         | 10.0        | 5.0       | 240         | 420        | 2
  rise        | 5.0         | 10.0      | 240         | 420        | 1
}

test "leftover minutes make one lesson if they come to the new rate, and are carried on if not" {
  play(() => {
    change: NewRate = each(NewRate.all)
    (owner, ann, sam) = open_salon()
    set_terms(owner, terms_of(change.from))
    agreed(ann, sam, lasting(change.before, march(1)))
    wait(48h)
    set_terms(owner, terms_of(change.to))
    wait(24h)
    agreed(ann, sam, lasting(change.after, march(4)))
    expect owes(sam, ann) == List.filled(change.owed, march(4))
      and summary(ann, ann, sam).leftover == 60
  })
}

test "a rise on the salon's first day works as a cut, for help that's then logged for an earlier day" {
  play(() => {
    (owner, ann, sam) = open_salon()
    set_terms(owner, terms_of(5.0))
    agreed(ann, sam, lasting(60, march(1)))
    set_terms(owner, terms_of(10.0))
    agreed(ann, sam, lasting(540, february(27)))
    expect owes(sam, ann) == [march(1)] and summary(ann, ann, sam).leftover == 60
    agreed(ann, sam, lasting(60, february(28)))
    expect owes(sam, ann) == [february(28)] and summary(ann, ann, sam).leftover == 60
  })
}

test "after a cut in the rate, leftover minutes become one lesson at the next help" with test_tabs {
  play(() => {
    (owner, ann, sam) = open_salon()
    agreed(ann, sam, lasting(500, february(20)))
    set_terms(owner, terms_of(1.0))
    tab = ann.client.open_tab("/")
    expect tab.texts(css(".toward span"))
      == ["8 h 20 min toward the next", "Any more help earns it"]

    agreed(ann, sam, lasting(10, march(1)))
    tab.reload()
    expect tab.is_visible("Owes you 1 lesson") and tab.is_visible("50 min to go")

    agreed(ann, sam, lasting(440, march(1)))
    tab.reload()
    expect tab.is_visible("Owes you 8 lessons") and tab.is_visible("30 min to go")
    expect tab.count(css(".ticket")) == 6 and tab.is_visible("and 2 more")
  })
}

test "if a new rate races with an edit and more help, each help counts once and at its own rate" {
  set_time_limit(2m)
  play(() => {
    (owner, ann, sam) = open_salon()
    wait(24h)
    record = logged(ann, sam, lasting(500, march(2)))
    _ = simulate(only: [], () => tasks.map_index(3, i => match i {
      0 => owner.client.post_call(changing_terms(terms_of(10.0), terms_of(1.0)))
      1 => ann.client.post_call(changing(record, lasting(650, march(2))))
      else => ann.client.post_call(logging(ann, sam, lasting(700, march(1))))
    }))

    for waiting in records(sam, ann, sam) { sam.client.send(confirming(waiting)) }
    after = summary(ann, ann, sam)
    expect after.owed.map(it => it.since) == [march(1), march(2)]
    expect (after.leftover, after.rate) == (150, 60)
  })
}

test "a mistyped first rate sticks to every earlier day, though it's corrected the next day" {
  play(() => {
    ((owner, ann, sam), tess) = (open_salon(hours: 1.0), hired("Tess", :stylist))
    wait(24h)
    set_terms(owner, terms_of(10.0))
    agreed(ann, sam, lasting(180, february(20)))
    agreed(ann, tess, lasting(180, march(2)))
    expect owes(sam, ann) == List.filled(3, february(20))
    expect owes(tess, ann).is_empty() and summary(ann, ann, tess).leftover == 180
  })
}
