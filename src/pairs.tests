import calls { Edit }
import tasks
import test_tabs { css }
import server/scenarios { wait }
import ./cast {
  Actor, agreed, changing, changing_terms, confirming, deleting, hired, lasting, logged, logging,
  open_pair, open_salon, owes, questioning, records, set_terms, summary,
}
import ./main { play }
import ./terms { Hours, february, march, terms_of }

with scenarios

test "minutes and lessons stay with one stylist, and out of another's sight" {
  play(() => {
    (_, ann, sam) = open_salon()
    tess = hired("Tess", :stylist)
    agreed(ann, sam, lasting(900, february(1)))
    agreed(ann, tess, lasting(400, february(2)))
    agreed(tess, ann, lasting(30, february(3)))

    (with_sam, with_tess) = (summary(ann, ann, sam), summary(ann, ann, tess))
    expect (with_sam.owed.size, with_sam.leftover, with_sam.taught) == (1, 300, 0)
    expect (with_tess.owed.size, with_tess.leftover, with_tess.taught_ahead) == (0, 400, 1)
    expect summary(tess, ann, sam) fails e and e.kind is :not_found
  })
}

test "a new rate applies from its day on, and leaves what's been logged alone" {
  play(() => {
    (owner, ann, sam) = open_salon()
    wait(24h)
    agreed(ann, sam, lasting(600, march(2)))
    set_terms(owner, terms_of(15.0))

    _ = ann.client.send(changing(records(ann, ann, sam)[0], lasting(600, march(2), "Towels")))
    sam.client.send(confirming(records(sam, ann, sam)[0]))
    agreed(ann, sam, lasting(600, march(1)))
    agreed(ann, sam, lasting(600, march(2)))

    after = summary(ann, ann, sam)
    expect after.owed.map(it => it.since) == [march(1), march(2)]
    expect (after.leftover, after.rate) == (600, 900)
  })
}

test "a pair's screen shows what's owed, since when, and which lesson settled which"
    with test_tabs {
  play(() => {
    (_, ann, sam) = open_salon()
    agreed(ann, sam, lasting(650, february(20)))
    agreed(ann, sam, lasting(700, february(1)))
    agreed(ann, sam, lasting(600, february(10)))
    agreed(sam, ann, lasting(45, february(25), "Round brush"))
    _ = (logged(ann, sam, lasting(500, february(26))), logged(sam, ann, lasting(45, february(27))))

    tab = open_pair(ann, ann, sam)
    expect tab.is_visible("Sam owes 2 lessons") and tab.is_visible("Since Feb 10, 2027 · 19 days")
    expect tab.texts(css(".ticket")) == ["Feb 10 Overdue", "Feb 20 Owed"]
    expect tab.texts(css(".toward span")) == ["2 h 30 min toward the next", "7 h 30 min to go"]
    expect (tab.attribute(css(".comb div"), "style") else "").contains("25%")
    expect tab.texts(css(".totals dd")) == ["32 h 30 min", "1", "2"]
    tab.click("Lessons")
    expect tab.texts(css("tbody tr")) == [
      "No. 3 Owed Feb 20, 2027 9 days",
      "No. 2 Overdue Feb 10, 2027 19 days",
      "No. 1 Taught Feb 1, 2027 Feb 25, 2027 Round brush 24 days",
    ]
  })
}

// Reads both people's cards, and the pair's page.
fn expect_nothing_owed(apprentice: Actor, stylist: Actor, detail: Str) {
  for reader in [apprentice, stylist] {
    tab = reader.client.open_tab("/")
    expect tab.texts(css(".pair-card hgroup > *")) == ["No lessons owed", detail]
    tab.visit("/pairs/{apprentice.id}/{stylist.id}")
    expect tab.texts(css(".promise h2, .promise p")) == ["No lessons owed", detail]
    expect tab.is_visible("All square") == (detail == "All square")
    tab.close()
  }
}

test "a pair isn't all square while an entry is waiting or questioned" with test_tabs {
  play(() => {
    (ann, tess) = (open_salon().1, hired("Tess", :stylist))
    record = logged(ann, tess, lasting(180, march(1)))
    expect_nothing_owed(ann, tess, "1 entry unconfirmed")
    tess.client.send(questioning(record))
    expect_nothing_owed(ann, tess, "1 entry unconfirmed")
    tess.client.send(confirming(records(tess, ann, tess)[0]))
    expect_nothing_owed(ann, tess, "All square")
  })
}

test "a lesson counts among the unconfirmed entries, and a pair that's ahead still says so"
    with test_tabs {
  play(() => {
    (_, ann, sam) = open_salon()
    _ = logged(ann, sam, lasting(180, february(1)))
    taught = logged(sam, ann, lasting(45, march(1)))
    expect_nothing_owed(ann, sam, "2 entries unconfirmed")
    ann.client.send(confirming(taught))
    expect_nothing_owed(ann, sam, "1 lesson taught ahead")
  })
}

test "a stylist sees what the apprentice would like to learn, and can't change it" with test_tabs {
  play(() => {
    (owner, ann, sam) = open_salon()
    agreed(ann, sam, lasting(600, february(20)))
    tab = open_pair(ann, ann, sam)
    tab.type("What would you like to learn next?", "Curls")
    tab.click("Save wish")
    _ = sam.client.send(Server.pairs.set_wish(ann.id, Edit.of("", "Sweeping")))

    his = sam.client.open_tab("/")
    expect his.is_visible("Ann would like to learn: Curls")
    his.click("Ann")
    expect his.is_visible("Ann would like to learn: Curls") and not his.is_visible("Save wish")
    expect summary(owner, ann, sam).wish == "Curls"
  })
}

test "help that's moved to another day takes that day's rate" {
  play(() => {
    (owner, ann, sam) = open_salon()
    wait(24h)
    set_terms(owner, terms_of(5.0))
    record = logged(ann, sam, lasting(600, march(2)))
    _ = ann.client.send(changing(record, lasting(600, march(1))))
    sam.client.send(confirming(records(sam, ann, sam)[0]))
    expect summary(ann, ann, sam).owed.size == 1
  })
}

test "after a cut in the rate, confirming or deleting older help only moves the lesson's day" {
  play(() => {
    (owner, ann, sam) = open_salon()
    agreed(ann, sam, lasting(570, march(1)))
    wait(24h)
    late = logged(ann, sam, lasting(30, march(2)))
    wait(24h)
    set_terms(owner, terms_of(8.0))
    wait(24h)
    agreed(ann, sam, lasting(390, march(4)))
    expect owes(sam, ann) == [march(4)] and summary(ann, ann, sam).leftover == 390

    sam.client.send(confirming(late))
    expect owes(sam, ann) == [march(2)] and summary(ann, ann, sam).leftover == 390
    ann.client.send(deleting(shown.Record { ..late, status: :confirmed }))
    expect owes(sam, ann) == [march(4)] and summary(ann, ann, sam).leftover == 390
  })
}

test "a cut earns nothing by itself, and minutes to spare all go into one lesson at the next help" {
  play(() => {
    (owner, ann, sam) = open_salon()
    agreed(ann, sam, lasting(540, march(1)))
    wait(48h)
    set_terms(owner, terms_of(5.0))
    expect owes(sam, ann).is_empty() and summary(ann, ann, sam).leftover == 540
    wait(24h)
    agreed(ann, sam, lasting(60, march(4)))
    expect owes(sam, ann) == [march(4)] and summary(ann, ann, sam).leftover == 60
    wait(24h)
    agreed(ann, sam, lasting(240, march(5)))
    expect owes(sam, ann) == [march(4), march(5)] and summary(ann, ann, sam).leftover == 0
  })
}

// Ann helps for `before` minutes on March 1, and `after` on the 4th. The rate changes on the 3rd.
table NewRate | from: Hours | to: Hours | before: Int | after: Int | owed: Int {
  deep_cut    | 10.0        | 2.0       | 540         | 300        | 3
  cut         | 10.0        | 5.0       | 240         | 420        | 2
  rise        | 5.0         | 10.0      | 240         | 420        | 1
}

test "leftover minutes make one lesson if they come to the new rate, and are carried on if not" {
  play(() => {
    change: NewRate = each(NewRate.all)
    (owner, ann, sam) = open_salon()
    set_terms(owner, terms_of(change.from))
    agreed(ann, sam, lasting(change.before, march(1)))
    wait(48h)
    set_terms(owner, terms_of(change.to))
    wait(24h)
    agreed(ann, sam, lasting(change.after, march(4)))
    expect owes(sam, ann) == List.filled(change.owed, march(4))
      and summary(ann, ann, sam).leftover == 60
  })
}

test "a rise on the salon's first day works as a cut, for help that's then logged for an earlier day" {
  play(() => {
    (owner, ann, sam) = open_salon()
    set_terms(owner, terms_of(5.0))
    agreed(ann, sam, lasting(60, march(1)))
    set_terms(owner, terms_of(10.0))
    agreed(ann, sam, lasting(540, february(27)))
    expect owes(sam, ann) == [march(1)] and summary(ann, ann, sam).leftover == 60
    agreed(ann, sam, lasting(60, february(28)))
    expect owes(sam, ann) == [february(28)] and summary(ann, ann, sam).leftover == 60
  })
}

test "after a cut in the rate, leftover minutes become one lesson at the next help" with test_tabs {
  play(() => {
    (owner, ann, sam) = open_salon()
    agreed(ann, sam, lasting(500, february(20)))
    set_terms(owner, terms_of(1.0))
    tab = ann.client.open_tab("/")
    expect tab.texts(css(".toward span"))
      == ["8 h 20 min toward the next", "Any more help earns it"]

    agreed(ann, sam, lasting(10, march(1)))
    tab.reload()
    expect tab.is_visible("Owes you 1 lesson") and tab.is_visible("50 min to go")

    agreed(ann, sam, lasting(440, march(1)))
    tab.reload()
    expect tab.is_visible("Owes you 8 lessons") and tab.is_visible("30 min to go")
    expect tab.count(css(".ticket")) == 6 and tab.is_visible("and 2 more")
  })
}

test "if a new rate races with an edit and more help, each help counts once and at its own rate" {
  set_time_limit(2m)
  play(() => {
    (owner, ann, sam) = open_salon()
    wait(24h)
    record = logged(ann, sam, lasting(500, march(2)))
    _ = simulate(only: [], () => tasks.map_index(3, i => match i {
      0 => owner.client.post_call(changing_terms(terms_of(10.0), terms_of(1.0)))
      1 => ann.client.post_call(changing(record, lasting(650, march(2))))
      else => ann.client.post_call(logging(ann, sam, lasting(700, march(1))))
    }))

    for waiting in records(sam, ann, sam) { sam.client.send(confirming(waiting)) }
    after = summary(ann, ann, sam)
    expect after.owed.map(it => it.since) == [march(1), march(2)]
    expect (after.leftover, after.rate) == (150, 60)
  })
}
