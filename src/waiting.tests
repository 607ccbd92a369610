import test_tabs { css }
import server/scenarios { wait }
import ./cast {
  Actor, Salon, agreed, confirming, deleting, hired, id_of, lasting, logged, offering, open_salon,
  sam_owes, set_terms,
}
import ./main { play }
import ./people
import ./shown
import ./terms { february, march, terms_of }

with scenarios

// Sam owes Ann the most lessons, and owed her the earliest, but Bea has now waited longest.
// Returns the owner, Ann and Tess.
fn busy_salon() -> (Actor, Actor, Actor) {
  (owner, ann, sam) = open_salon()
  (bea, tess) = (hired("Bea", :apprentice), hired("Tess", :stylist))
  _ = logged(ann, tess, lasting(600, february(1)))
  for day in [1, 14, 20, 25] { agreed(ann, sam, lasting(600, february(day))) }
  agreed(sam, ann, lasting(45, february(26)))
  agreed(bea, sam, lasting(600, february(15)))
  for day in [9, 11] { agreed(bea, tess, lasting(600, february(day))) }
  (owner, ann, tess)
}

test "the owner's list has the longest waits first, and nobody else gets it" with test_tabs {
  play(() => {
    (owner, ann, tess) = busy_salon()
    tab = owner.client.open_tab("/")
    expect tab.texts(css(".wait")) == ["20 days", "15 days", "14 days"]
    expect tab.texts(css(".stats dd")) == ["6", "3", "1", "1"]
    tab.click("See every pair")
    expect tab.texts(css("tbody tr")) == [
      "B Bea Tess Feb 9, 2027 20 days 2 2 0",
      "A Ann Sam Feb 14, 2027 15 days 3 1 0",
      "B Bea Sam Feb 15, 2027 14 days 1 0 0",
      "A Ann Tess Nothing owed 0 0 1",
    ]
    expect (tab.attribute(css("tbody tr:nth-child(2) .bar"), "style") else "").contains("75%")

    for other in [ann, tess] {
      expect not other.client.open_tab("/").is_visible("Waits")
      expect other.client.send(Server.waiting.longest_first()) fails e and e.kind is :forbidden
    }
  })
}

test "a pair whose stylist owes lessons and can't teach them needs a stylist" with test_tabs {
  play(() => {
    (owner, _, tess) = busy_salon()
    has_left = each(true, false)
    if has_left {
      owner.client.send(Server.people.set_disabled(tess.id, true))
    } else {
      owner.client.send(Server.people.set_role(tess.id, :apprentice))
    }

    tab = owner.client.open_tab("/")
    main_list: List<Text> = ["Tess Needs a stylist", "Sam", "Sam"]
    expect tab.texts(css(".marked")) == main_list
    expect tab.texts(css(".stats dd")) == ["6", "3", "1", if has_left { "0" } else { "1" }]

    // Tess owes Ann nothing, so that pair isn't marked.
    tab.click("See every pair")
    expect tab.texts(css(".marked")) == main_list + ["Tess"]
    expect tab.texts(css("#present .wait")) == ["20 days", "15 days", "14 days"]
    expect tab.count(css("#parted tbody tr")) == if has_left { 1 } else { 0 }
  })
}

test "what was owed when both had left is kept, and set apart" with test_tabs {
  play(() => {
    (owner, _, tess) = busy_salon()
    for id in [copy tess.id, id_of(owner.client, "Bea")] {
      owner.client.send(Server.people.set_disabled(id, true))
    }

    tab = owner.client.open_tab("/waits")
    expect tab.texts(css("#present .wait")) == ["15 days"]
    expect tab.texts(css("#parted .wait")) == ["20 days", "14 days"]
    expect tab.texts(css(".stats dd")) == ["3", "1", "1", "0"]
    expect not tab.is_visible("Needs a stylist")
  })
}

test "what a stylist owed when they left stays on the shared board" with test_tabs {
  play(() => {
    (owner, _, tess) = busy_salon()
    owner.client.send(Server.people.set_disabled(tess.id, true))
    tab = owner.client.open_tab("/overdue")
    expect tab.texts(css("h2, .badge")) == ["Sam owes Ann", "Tess has left", "Tess owes Bea"]
  })
}

test "everyone sees what's overdue, but can open only their own log" with test_tabs {
  play(() => {
    tab = busy_salon().1.client.open_tab("/overdue")
    expect tab.texts(css(".overdue hgroup"))
      == ["Tess owes Bea Since Feb 9, 2027 · 20 days", "Sam owes Ann Since Feb 14, 2027 · 15 days"]
    expect tab.texts(css(".ticket strong")) == ["Feb 9", "Feb 11", "Feb 14"]
    tab.click("Open the log")
    expect tab.is_visible("Ann & Sam")
  })
}

test "a lesson falls overdue at midnight, on a screen that's been left open" with test_tabs {
  play(() => {
    (_, ann, sam) = open_salon()
    agreed(ann, sam, lasting(600, february(15)))
    wait(14h + 59m)
    tab = sam.client.open_tab("/overdue")
    expect tab.is_visible("No lesson is overdue.")
    wait(70s)
    expect tab.is_visible("Sam owes Ann")
  })
}

test "a lesson falls overdue at the salon's midnight, and not at the server's" {
  play(() => {
    (owner, ann, sam) = open_salon()
    set_terms(owner, terms_of(10.0, zone: "America/Chicago"))
    agreed(ann, sam, lasting(600, february(15)))
    wait(20h + 59m)
    expect sam.client.send(Server.waiting.overdue()).is_empty()
    wait(70s)
    expect sam.client.send(Server.waiting.overdue()).flat_map(it => it.waits)
      == [Wait { since: february(15), days: 15, is_overdue: true }]
  })
}

test "the owner isn't told that nothing's logged when someone has left every pair" with test_tabs {
  play(() => {
    (owner, ann, sam) = open_salon()
    agreed(ann, sam, lasting(600, february(1)))
    owner.client.send(Server.people.set_disabled(ann.id, true))
    tab = owner.client.open_tab("/")
    expect not tab.is_visible("invite your stylists and apprentices")
    tab.click("See every pair")
    expect not tab.is_visible("Nothing has been logged yet.")
    expect tab.texts(css("#parted .wait")) == ["28 days"]
  })
}

test "the owner's screens look like a new salon's only if nothing is logged" with test_tabs {
  play(() => {
    (owner, ann, sam) = open_salon()
    is_new = each(true, false)
    if not is_new { _ = logged(ann, sam, lasting(60, february(1))) }
    for id in [copy ann.id, copy sam.id] {
      if each(true, false) { owner.client.send(Server.people.set_disabled(id, true)) }
    }

    tab = owner.client.open_tab("/")
    expect tab.is_visible("invite your stylists and apprentices") == is_new
    expect not tab.is_visible("Nothing has been logged yet.")
    tab.visit("/waits")
    expect tab.is_visible("Nothing has been logged yet.") == is_new
  })
}

test "after a cut in the rate, confirming help clears no overdue lesson, and deleting it adds none" {
  play(() => {
    (owner, ann, sam) = open_salon()
    agreed(ann, sam, lasting(570, march(1)))
    wait(24h)
    late = logged(ann, sam, lasting(30, march(2)))
    set_terms(owner, terms_of(8.0))
    agreed(ann, sam, lasting(390, march(2)))
    wait(24h * 16)
    expect owner.client.send(Server.waiting.overdue())[0].waits.size == 1

    sam.client.send(confirming(late))
    expect owner.client.send(Server.waiting.overdue())[0].waits.size == 1
    ann.client.send(deleting(shown.Record { ..late, status: :confirmed }))
    expect owner.client.send(Server.waiting.overdue())[0].waits.size == 1
  })
}

test "a card goes last on the shared board while its apprentice has left, and can't be offered"
    with test_tabs {
  play(() => {
    Salon { owner, ann, bea, sam, tess, .. } = sam_owes(1)
    agreed(bea, tess, lasting(600, february(10)))
    (tab, cards) = (bea.client.open_tab("/overdue"), css(".overdue h2, .overdue .badge"))
    expect tab.texts(cards) == ["Sam owes Ann", "Tess owes Bea"]

    owner.client.send(Server.people.set_disabled(ann.id, true))
    wait(5s)
    expect tab.texts(cards) == ["Tess owes Bea", "Ann has left", "Sam owes Ann"]
    expect sam.client.send(offering(ann, sam, 1, tess)) fails e
      and e.message == "Ann has left the salon."

    owner.client.send(Server.people.set_disabled(ann.id, false))
    wait(5s)
    expect tab.texts(cards) == ["Sam owes Ann", "Tess owes Bea"]
  })
}
