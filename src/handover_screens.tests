// What the page shows of offers and handovers. Each scene starts with Sam owing Ann three lessons.
import test_tabs { css }
import server/scenarios { wait }
import ./cast {
  Salon, agreed, agreeing, hand_over, lasting, offering, open_pair, owes, sam_owes, withdrawing,
}
import ./main { play }
import ./people
import ./terms { february, march }

with scenarios

test "a stylist offers lessons from the pair's page, and both agree on their first screens"
    with test_tabs {
  set_time_limit(2m)
  play(() => {
    Salon { ann, sam, tess, uma, .. } = sam_owes(3)
    expect not open_pair(ann, ann, sam).is_visible("Hand over")
    his = open_pair(sam, ann, sam)
    his.click("Hand over")
    expect his.texts(css(".partner")) == ["O Owner", "T Tess", "U Uma"]
    his.click("Tess")
    his.type("How many lessons", "4")
    his.click("Make the offer")
    expect his.has_text(css(".field-error"), "no more than the 3 owed")
    his.type("How many lessons", "2")
    his.click("Make the offer")
    shown: List<Text> = [
      "Tess would take over 2 lessons that Sam owes Ann Yet to agree: Ann and Tess",
      "Feb 1 2027",
      "Feb 10 2027",
    ]
    expect his.texts(css(".offer hgroup, .offer li")) == shown
    expect his.texts(css(".offer button")) == ["Withdraw"] and not his.is_visible("Hand over")
    expect uma.client.open_tab("/").count(css(".offer")) == 0

    (takers, hers) = (tess.client.open_tab("/"), ann.client.open_tab("/"))
    for tab in [takers, hers] { expect tab.texts(css(".offer hgroup, .offer li")) == shown }
    takers.click("Agree")
    wait(5s)
    expect takers.texts(css(".offer button")) == ["Decline"]
      and hers.is_visible("Yet to agree: Ann")
    hers.click("Agree")
    wait(5s)
    for tab in [his, takers, hers] { expect tab.count(css(".offer")) == 0 }
    expect takers.is_visible("You owe 2 lessons") and his.is_visible("Sam owes 1 lesson")
  })
}

test "the offer form starts at the number owed, each time that it's opened" with test_tabs {
  set_time_limit(2m)
  play(() => {
    Salon { ann, sam, .. } = sam_owes(3)
    tab = open_pair(sam, ann, sam)
    tab.click("Hand over")
    expect tab.value("How many lessons") == "3"
    tab.click("Tess")
    tab.click("Make the offer")
    expect tab.texts(css(".offer li strong")) == ["Feb 1", "Feb 10", "Feb 20"]
    tab.click("Withdraw")

    tab.click("Hand over")
    tab.click("Tess")
    tab.type("How many lessons", "1")
    tab.click("Make the offer")
    expect tab.texts(css(".offer li strong")) == ["Feb 1"]
    tab.click("Withdraw")

    tab.click("Hand over")
    expect tab.value("How many lessons") == "3"
    tab.type("How many lessons", "2")
    tab.click("Cancel")
    for _ in 0..2 { agreed(sam, ann, lasting(45, march(1))) }
    wait(5s)
    tab.click("Hand over")
    expect tab.value("How many lessons") == "1"
  })
}

test "an open offer form keeps its number when another lesson is earned" with test_tabs {
  set_time_limit(2m)
  play(() => {
    Salon { ann, sam, .. } = sam_owes(3)
    tab = open_pair(sam, ann, sam)
    tab.click("Hand over")
    agreed(ann, sam, lasting(600, march(1)))
    wait(5s)
    expect tab.has_text(css(".form-dialog p"), "Sam owes Ann 4 lessons")
    expect tab.value("How many lessons") == "3"
    tab.click("Tess")
    tab.click("Make the offer")
    expect tab.texts(css(".offer li strong")) == ["Feb 1", "Feb 10", "Feb 20"]
  })
}

test "an offer says when it's out of date, and can then only be declined or withdrawn"
    with test_tabs {
  set_time_limit(2m)
  play(() => {
    Salon { ann, sam, tess, .. } = sam_owes(3)
    ann.client.send(agreeing(sam.client.send(offering(ann, sam, 2, tess))))
    (hers, his) = (tess.client.open_tab("/"), open_pair(sam, ann, sam))
    agreed(sam, ann, lasting(45, march(1)))
    wait(5s)
    for tab in [hers, his] { expect tab.has_text(css(".offer .alert"), "out of date") }
    expect hers.texts(css(".offer button")) == ["Decline"]
    if each(true, false) { hers.click("Decline") } else { his.click("Withdraw") }
    wait(5s)
    expect hers.count(css(".offer")) == 0 and his.is_visible("Hand over")
  })
}

test "pressing Agree doesn't agree to an offer that has just taken another's place" with test_tabs {
  set_time_limit(2m)
  play(() => {
    Salon { ann, sam, tess, .. } = sam_owes(3)
    first = sam.client.send(offering(ann, sam, 1, tess))
    tab = tess.client.open_tab("/")
    tab.set_network(:offline)
    sam.client.send(withdrawing(first))
    ann.client.send(agreeing(sam.client.send(offering(ann, sam, 3, tess))))
    tab.set_network(:ok)
    wait(each(0s, 40s))
    tab.click("Agree")
    wait(40s)
    expect owes(tess, ann).is_empty()
  })
}

test "every screen marks what was taken over, and both pairs' pages record it" with test_tabs {
  set_time_limit(2m)
  play(() => {
    Salon { owner, ann, bea, sam, tess, .. } = sam_owes(3)
    hand_over(ann, sam, 2, tess)
    agreed(ann, tess, lasting(600, february(25)))
    taken: List<Text> = ["Feb 1 Overdue Taken over", "Feb 10 Overdue Taken over"]
    board = bea.client.open_tab("/overdue")
    expect board.texts(css("h2, .ticket")) == ["Tess owes Ann"] + taken
    expect owner.client.open_tab("/waits").texts(css(".marked")) == ["Tess Taken over: 2", "Sam"]

    (hers, his) = (tess.client.open_tab("/"), sam.client.open_tab("/"))
    expect hers.texts(css(".ticket")) == taken + ["Feb 25 Owed"]
    for tab in [hers, his] {
      tab.click("Ann")
      expect tab.texts(css("#handovers li")) == ["2 lessons handed from Sam to Tess Mar 1, 2027"]
      tab.click("Lessons")
    }

    expect hers.texts(css("tbody tr")) == [
      "No. 3 Owed Feb 25, 2027 4 days",
      "No. 2 Overdue Taken over Feb 10, 2027 19 days",
      "No. 1 Overdue Taken over Feb 1, 2027 28 days",
    ]
    expect his.texts(css("tbody tr")) == [
      "No. 3 Owed Feb 20, 2027 9 days",
      "No. 2 Handed over Feb 10, 2027",
      "No. 1 Handed over Feb 1, 2027",
    ]
    expect his.texts(css(".totals dd")) == ["32 h", "0", "0"]
  })
}

test "the owner finds a stylist for a pair that needs one, and the totals stay the same"
    with test_tabs {
  set_time_limit(2m)
  play(() => {
    Salon { owner, ann, bea, sam, tess, uma } = sam_owes(3)
    agreed(bea, tess, lasting(600, february(5)))
    has_left = each(true, false)
    if has_left {
      owner.client.send(Server.people.set_disabled(sam.id, true))
    } else {
      owner.client.send(Server.people.set_role(sam.id, :apprentice))
    }

    tab = owner.client.open_tab("/waits")
    expect tab.texts(css("#present tbody tr")) == [
      "A Ann Sam Needs a stylist Feb 1, 2027 28 days 3 2 0",
      "B Bea Tess Feb 5, 2027 24 days 1 1 0",
    ]
    expect tab.texts(css(".stats dd")) == ["4", "3", "0", "0"]
    tab.click("Ann")
    tab.click("Hand over")
    tab.click("Uma")
    tab.type("How many lessons", "3")
    tab.click("Make the offer")
    expect tab.texts(css(".offer button")) == ["Withdraw"]
    for actor in [uma, ann] { actor.client.open_tab("/").click("Agree") }

    tab.visit("/waits")
    expect tab.texts(css(".named a, .marked"))
      == ["Ann", "Uma Taken over: 3", "Bea", "Tess", "Ann", "Sam"]
    expect tab.count(css("#parted")) == if has_left { 1 } else { 0 }
    expect tab.texts(css(".stats dd")) == ["4", "3", "0", "0"]
  })
}
