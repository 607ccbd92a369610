// A pair's screen: logging, confirming, questioning, editing and deleting there, and what it shows.
import calls { Edit }
import test_tabs { css }
import server/scenarios { wait }
import ./cast {
  Actor, agreed, changing, confirming, hired, lasting, logged, open_pair, open_salon, questioning,
  records, summary,
}
import ./main { play }
import ./pairs
import ./people
import ./terms { february, march }

with scenarios

test "help earns a lesson once it's confirmed, and a confirmed lesson settles it" with test_tabs {
  play(() => {
    (_, ann, sam) = open_salon()
    (hers, his) = (open_pair(ann, ann, sam), open_pair(sam, ann, sam))
    hers.click("Log help")
    hers.type("Hours", "10")
    hers.type("Minutes", "20")
    hers.click("Towels")
    hers.click("Log it")
    wait(5s)
    expect his.texts(css(".entry")) == ["Ann helped Sam for 10 h 20 min Mar 1, 2027 · Towels"]
    expect his.is_visible("No lessons owed")
    expect not hers.is_visible("Confirm: Ann helped Sam for 10 h 20 min")
    expect not his.is_visible("Edit: Ann helped Sam for 10 h 20 min")
    his.click("Confirm: Ann helped Sam for 10 h 20 min")
    expect his.is_visible("Sam owes 1 lesson") and his.is_visible("Since today")

    his.click("Log a lesson")
    his.type("Minutes", "90")
    his.click("Log it")
    wait(5s)
    expect hers.is_visible("Sam owes 1 lesson")
    hers.click("Confirm: Sam taught Ann for 1 h 30 min")
    expect hers.is_visible("No lessons owed") and hers.is_visible("20 min toward the next")
  })
}

test "an edit takes a lesson off the count, and a question reaches the author" with test_tabs {
  play(() => {
    (_, ann, sam) = open_salon()
    agreed(ann, sam, lasting(600, february(20)))
    hers = open_pair(ann, ann, sam)
    hers.click("Edit: Ann helped Sam for 10 h")
    expect hers.has_text(css("dialog"), "it stops counting until Sam confirms it again")
    hers.type("Hours", "12")
    hers.click("Save")
    expect hers.is_visible("No lessons owed") and hers.is_visible("Waiting")

    his = open_pair(sam, ann, sam)
    his.click("Question: Ann helped Sam for 12 h")
    his.type("What's wrong", "We shut at six.")
    his.click("Send back")
    wait(5s)
    expect hers.is_visible("Sam: “We shut at six.”")

    hers.reload()
    hers.click("Delete: Ann helped Sam for 12 h")
    hers.click(css("dialog button", text: "Delete"))
    expect hers.is_visible("Nothing has been logged yet.")
  })
}

test "a mistake is explained, and what was typed stays" with test_tabs {
  play(() => {
    (_, ann, sam) = open_salon()
    tab = open_pair(ann, ann, sam)
    tab.click("Log help")
    tab.click("Log it")
    expect tab.is_visible("Say how long it took, from 1 minute to 16 hours.")
    tab.type("Hours", "2")
    tab.type("Day", "2027-03-02")
    tab.click("Log it")
    expect tab.is_visible("That day hasn't come yet.") and tab.value("Hours") == "2"
  })
}

test "a note or a reason has up to 200 characters, and a reason can't be blank" with test_tabs {
  play(() => {
    (_, ann, sam) = open_salon()
    (longest, too_long) = ("é".repeat(200), "é".repeat(201))
    hers = open_pair(ann, ann, sam)
    hers.click("Log help")
    hers.type("Hours", "1")
    hers.type("What you did", too_long)
    hers.click("Log it")
    expect hers.is_visible("Keep it to 200 characters.")
    hers.type("What you did", longest)
    hers.click("Log it")

    his = open_pair(sam, ann, sam)
    his.click("Question: Ann helped Sam for 1 h")
    for reason in [Text(" "), too_long] {
      his.type("What's wrong", reason)
      his.click("Send back")
      expect his.is_visible("Say what's wrong, in up to 200 characters.")
    }

    his.type("What's wrong", longest)
    his.click("Send back")
    expect records(ann, ann, sam).map(it => (it.details.note, it.status))
      == [(longest, :questioned(longest))]
  })
}

test "a wrong year is refused at the day's field, in a new entry and in an edit" with test_tabs {
  play(() => {
    (_, ann, sam) = open_salon()
    record = logged(ann, sam, lasting(60, march(1)))
    tab = open_pair(ann, ann, sam)
    (opening, saving) = each(("Log help", "Log it"), ("Edit: Ann helped Sam for 1 h", "Save"))
    tab.click(opening)
    tab.type("Hours", "2")

    // Stet's date field stops a year below 1000 before it's sent.
    (day, refusal) = each(
      ("2026-03-01", "That's more than 364 days ago. Check the year."),
      ("0027-03-01", "Enter the year in full."),
    )

    tab.type("Day", day)
    tab.click(saving)
    expect tab.texts(css(".when > :first-child .field-error")) == [refusal]
    expect tab.attribute("Day", "aria-invalid") == "true" and tab.value("Hours") == "2"
    expect records(ann, ann, sam) == [record]
  })
}

test "help is logged once, whatever the network does" with test_tabs {
  play(() => {
    (_, ann, sam) = open_salon()
    tab = open_pair(ann, ann, sam)
    tab.click("Log help")
    tab.type("Hours", "2")
    tab.set_network(each(:lost_request(1), :lost_reply(1), :repeat(5s)))
    tab.click("Log it")
    wait(45s)
    expect records(sam, ann, sam).size == 1 and not tab.is_visible("Log it")
  })
}

test "a confirmation that's overtaken by an edit is refused, and says why" with test_tabs {
  play(() => {
    (_, ann, sam) = open_salon()
    record = logged(ann, sam, lasting(60, march(1)))
    tab = open_pair(sam, ann, sam)
    tab.set_network(:late_request(2s))
    tab.click("Confirm: Ann helped Sam for 1 h")
    _ = ann.client.send(changing(record, lasting(600, march(1))))
    wait(10s)
    expect tab.has_text(css("body"), "changed since you saw it")
    expect records(sam, ann, sam)[0].status is :waiting
  })
}

test "the owner reads a long log in pages, latest first, and has no buttons" with test_tabs {
  play(() => {
    (owner, ann, sam) = open_salon()
    for day in reverse 1..=21 { _ = logged(ann, sam, lasting(day, february(day))) }
    tab = open_pair(owner, ann, sam)
    expect tab.count(css(".entry")) == 20 and tab.count(css(".entries button")) == 0
    expect not tab.is_visible("Log a lesson")
    tab.click("Next page")
    expect tab.texts(css(".entry")) == ["Ann helped Sam for 1 min Feb 1, 2027"]
  })
}

test "an edit doesn't promise that a stylist who has left will confirm it again" with test_tabs {
  play(() => {
    (owner, ann, sam) = open_salon()
    agreed(ann, sam, lasting(600, february(1)))
    owner.client.send(Server.people.set_disabled(sam.id, true))
    tab = open_pair(ann, ann, sam)
    tab.click("Edit: Ann helped Sam for 10 h")
    expect tab.texts(css("dialog .alert")) == [
      "Sam has left and can't confirm this again. If you change it, it stops counting for good.",
    ]
  })
}

test "an edit says that it stops counting for good just when nobody could confirm it again"
    with test_tabs {
  play(() => {
    (owner, ann, sam) = open_salon()
    (author, reviewer) = if each(true, false) { (copy ann, copy sam) } else { (copy sam, copy ann) }
    agreed(author, reviewer, lasting(60, february(1)))
    tab = open_pair(author, ann, sam)
    tab.click(css("button[title=Edit]"))
    tab.type("Minutes", "5")

    owner.client.send(match each(0..3) {
      0 => Server.people.set_disabled(reviewer.id, true)
      1 => Server.people.set_role(
        reviewer.id,
        if reviewer.logs is :help { :stylist } else { :apprentice },
      )
      else => Server.people.set_role(reviewer.id, :owner)
    })

    wait(5s)
    is_warned = tab.has_text(css("dialog .alert"), "for good")
    tab.click("Save")
    edited = copy records(author, ann, sam)[0]
    expect edited.status is :waiting
    expect is_warned == (reviewer.client.post_call(confirming(edited)).status() != 200)
  })
}

test "a pair's screen shows what's owed, since when, and which lesson settled which"
    with test_tabs {
  play(() => {
    (_, ann, sam) = open_salon()
    agreed(ann, sam, lasting(650, february(20)))
    agreed(ann, sam, lasting(700, february(1)))
    agreed(ann, sam, lasting(600, february(10)))
    agreed(sam, ann, lasting(45, february(25), "Round brush"))
    _ = (logged(ann, sam, lasting(500, february(26))), logged(sam, ann, lasting(45, february(27))))

    tab = open_pair(ann, ann, sam)
    expect tab.is_visible("Sam owes 2 lessons") and tab.is_visible("Since Feb 10, 2027 · 19 days")
    expect tab.texts(css(".ticket")) == ["Feb 10 Overdue", "Feb 20 Owed"]
    expect tab.texts(css(".toward span")) == ["2 h 30 min toward the next", "7 h 30 min to go"]
    expect (tab.attribute(css(".comb div"), "style") else "").contains("25%")
    expect tab.texts(css(".totals dd")) == ["32 h 30 min", "1", "2"]
    tab.click("Lessons")
    expect tab.texts(css("tbody tr")) == [
      "No. 3 Owed Feb 20, 2027 9 days",
      "No. 2 Overdue Feb 10, 2027 19 days",
      "No. 1 Taught Feb 1, 2027 Feb 25, 2027 Round brush 24 days",
    ]
  })
}

// Reads both people's cards, and the pair's page.
fn expect_nothing_owed(apprentice: Actor, stylist: Actor, detail: Str) {
  for reader in [apprentice, stylist] {
    tab = reader.client.open_tab("/")
    expect tab.texts(css(".pair-card hgroup > *")) == ["No lessons owed", detail]
    tab.visit("/pairs/{apprentice.id}/{stylist.id}")
    expect tab.texts(css(".promise h2, .promise p")) == ["No lessons owed", detail]
    expect tab.is_visible("All square") == (detail == "All square")
    tab.close()
  }
}

test "a pair isn't all square while an entry is waiting or questioned" with test_tabs {
  play(() => {
    (ann, tess) = (open_salon().1, hired("Tess", :stylist))
    record = logged(ann, tess, lasting(180, march(1)))
    expect_nothing_owed(ann, tess, "1 entry unconfirmed")
    tess.client.send(questioning(record))
    expect_nothing_owed(ann, tess, "1 entry unconfirmed")
    tess.client.send(confirming(records(tess, ann, tess)[0]))
    expect_nothing_owed(ann, tess, "All square")
  })
}

test "a lesson counts among the unconfirmed entries, and a pair that's ahead still says so"
    with test_tabs {
  play(() => {
    (_, ann, sam) = open_salon()
    _ = logged(ann, sam, lasting(180, february(1)))
    taught = logged(sam, ann, lasting(45, march(1)))
    expect_nothing_owed(ann, sam, "2 entries unconfirmed")
    ann.client.send(confirming(taught))
    expect_nothing_owed(ann, sam, "1 lesson taught ahead")
  })
}

test "a stylist sees what the apprentice would like to learn, and can't change it" with test_tabs {
  play(() => {
    (owner, ann, sam) = open_salon()
    agreed(ann, sam, lasting(600, february(20)))
    tab = open_pair(ann, ann, sam)
    tab.type("What would you like to learn next?", "Curls")
    tab.click("Save wish")
    _ = sam.client.send(Server.pairs.set_wish(ann.id, Edit.of("", "Sweeping")))

    his = sam.client.open_tab("/")
    expect his.is_visible("Ann would like to learn: Curls")
    his.click("Ann")
    expect his.is_visible("Ann would like to learn: Curls") and not his.is_visible("Save wish")
    expect summary(owner, ann, sam).wish == "Curls"
  })
}
