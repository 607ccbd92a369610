// Logging, confirming, questioning, editing and deleting, through a pair's screen.
import test_tabs { css }
import server/scenarios { wait }
import ./cast { agreed, changing, confirming, lasting, logged, open_pair, open_salon, records }
import ./main { play }
import ./people
import ./terms { february, march }

with scenarios

test "help earns a lesson once it's confirmed, and a confirmed lesson settles it" with test_tabs {
  play(() => {
    (_, ann, sam) = open_salon()
    (hers, his) = (open_pair(ann, ann, sam), open_pair(sam, ann, sam))
    hers.click("Log help")
    hers.type("Hours", "10")
    hers.type("Minutes", "20")
    hers.click("Towels")
    hers.click("Log it")
    wait(5s)
    expect his.texts(css(".entry")) == ["Ann helped Sam for 10 h 20 min Mar 1, 2027 · Towels"]
    expect his.is_visible("No lessons owed")
    expect not hers.is_visible("Confirm: Ann helped Sam for 10 h 20 min")
    expect not his.is_visible("Edit: Ann helped Sam for 10 h 20 min")
    his.click("Confirm: Ann helped Sam for 10 h 20 min")
    expect his.is_visible("Sam owes 1 lesson") and his.is_visible("Since today")

    his.click("Log a lesson")
    his.type("Minutes", "90")
    his.click("Log it")
    wait(5s)
    expect hers.is_visible("Sam owes 1 lesson")
    hers.click("Confirm: Sam taught Ann for 1 h 30 min")
    expect hers.is_visible("No lessons owed") and hers.is_visible("20 min toward the next")
  })
}

test "an edit takes a lesson off the count, and a question reaches the author" with test_tabs {
  play(() => {
    (_, ann, sam) = open_salon()
    agreed(ann, sam, lasting(600, february(20)))
    hers = open_pair(ann, ann, sam)
    hers.click("Edit: Ann helped Sam for 10 h")
    expect hers.has_text(css("dialog"), "it stops counting until Sam confirms it again")
    hers.type("Hours", "12")
    hers.click("Save")
    expect hers.is_visible("No lessons owed") and hers.is_visible("Waiting")

    his = open_pair(sam, ann, sam)
    his.click("Question: Ann helped Sam for 12 h")
    his.type("What's wrong", "We shut at six.")
    his.click("Send back")
    wait(5s)
    expect hers.is_visible("Sam: “We shut at six.”")

    hers.reload()
    hers.click("Delete: Ann helped Sam for 12 h")
    hers.click(css("dialog button", text: "Delete"))
    expect hers.is_visible("Nothing has been logged yet.")
  })
}

test "a mistake is explained, and what was typed stays" with test_tabs {
  play(() => {
    (_, ann, sam) = open_salon()
    tab = open_pair(ann, ann, sam)
    tab.click("Log help")
    tab.click("Log it")
    expect tab.is_visible("Say how long it took, from 1 minute to 16 hours.")
    tab.type("Hours", "2")
    tab.type("Day", "2027-03-02")
    tab.click("Log it")
    expect tab.is_visible("That day hasn't come yet.") and tab.value("Hours") == "2"
  })
}

test "a wrong year is refused at the day's field, in a new entry and in an edit" with test_tabs {
  play(() => {
    (_, ann, sam) = open_salon()
    record = logged(ann, sam, lasting(60, march(1)))
    tab = open_pair(ann, ann, sam)
    (opening, saving) = each(("Log help", "Log it"), ("Edit: Ann helped Sam for 1 h", "Save"))
    tab.click(opening)
    tab.type("Hours", "2")

    // Stet's date field stops a year below 1000 before it's sent.
    (day, refusal) = each(
      ("2026-03-01", "That's more than 364 days ago. Check the year."),
      ("0027-03-01", "Enter the year in full."),
    )

    tab.type("Day", day)
    tab.click(saving)
    expect tab.texts(css(".when > :first-child .field-error")) == [refusal]
    expect tab.attribute("Day", "aria-invalid") == "true" and tab.value("Hours") == "2"
    expect records(ann, ann, sam) == [record]
  })
}

test "help is logged once, whatever the network does" with test_tabs {
  play(() => {
    (_, ann, sam) = open_salon()
    tab = open_pair(ann, ann, sam)
    tab.click("Log help")
    tab.type("Hours", "2")
    tab.set_network(each(:lost_request(1), :lost_reply(1), :repeat(5s)))
    tab.click("Log it")
    wait(45s)
    expect records(sam, ann, sam).size == 1 and not tab.is_visible("Log it")
  })
}

test "a confirmation that's overtaken by an edit is refused, and says why" with test_tabs {
  play(() => {
    (_, ann, sam) = open_salon()
    record = logged(ann, sam, lasting(60, march(1)))
    tab = open_pair(sam, ann, sam)
    tab.set_network(:late_request(2s))
    tab.click("Confirm: Ann helped Sam for 1 h")
    _ = ann.client.send(changing(record, lasting(600, march(1))))
    wait(10s)
    expect tab.has_text(css("body"), "changed since you saw it")
    expect records(sam, ann, sam)[0].status is :waiting
  })
}

test "the owner reads a long log in pages, latest first, and has no buttons" with test_tabs {
  play(() => {
    (owner, ann, sam) = open_salon()
    for day in reverse 1..=21 { _ = logged(ann, sam, lasting(day, february(day))) }
    tab = open_pair(owner, ann, sam)
    expect tab.count(css(".entry")) == 20 and tab.count(css(".entries button")) == 0
    expect not tab.is_visible("Log a lesson")
    tab.click("Next page")
    expect tab.texts(css(".entry")) == ["Ann helped Sam for 1 min Feb 1, 2027"]
  })
}

test "an edit doesn't promise that a stylist who has left will confirm it again" with test_tabs {
  play(() => {
    (owner, ann, sam) = open_salon()
    agreed(ann, sam, lasting(600, february(1)))
    owner.client.send(Server.people.set_disabled(sam.id, true))
    tab = open_pair(ann, ann, sam)
    tab.click("Edit: Ann helped Sam for 10 h")
    expect tab.texts(css("dialog .alert")) == [
      "Sam has left and can't confirm this again. If you change it, it stops counting for good.",
    ]
  })
}

test "an edit says that it stops counting for good just when nobody could confirm it again"
    with test_tabs {
  play(() => {
    (owner, ann, sam) = open_salon()
    (author, reviewer) = if each(true, false) { (copy ann, copy sam) } else { (copy sam, copy ann) }
    agreed(author, reviewer, lasting(60, february(1)))
    tab = open_pair(author, ann, sam)
    tab.click(css("button[title=Edit]"))
    tab.type("Minutes", "5")

    owner.client.send(match each(0..3) {
      0 => Server.people.set_disabled(reviewer.id, true)
      1 => Server.people.set_role(
        reviewer.id,
        if reviewer.logs is :help { :stylist } else { :apprentice },
      )
      else => Server.people.set_role(reviewer.id, :owner)
    })

    wait(5s)
    is_warned = tab.has_text(css("dialog .alert"), "for good")
    tab.click("Save")
    edited = copy records(author, ann, sam)[0]
    expect edited.status is :waiting
    expect is_warned == (reviewer.client.post_call(confirming(edited)).status() != 200)
  })
}
