// What the Overdue page shows of help that's held up.
import calls { Edit }
import test_tabs { BrowserTab, css }
import server/scenarios { wait }
import ./account
import ./cast {
  Actor, Salon, changing, confirming, deleting, full_salon, hired, lasting, logged, open_salon,
  questioning, set_terms,
}
import ./main { play }
import ./people
import ./shown { Record }
import ./terms { february, terms_of }

with scenarios

const heading = "Help waiting to be confirmed"

// Ann logs 6 h for February 1, 4 h 30 min for the 14th and 3 h for the 15th, which wait for Tess.
fn log_three(ann: Actor, tess: Actor) -> List<Record> {
  [(1, 360), (14, 270), (15, 180)].map(
    ((day, minutes)) => logged(ann, tess, lasting(minutes, february(day)))
  )
}

// An open screen follows other people's changes, after a moment.
fn rows(tab: BrowserTab) -> List<Text> {
  wait(5s)
  tab.texts(css("#held-up tbody tr"))
}

test "a pair's row links to their page, and takes in more help as the days pass" with test_tabs {
  play(() => {
    Salon { owner, ann, tess, .. } = full_salon()
    _ = log_three(ann, tess)
    tab = owner.client.open_tab("/overdue")
    expect tab.is_visible("No lesson is overdue.") and tab.is_visible(heading)
    expect rows(tab) == ["A Ann Tess 2 entries 10 h 30 min Feb 1, 2027 28 days"]
    tab.click("Ann")
    expect tab.is_visible("Ann & Tess") and tab.is_visible("No lessons owed")
    tab.close()

    // This screen is left open over midnight.
    wait(14h + 58m)
    late = owner.client.open_tab("/overdue")
    expect rows(late) == ["A Ann Tess 2 entries 10 h 30 min Feb 1, 2027 28 days"]
    wait(3m)
    expect rows(late) == ["A Ann Tess 3 entries 13 h 30 min Feb 1, 2027 29 days"]
  })
}

test "help leaves the list as it's confirmed, and only then counts" with test_tabs {
  play(() => {
    Salon { ann, tess, .. } = full_salon()
    helps = log_three(ann, tess)
    tab = tess.client.open_tab("/overdue")
    expect rows(tab) == ["A Ann Tess 2 entries 10 h 30 min Feb 1, 2027 28 days"]
    tess.client.send(confirming(helps[0]))
    expect rows(tab) == ["A Ann Tess 1 entry 4 h 30 min Feb 14, 2027 15 days"]
    expect tab.is_visible("No lesson is overdue.")

    tess.client.send(confirming(helps[1]))
    expect rows(tab).is_empty() and not tab.is_visible(heading)
    expect tab.texts(css(".overdue hgroup, .ticket"))
      == ["Tess owes Ann Since Feb 14, 2027 · 15 days", "Feb 14 Overdue"]
  })
}

test "questioned help isn't held up until it's edited, and deleted help isn't at all"
    with test_tabs {
  play(() => {
    Salon { ann, tess, .. } = full_salon()
    helps = log_three(ann, tess)
    tess.client.send(questioning(helps[0]))
    tab = ann.client.open_tab("/overdue")
    expect rows(tab) == ["A Ann Tess 1 entry 4 h 30 min Feb 14, 2027 15 days"]
    _ = ann.client.send(changing(helps[0], lasting(300, february(1))))
    expect rows(tab) == ["A Ann Tess 2 entries 9 h 30 min Feb 1, 2027 28 days"]
    ann.client.send(deleting(helps[1]))
    expect rows(tab) == ["A Ann Tess 1 entry 5 h Feb 1, 2027 28 days"]
  })
}

test "a change to the days allowed applies at once to what's held up" with test_tabs {
  play(() => {
    Salon { owner, ann, tess, .. } = full_salon()
    _ = log_three(ann, tess)
    tab = owner.client.open_tab("/overdue")
    set_terms(owner, terms_of(10.0, days: 20))
    expect rows(tab) == ["A Ann Tess 1 entry 6 h Feb 1, 2027 28 days"]
    set_terms(owner, terms_of(10.0, days: 28))
    expect rows(tab).is_empty() and not tab.is_visible(heading)
  })
}

test "rows go by their oldest day and then by name, and a pair goes if either leaves"
    with test_tabs {
  play(() => {
    (owner, ann, sam) = open_salon()
    (bea, tess) = (hired("Bea", :apprentice), hired("Tess", :stylist))
    _ = logged(ann, sam, lasting(120, february(10)))
    _ = logged(bea, sam, lasting(120, february(1)))
    _ = logged(ann, tess, lasting(120, february(1)))
    _ = logged(tess, bea, lasting(120, february(2)))

    all: List<Text> = [
      "A Ann Tess 1 entry 2 h Feb 1, 2027 28 days",
      "B Bea Sam 1 entry 2 h Feb 1, 2027 28 days",
      "A Ann Sam 1 entry 2 h Feb 10, 2027 19 days",
    ]
    tab = owner.client.open_tab("/overdue")
    expect rows(tab) == all
    owner.client.send(Server.people.set_disabled(tess.id, true))
    expect rows(tab) == all[1..]
    owner.client.send(Server.people.set_disabled(bea.id, true))
    expect rows(tab) == all[2..]
  })
}

test "one apprentice's rows for one day go by the stylist's name, whatever their role is now"
    with test_tabs {
  play(() => {
    Salon { owner, ann, sam, tess, .. } = full_salon()
    _ = log_three(ann, tess)
    _ = logged(ann, sam, lasting(30, february(1)))
    _ = logged(ann, hired("Kit", :stylist), lasting(45, february(1)))
    owner.client.send(Server.people.set_role(tess.id, :apprentice))
    expect rows(ann.client.open_tab("/overdue")) == [
      "A Ann Kit 1 entry 45 min Feb 1, 2027 28 days",
      "A Ann Sam 1 entry 30 min Feb 1, 2027 28 days",
      "A Ann Tess 2 entries 10 h 30 min Feb 1, 2027 28 days",
    ]
  })
}

test "capitals sort before small letters and accented ones after both, in the form and the rows"
    with test_tabs {
  play(() => {
    (owner, ann, sam) = open_salon()
    tess = hired("Tess", :stylist)
    _ = sam.client.send(Server.account.rename(Edit.of("Sam", "amy")))
    _ = owner.client.send(Server.account.rename(Edit.of("Owner", "Éva")))
    tab = ann.client.open_tab("/")
    tab.click("Log help")
    expect tab.texts(css(".partner")) == ["T Tess", "a amy", "É Éva"]

    for stylist in [owner, sam, tess] { _ = logged(ann, stylist, lasting(60, february(1))) }
    expect rows(ann.client.open_tab("/overdue"))
      == ["Tess", "amy", "Éva"].map(name => "A Ann {name} 1 entry 1 h Feb 1, 2027 28 days")
  })
}

test "someone outside a pair sees neither its row nor the heading" with test_tabs {
  play(() => {
    Salon { ann, sam, tess, .. } = full_salon()
    _ = log_three(ann, tess)
    tab = sam.client.open_tab("/overdue")
    expect rows(tab).is_empty() and not tab.is_visible(heading)
    _ = logged(ann, sam, lasting(30, february(2)))
    expect rows(tab) == ["A Ann Sam 1 entry 30 min Feb 2, 2027 27 days"]
  })
}
