// The form for a new entry, while the owner changes who is at the salon.
import test_tabs { css }
import server/scenarios { wait }
import ./cast { hired, open_salon, records }
import ./main { play }
import ./people
import ./waiting

with scenarios

test "a lesson for someone who has just left isn't logged for whoever remains" with test_tabs {
  play(() => {
    (owner, ann, sam) = open_salon()
    tab = sam.client.open_tab("/")
    tab.click("Log a lesson")
    tab.type("Minutes", "50")
    bea = hired("Bea", :apprentice)
    owner.client.send(Server.people.set_disabled(ann.id, true))
    wait(5s)
    tab.click("Log it")
    expect records(sam, bea, sam).is_empty()
    expect tab.has_text(css("dialog"), "They may have left") and tab.value("Minutes") == "50"
  })
}

test "help isn't saved as a lesson if its author has just been made a stylist" with test_tabs {
  play(() => {
    (owner, ann, _) = open_salon()
    bea = hired("Bea", :apprentice)
    tab = ann.client.open_tab("/")
    tab.click("Log help")
    tab.click("Sam")
    tab.type("Hours", "5")
    owner.client.send(Server.people.set_role(ann.id, :stylist))
    wait(5s)
    tab.click("Log it")
    expect records(ann, bea, ann).is_empty()
    expect tab.has_text(css("dialog"), "Only an apprentice can log help")
  })
}

test "a form saves what was filled in or says why not, whoever leaves or changes role"
    with test_tabs {
  set_time_limit(3m)
  play(() => {
    (owner, ann, sam) = open_salon()
    bea = hired("Bea", :apprentice)
    (author, partner, name) = if each(true, false) {
      (copy ann, copy sam, "Sam")
    } else {
      (copy sam, copy ann, "Ann")
    }

    tab = author.client.open_tab(if each(true, false) { "/pairs/{ann.id}/{sam.id}" } else { "/" })
    tab.click(if author.logs is :help { "Log help" } else { "Log a lesson" })
    if not tab.is_checked(name) { tab.click(name) }
    tab.type("Minutes", "50")

    moved = [copy author, partner, copy bea][each(0..3)]
    if each(true, false) {
      other_role: roles.Role = if moved.logs is :help { :stylist } else { :apprentice }
      owner.client.send(Server.people.set_role(moved.id, other_role))
    } else {
      if moved.id == author.id { return }  // They'd be signed out, and have no form.
      owner.client.send(Server.people.set_disabled(moved.id, true))
    }

    wait(5s)
    tab.click("Log it")
    in_salon = owner.client.send(Server.waiting.longest_first()).sum(it => it.unconfirmed)
    if moved.id == bea.id {
      saved = records(owner, ann, sam).map(it => (it.kind, it.details.minutes else 0))
      expect in_salon == 1 and saved == [(author.logs, 50)]
    } else {
      expect in_salon == 0 and tab.count(css("dialog [role=alert]")) == 1
    }
  })
}
