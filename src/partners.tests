// The form for a new entry, while the owner changes who is at the salon.
import test_tabs { css }
import server/scenarios { wait }
import ./cast { hired, open_salon, records }
import ./main { play }
import ./people

with scenarios

test "a lesson for someone who has just left isn't logged for whoever remains" with test_tabs {
  play(() => {
    (owner, ann, sam) = open_salon()
    tab = sam.client.open_tab("/")
    tab.click("Log a lesson")
    tab.type("Minutes", "50")
    bea = hired("Bea", :apprentice)
    owner.client.send(Server.people.set_disabled(ann.id, true))
    wait(5s)
    tab.click("Log it")
    expect records(sam, bea, sam).is_empty()
    expect tab.has_text(css("dialog"), "They may have left") and tab.value("Minutes") == "50"
  })
}

test "help isn't saved as a lesson if its author has just been made a stylist" with test_tabs {
  play(() => {
    (owner, ann, _) = open_salon()
    bea = hired("Bea", :apprentice)
    tab = ann.client.open_tab("/")
    tab.click("Log help")
    tab.click("Sam")
    tab.type("Hours", "5")
    owner.client.send(Server.people.set_role(ann.id, :stylist))
    wait(5s)
    tab.click("Log it")
    expect records(ann, bea, ann).is_empty()
    expect tab.has_text(css("dialog"), "Only an apprentice can log help")
  })
}
