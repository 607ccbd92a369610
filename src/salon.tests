import test_tabs { css }
import server/scenarios
import ./cast { changing_terms, invited, signed_in }
import ./main { play }
import ./terms { terms_of }

with scenarios

test "only the owner sets the terms, and everyone can read them" {
  play(() => {
    (owner, (bo, _)) = (signed_in("owner"), invited("bo", :stylist))
    setting = Server.salon.set_first_terms(terms_of(10.0))
    expect bo.send(setting) fails e and e.kind is :forbidden
    owner.send(setting)
    expect owner.send(setting) fails e and e.message.contains("set already")

    changing = changing_terms(terms_of(10.0), terms_of(8.0))
    expect bo.send(changing) fails e and e.kind is :forbidden
    _ = owner.send(changing)
    expect bo.send(Server.salon.history()).map(it => it.terms) == [terms_of(8.0), terms_of(10.0)]

    from_old_screen = changing_terms(terms_of(10.0), terms_of(12.0))
    expect owner.send(from_old_screen) fails e and e.code == "changed_elsewhere"
  })
}

test "the owner sets and changes the terms, and an apprentice only reads them" with test_tabs {
  play(() => {
    ann = invited("ann").0.open_tab("/terms")
    expect ann.has_text(css(".empty"), "hasn't set the terms yet")

    tab = signed_in("owner").open_tab("/terms")
    tab.type("The salon's time zone", "Atlantis")
    tab.click("Set the terms")
    expect tab.is_visible("Choose a time zone such as America/Chicago.")
    tab.type("The salon's time zone", "Europe/London")
    tab.click("Set the terms")

    expect tab.is_visible(
      "After a cut, leftover minutes carry over, but if they already come to the new hours they all go into one lesson, at the pair's next confirmed help."
    )
    tab.type("Hours that earn one lesson", "0")
    tab.click("Save terms")
    expect tab.is_visible("Choose from 0.5 to 500 hours.")
    tab.type("Hours that earn one lesson", "7.5")
    tab.type("Days before a lesson is overdue", "7")
    tab.click("Save terms")

    ann.reload()
    expect ann.is_visible("7 h 30 min of assisting earns one lesson.")
    expect ann.texts(css(".history li")) == [
      "7 h 30 min a lesson, due in 7 days From Mar 1, 2027",
      "10 h a lesson, due in 14 days From Mar 1, 2027",
    ]
    expect not ann.is_visible("Save terms")
  })
}

test "terms have from 0.5 to 500 hours, and from 0 to 365 days" with test_tabs {
  play(() => {
    (hours, days, answer) = each(
      ("0.5", "0", "30 min a lesson, due in 0 days"),
      ("500", "365", "500 h a lesson, due in 365 days"),
      ("0.4", "14", "Choose from 0.5 to 500 hours."),
      ("500.1", "14", "Choose from 0.5 to 500 hours."),
      ("10", "366", "Choose from 0 to 365 days."),
    )

    tab = signed_in("owner").open_tab("/terms")
    tab.type("Hours that earn one lesson", hours)
    tab.type("Days before a lesson is overdue", days)
    tab.click("Set the terms")
    expect tab.has_text(css(".history li, .field-error"), answer)
  })
}
