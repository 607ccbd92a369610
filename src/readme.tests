// The steps under "Try it" in README.md, in one browser. Keep the two alike.
import test_tabs { BrowserTab, css, open_tab }
import server/scenarios { checkpoint }
import ./cast { email_of, mailed_code, sign_in_by_form }
import ./main { play }

fn join(tab: BrowserTab, name: Str, code: Str) {
  tab.visit("/reset#{code}")
  tab.type("Password", "choose-a-password")
  tab.click("Set password")
  tab.click("Sign in with it")
  sign_in_by_form(tab, name, "choose-a-password")
}

test "a new salon gets as far as a lesson that's owed and then taught" with scenarios, test_tabs {
  set_time_limit(2m)
  play(() => {
    (tab, since) = (open_tab("/"), checkpoint())
    sign_in_by_form(tab, "owner", "a-password")
    tab.click("Set the terms")
    tab.click("People")
    for (name, role) in [("Ann", "Apprentice"), ("Sam", "Stylist")] {
      tab.type("Their name", name)
      tab.type("Their email", email_of(name))
      tab.type("Their role", role)
      tab.click("Invite")
    }

    join(tab, "Ann", mailed_code("Ann", since))
    tab.click("Log help")
    tab.click("Sam")
    tab.type("Hours", "10")
    tab.click("Log it")

    join(tab, "Sam", mailed_code("Sam", since))
    tab.click("Confirm: Ann helped Sam for 10 h")
    expect tab.texts(css(".pair-card a, .pair-card h3")) == ["Ann", "You owe 1 lesson"]
    tab.click("Log a lesson")
    tab.type("Minutes", "45")
    tab.click("Log it")

    tab.click("Your account")
    tab.click("Sign out")
    sign_in_by_form(tab, "Ann", "choose-a-password")
    tab.click("Confirm: Sam taught Ann for 45 min")
    expect tab.texts(css(".pair-card a, .pair-card hgroup p")) == ["Sam", "All square"]
  })
}
