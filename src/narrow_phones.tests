// The entry forms on a narrow phone. These need layout, so they run in Chromium.
import test_tabs { BrowserTab, css }
import server/scenarios
import ./cast { Actor, open_salon }
import ./main { play }

with scenarios

fn phone_of(reader: Actor, width: Int) -> BrowserTab {
  tab = reader.client.open_tab("/")
  tab.resize(width, 700)
  tab
}

fn type_length(tab: BrowserTab) {
  tab.type("Hours", "12")
  tab.type("Minutes", "45")
}

fn expect_readable(tab: BrowserTab) {
  expect (tab.value("Hours"), tab.value("Minutes")) == ("12", "45")
  expect not tab.overflows_horizontally(css(".when input"))
}

test "at 320 px, the hours and minutes that are typed can be read" with test_tabs {
  set_time_limit(2m)
  play(() => {
    tab = phone_of(open_salon().1, 320)
    tab.click("Log help")
    type_length(tab)
    expect_readable(tab)
  })
}
