// The entry forms from a narrow phone up. This needs layout, so it runs in Chromium.
import test_tabs { BrowserTab, css }
import server/scenarios
import ./cast { open_pair, open_salon }
import ./main { play }

with scenarios

// A date field cuts its text off without overflowing, so it's held to a width that's known to fit.
const room_for_a_date = 150.0

fn expect_readable_at_any_width(tab: BrowserTab) {
  expect ["Day", "Hours", "Minutes"].map(it => tab.value(it)) == ["2027-03-01", "12", "45"]
  var widths: List<Int> = [390, 768, 1280]
  for width in 320..=560 by 8 { widths.push(width) }
  for width in widths {
    tab.resize(width, 700)

    // This covers a number that's wider than its field, and a label that's wider than its column.
    expect (width, tab.overflows_horizontally(css("html, dialog, dialog *"))) == (width, false)
    expect tab.bounding_box("Day").width >= room_for_a_date
    labels = tab.bounding_boxes(css(".when label"))
    for at in 1..labels.size {
      (one, next) = (labels[at - 1], labels[at])
      expect one.x + one.width + 8.0 <= next.x or one.y + one.height <= next.y
    }
  }
}

test "from 320 px up, the day and the length can be read, in logging and in editing"
    with test_tabs {
  set_time_limit(3m)
  play(() => {
    (_, ann, sam) = open_salon()
    for (author, button, headline) in [
      (copy ann, "Log help", "Ann helped Sam"),
      (copy sam, "Log a lesson", "Sam taught Ann"),
    ] {
      tab = open_pair(author, ann, sam)
      tab.click(button)
      tab.type("Hours", "12")
      tab.type("Minutes", "45")
      expect_readable_at_any_width(tab)
      tab.click("Log it")
      tab.click("Edit: {headline} for 12 h 45 min")
      expect_readable_at_any_width(tab)
    }
  })
}
