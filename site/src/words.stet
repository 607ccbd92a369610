// How days and counts are put into words.
import locale
import time { Date }
import ../../src/pairs { Summary }
import ../../src/standing { Wait }

pub fn date(day: Date) -> Text { locale.date(day) }
pub fn days(count: Int) -> Text { count.with_noun("day", "days") }
pub fn entries(count: Int) -> Text { count.with_noun("entry", "entries") }
pub fn lessons(count: Int) -> Text { count.with_noun("lesson", "lessons") }

pub fn since(wait: Wait) -> Text {
  if wait.days == 0 { "Since today" } else { "Since {date(wait.since)} · {days(wait.days)}" }
}

// What's said of a pair when no lesson is owed.
pub fn nothing_owed(summary: Summary) -> Text {
  match (summary.taught_ahead, summary.unconfirmed) {
    (0, 0) => "All square"
    (0, unconfirmed) => "{entries(unconfirmed)} unconfirmed"
    (ahead, _) => "{lessons(ahead)} taught ahead"
  }
}
