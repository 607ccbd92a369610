// What the salon promises its apprentices.
import time { Date }
import tzdata

pub type Hours = Decimal(1)

// A form shows the message that follows each `where`.
pub type HoursPerLesson = Hours where 0.5 <= it <= 500.0, "Choose from 0.5 to 500 hours."
pub type DaysToTeach = Int where 0 <= it <= 365, "Choose from 0 to 365 days."

// How many minutes of help earn one lesson.
pub type Rate = Int where 30 <= it <= 30_000

pub data Terms { hours_per_lesson: HoursPerLesson, days_to_teach: DaysToTeach, time_zone: Text }

pub data DatedTerms { since: Date, terms: Terms }

pub fn Terms.rate(self) -> Rate {
  claim result * 10 == @hours_per_lesson.units * 60  // A unit is a tenth of an hour.

  @hours_per_lesson.units * 6
}

// The date at the salon, or none if there's no such time zone.
pub fn Terms.date_at(self, now: Moment) -> Date? { tzdata.load(@time_zone)?.to_local(now).date }

// The terms that cover a day, out of a history that has the oldest first. Days before the salon
// began its log go by the terms of that first day.
pub fn in_force(history: [DatedTerms], day: Date) -> Terms? {
  claim (result is none) == history.is_empty()

  // They're the last that were set, of those that had begun by then.
  claim every i, dated in history {
    if has_begun(history, i, day)
        and (every j in i + 1..history.size { not has_begun(history, j, day) }) {
      result == dated.terms
    }
  }

  first = try history.first()
  history.last_where(it => it.since <= day or it.since <= first.since)?.terms
}

spec fn has_begun(history: [DatedTerms], at: Int, day: Date) -> Bool {
  history[at].since <= if day < history[0].since { history[0].since } else { day }
}

// Once the salon's first day is over, new terms never reach back to a day before their own.
pub proof fn new_terms_leave_earlier_days(
  history: [DatedTerms],
  added: DatedTerms,
  with_it: [DatedTerms],
  day: Date,
) {
  require with_it == history + [added]
  require history.first() is some(first) and first.since < added.since
  claim in_force(with_it, day)
    == if day < added.since { in_force(history, day) } else { some(added.terms) }
}
