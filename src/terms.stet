// What the salon promises its apprentices.
import time { Date }
import tzdata

pub type Hours = Decimal(1)

// A form shows the message that follows each `where`.
pub type HoursPerLesson = Hours where 0.5 <= it <= 500.0, "Choose from 0.5 to 500 hours."
pub type DaysToTeach = Int where 0 <= it <= 365, "Choose from 0 to 365 days."

// How many minutes of help earn one lesson.
pub type Rate = Int where 30 <= it <= 30_000

pub data Terms { hours_per_lesson: HoursPerLesson, days_to_teach: DaysToTeach, time_zone: Text }

pub data DatedTerms { since: Date, terms: Terms }

pub fn Terms.rate(self) -> Rate { @hours_per_lesson.units * 6 }

// The date at the salon, or none if there's no such time zone.
pub fn Terms.date_at(self, now: Moment) -> Date? { tzdata.load(@time_zone)?.to_local(now).date }

// The terms that cover a day, out of a history that has the oldest first. Days before the salon
// began its log go by the terms of that first day.
pub fn in_force(history: [DatedTerms], day: Date) -> Terms? {
  first = try history.first()
  history.last_where(it => it.since <= day or it.since <= first.since)?.terms
}
