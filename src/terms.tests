pub fn march_of(year: Int, day: Int) -> Date { Date.of(year, 3, day) else panic("no such day") }
pub fn march(day: Int) -> Date { march_of(2027, day) }
pub fn february(day: Int) -> Date { Date.of(2027, 2, day) else panic("no such day") }

pub fn terms_of(hours: HoursPerLesson, days: DaysToTeach = 14, zone: Str = "UTC") -> Terms {
  Terms { hours_per_lesson: hours, days_to_teach: days, time_zone: zone }
}

expect terms_of(7.5).rate() == 450
expect in_force([], march(1)) is none

test "a day goes by the last terms that were set on it or before it" {
  history = [
    DatedTerms { since: march(5), terms: terms_of(1.0) },
    DatedTerms { since: march(5), terms: terms_of(10.0) },
    DatedTerms { since: march(20), terms: terms_of(8.0) },
  ]

  expect in_force(history, march(each(1, 5, 19))) == terms_of(10.0)
  expect in_force(history, march(each(20, 31))) == terms_of(8.0)
}

test "the date is the salon's own" {
  midnight = march(2).start_of_day()
  expect terms_of(1.0).date_at(midnight) == march(2)
  expect terms_of(1.0, zone: "America/Chicago").date_at(midnight) == march(1)
}

test "the newest terms apply even if a move to another time zone has dated them a day earlier" {
  history = [
    DatedTerms { since: march(1), terms: terms_of(10.0) },
    DatedTerms { since: march(6), terms: terms_of(9.0) },
    DatedTerms { since: march(5), terms: terms_of(8.0) },
  ]

  expect in_force(history, march(4)) == terms_of(10.0)
  expect in_force(history, march(each(5, 6, 7))) == terms_of(8.0)
}
