import ./entry { help, lesson }
import ./terms { february, march }

const march_1 = Today { date: march(1), rate: 600, days_to_teach: 14 }

expect backlog([], march_1) is none

test "help is held up from its fifteenth day, in whatever order it was logged" {
  log = [(14, 270), (15, 180), (1, 360), (14, 270)].map(
    ((day, minutes)) => help(february(day), minutes, status: :waiting)
  )
  expect backlog(log, march_1) == Backlog { entries: 3, minutes: 900, since: february(1), days: 28 }
  expect backlog(log[..2], march_1)
    == Backlog { entries: 1, minutes: 270, since: february(14), days: 15 }
  expect backlog(log[1..2], march_1) is none
}

test "confirmed help, questioned help and lessons aren't held up, however old" {
  others = [
    help(february(1), 60),
    help(february(2), 60, status: :questioned("Was it?")),
    lesson(february(3), status: :waiting),
  ]

  expect backlog(others, march_1) is none
  expect backlog(others + [help(february(9), 5, status: :waiting)], march_1)
    == Backlog { entries: 1, minutes: 5, since: february(9), days: 20 }
}

// A move to another time zone can leave an entry on a day after the salon's date.
test "with no days allowed, yesterday's help is held up, and today's and tomorrow's aren't" {
  log = [march(2), march(1), february(28)].map(day => help(day, 60, status: :waiting))
  expect backlog(log, Today { ..march_1, days_to_teach: 0 })
    == Backlog { entries: 1, minutes: 60, since: february(28), days: 1 }
}
