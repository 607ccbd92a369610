import ./entry { help, lesson }
import ./queue { from_uma }
import ./terms { march }

const march_20 = Today { date: march(20), rate: 600, days_to_teach: 14 }

test "a lesson is overdue on its fifteenth day, and one that's taught stops waiting" {
  book = Ledger([
    help(march(1), 600), help(march(5), 600), help(march(6), 600), lesson(march(9), "Curls"),
  ])
  expect lessons(book, march_20) == [
    Lesson {
      number: 1,
      outcome: :taught,
      earned_on: march(1),
      taught_on: march(9),
      days_waited: 8,
      topic: "Curls",
    },
    Lesson { number: 2, outcome: :overdue, earned_on: march(5), days_waited: 15 },
    Lesson { number: 3, outcome: :owed, earned_on: march(6), days_waited: 14 },
  ]
}

test "nobody waited for a lesson that was taught before it was earned" {
  book = Ledger([lesson(march(2)), lesson(march(1)), help(march(5), 600)])
  expect lessons(book, march_20) == [
    Lesson { number: 1, outcome: :taught, earned_on: march(5), taught_on: march(1) },
    Lesson { number: 2, outcome: :taught_ahead, taught_on: march(2) },
  ]
}

test "a lesson has waited no days if the salon's date goes back to before it was earned" {
  expect owed(Ledger([help(march(21), 600)]), Today { ..march_20, days_to_teach: 0 })
    == [Wait { since: march(21), days: 0, is_overdue: false }]
}

test "a list of lessons has those that were handed over by date, and marks those taken over" {
  entries = [1, 1, 1, 9].map(day => help(march(day), 600)) + [lesson(march(2))]
  handed = Handed {
    moved: Set.of([1, 3]),
    batches: [from_uma([7], 10, 5)],
    given: [march(1), march(9)],
  }

  listed = lessons(Ledger(entries, handed: handed), march_20)
  expect listed.map(it => (it.number, it.outcome, it.earned_on?.day else 0, it.is_taken_over)) == [
    (1, :taught, 1, false),
    (2, :handed_over, 1, false),
    (3, :overdue, 1, false),
    (4, :owed, 7, true),
    (5, :handed_over, 9, false),
  ]
}
