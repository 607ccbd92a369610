import ./entry { Entry, help, lesson }
import ./ledger { Batch, Handed, Ledger }
import ./terms { march }

// Lessons from Uma with these days of March, which join after that many of the log's entries.
pub fn from_uma(days: [Int], joins_on: Int, logged_before: Size) -> Batch {
  lessons = days.map(day => Due {
    since: march(day),
    source: :taken_over(LessonId { stylist_id: "uma", index: day }),
  })

  Batch { lessons, day: march(joins_on), logged_before }
}

// Each lesson that's owed, as its day of March, with a star if it was taken over.
fn owed(entries: [Entry], batches: List<Batch>) -> Text {
  book = Ledger(entries, handed: Handed { batches })
  book.owed().map(it => "{it.since.day}{if it.source is :own(_) { "" } else { "*" }}").join(" ")
}

test "a lesson that's been handed over is never settled by its giver" {
  entries = [help(march(1), 600), lesson(march(2)), help(march(3), 600), help(march(4), 600)]
  book = Ledger(entries, handed: Handed { moved: Set.of([0]) })
  expect book.owed_since() == [march(4)] and book.taught_ahead() == 0
  expect Ledger(entries, handed: Handed { moved: Set.of([0, 1, 2]) }).taught_ahead() == 1
}

test "a lesson that was taught before a handover keeps what it settled, even on the same day" {
  entries = [help(march(5), 600), help(march(9), 600), lesson(march(20))]
  expect owed(entries, [from_uma([1], 20, 3)]) == "1* 9"
  expect owed(entries, [from_uma([1], 20, 2)]) == "5 9"

  // It goes by its day first, whenever it was logged.
  expect owed(entries, [from_uma([1], 21, 0)]) == "1* 9"
  expect owed(entries, [from_uma([1], 19, 3)]) == "5 9"
}

test "lessons that were taught ahead settle the oldest handed ones, and not that day's later help" {
  entries = [lesson(march(20)), help(march(20), 600)]
  expect owed(entries, [from_uma([1, 2], 20, 1)]) == "2* 20"
  expect owed(entries, [from_uma([1, 2], 20, 2)]) == "1* 2*"
}

test "a lesson that was taught ahead keeps what it settled when older ones are handed over" {
  expect owed([lesson(march(10))], [from_uma([5, 6], 20, 1), from_uma([1], 20, 1)]) == "1* 6*"
}

test "between equal dates, the lesson that joined first goes first" {
  entries = [help(march(20), 600), help(march(20), 600)]
  expect owed(entries, [from_uma([20], 20, 1)]) == "20 20* 20"
}

test "an unconfirmed entry makes no difference to where lessons join" {
  entries = [lesson(march(20), status: :waiting), help(march(5), 600), lesson(march(20))]
  expect owed(entries, [from_uma([1], 20, 2)]) == "5"
}
