import ./entry { Minutes, help, lesson }
import ./terms { march }

expect Ledger([]).owed_since().is_empty()

test "leftover minutes carry toward the next lesson" {
  book = Ledger([help(march(1), 599), help(march(2), 91), help(march(3), 510), help(march(4), 5)])
  expect book.owed_since() == [march(2), march(3)]
  expect book.earned.leftover == 5
}

test "a long day can earn several lessons" {
  book = Ledger([help(march(1), 400, rate: 120)])
  expect book.owed_since() == [march(1), march(1), march(1)] and book.earned.leftover == 40
}

test "a lesson settles the oldest one owed, whatever order they were logged in" {
  book = Ledger([help(march(9), 600), lesson(march(10)), help(march(2), 600), help(march(5), 600)])
  expect book.owed_since() == [march(5), march(9)]
}

test "nothing counts until it's confirmed" {
  status: entry.Status = each(:waiting, :questioned("Was it?"))
  book = Ledger([
    help(march(1), 600, status: status),
    help(march(2), 610),
    lesson(march(3), status: status),
  ])
  expect book.owed_since() == [march(2)] and book.earned.leftover == 10
}

test "a lesson that's taught ahead settles the next one earned" {
  expect Ledger([lesson(march(1))]).taught_ahead() == 1
  book = Ledger([lesson(march(1)), help(march(2), 600), help(march(3), 600)])
  expect book.owed_since() == [march(3)] and book.taught_ahead() == 0
}

test "leftover minutes meet a new rate at the next help" {
  dearer = Ledger([help(march(1), 900), help(march(2), 400, rate: 720)])
  expect dearer.owed_since() == [march(1)] and dearer.earned.leftover == 700
  cheaper = Ledger([help(march(1), 540), help(march(2), 10, rate: 480)])
  expect cheaper.owed_since() == [march(2)] and cheaper.earned.leftover == 10
}

test "help on one day counts in the order that it was logged" {
  (dearer, cheaper) = (help(march(2), 500), help(march(2), 50, rate: 300))
  expect Ledger([dearer, cheaper]).earned.leftover == 50
  expect Ledger([cheaper, dearer]).earned.leftover == 550
}

test "after a cut in the rate, older help that's confirmed late leaves the count as it was" {
  (first, last) = (help(march(1), 590), help(march(3), 10, rate: 300))
  expect Ledger([first, last]).owed_since() == [march(3)]
  expect Ledger([first, last, help(march(2), 10)]).owed_since() == [march(2)]
}

test "minutes that are carried in only make a lesson by themselves once they come to the rate" {
  (carried, leftover, cost) = each((299, 9, 300), (300, 10, 300), (301, 10, 301), (599, 10, 599))
  book = Ledger([help(march(1), carried), help(march(2), 10, rate: 300)])
  expect book.earned == Earnings { lessons: [Earned { day: march(2), cost }], leftover }
}

type DayOfMarch = Int where 1 <= it <= 31
type UsualRate = Int where 30 <= it <= 900
data Step { day: DayOfMarch, kind: Kind, minutes: Minutes, rate: UsualRate, is_confirmed: Bool }

test "it agrees with someone who keeps a queue, a day at a time" (steps: List<Step>) {
  var queue = List<Date>(), minutes = 0, lessons = 0
  for day in 1..=31 {
    for step in steps.filter(it => it.day == day and it.is_confirmed) {
      if step.kind is :lesson {
        lessons += 1
        continue
      }

      if minutes >= step.rate {
        minutes = 0
        queue.push(march(day))
      }

      minutes += step.minutes
      while minutes >= step.rate {
        minutes -= step.rate
        queue.push(march(day))
      }
    }

    while lessons > 0 and not queue.is_empty() {
      _ = queue.remove(0)
      lessons -= 1
    }
  }

  book = Ledger(steps.map(step => Entry {
    ..help(march(step.day), step.minutes, rate: step.rate),
    kind: step.kind,
    status: if step.is_confirmed { :confirmed } else { :waiting },
  }))

  expect (book.owed_since(), book.earned.leftover, book.taught_ahead()) == (queue, minutes, lessons)
}

test "whatever the rates, confirming help never takes a lesson away or makes it newer" (
  steps: List<Step>,
) {
  var entries = steps.map(
    step => help(
      march(step.day),
      step.minutes,
      rate: step.rate,
      status: if step.is_confirmed { :confirmed } else { :waiting },
    )
  )

  for at in 0..entries.size {
    was = Ledger(entries).owed_since()
    entries[at].status = :confirmed
    now = Ledger(entries).owed_since()
    expect now.size >= was.size
    for i, day in was { expect now[i] <= day }
  }
}
