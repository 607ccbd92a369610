// A ledger as it stands on a given day: what's owed, since when, and what's overdue.
import time { Date }
import ./entry { Entry }
import ./ledger { Handed, Ledger, days_between }
import ./queue { Due }
import ./terms { DaysToTeach, Rate }

// The date at the salon, and the terms that are in force.
pub data Today { date: Date, rate: Rate, days_to_teach: DaysToTeach }

// How long a lesson has been owed.
pub data Wait { since: Date, days: Int, is_overdue: Bool, is_taken_over: Bool = false }

fn Today.wait_for(self, lesson: Due) -> Wait {
  days = max(0, days_between(lesson.since, @date))
  Wait {
    since: lesson.since,
    days,
    is_overdue: days > @days_to_teach,
    is_taken_over: lesson.source is :taken_over(_),
  }
}

// The lessons that are owed, oldest first.
pub fn owed(book: Ledger, today: Today) -> List<Wait> {
  claim result.map(wait => wait.since) == book.owed_since()
  claim every i, wait in result {
    wait.is_taken_over == (book.owed()[i].source is :taken_over(_))
  }

  // A lesson is overdue from the day after its last allowed day, and no sooner.
  claim every wait in result {
    wait.is_overdue == (today.date.day_number() > wait.since.day_number() + today.days_to_teach)
  }

  // A move to another time zone can put the salon's date back, but no wait is shorter than 0 days.
  claim every wait in result { wait.days == days_waited(wait.since, today.date) }

  book.owed().map(lesson => today.wait_for(lesson))
}

// So a list that's sorted by each pair's first wait is sorted by their longest.
pub proof fn first_wait_is_longest(entries: [Entry], handed: Handed, today: Today) {
  spec waits = owed(Ledger(entries, handed: handed), today)
  claim every wait in waits { wait.days <= waits[0].days }
}

pub spec fn days_waited(since: Date, until: Date) -> Int {
  if until.day_number() > since.day_number() { until.day_number() - since.day_number() } else { 0 }
}

pub type Outcome = taught | taught_ahead | owed | overdue | handed_over

// A pair's lessons are numbered from 1.
pub data Lesson {
  number: Int,
  outcome: Outcome,
  earned_on: Date? = none,
  taught_on: Date? = none,
  days_waited: Int = 0,
  topic: Text = "",
  is_taken_over: Bool = false,
}

// Every lesson that's been earned, taken over or taught, in the order that they're settled. Those
// that have been handed over are among them by date.
pub fn lessons(book: Ledger, today: Today) -> List<Lesson> {
  claim lists(result, kept_lessons(book, today), book.given)

  kept = kept_lessons(book, today)
  var all = List<Lesson>(), listed = 0
  for at, lesson in kept {
    invariant 0 <= listed <= book.given.size and lists(all, kept[..at], book.given[..listed])

    while book.given.get(listed) is some(day) and lesson.follows(day) {
      invariant 0 <= listed <= book.given.size and lists(all, kept[..at], book.given[..listed])

      all.push(Lesson { number: all.size + 1, outcome: :handed_over, earned_on: day })
      listed += 1
    }

    all.push(Lesson { ..lesson, number: all.size + 1 })
  }

  for at in listed..book.given.size {
    invariant lists(all, kept, book.given[..at])

    all.push(Lesson { number: all.size + 1, outcome: :handed_over, earned_on: book.given[at] })
  }

  all
}

// Whether `all` is numbered from 1, and has just these lessons in order, and these as handed over.
spec fn lists(all: [Lesson], kept: [Lesson], given: [Date]) -> Bool {
  (every i, shown in all { shown.number == i + 1 })
    and all.filter(it => it.outcome is not :handed_over).map(it => Lesson { ..it, number: 0 })
      == kept.map(it => Lesson { ..it, number: 0 })
    and all.filter(it => it.outcome is :handed_over).map(it => it.earned_on)
      == given.map(day => some(day))
}

// Whether this is listed after a lesson from that day which was handed over.
fn Lesson.follows(self, day: Date) -> Bool {
  earned_on = @earned_on else return true
  day < earned_on or (day == earned_on and @taught_on is none)
}

fn kept_lessons(book: Ledger, today: Today) -> List<Lesson> {
  claim result.size == max(book.due.size, book.taught.size)

  // The first lesson taught is beside the first one due, and so on. So each is shown just once.
  claim every i, shown in result {
    shown.number == i + 1
      and shown.earned_on == book.due.get(i)?.since
      and shown.is_taken_over == (book.due.get(i)?.source is some(:taken_over(_)))
      and shown.taught_on == book.taught.get(i)?.day
      and shown.topic == (book.taught.get(i)?.note else "")
  }

  claim every shown in result { shown.agrees_with_its_dates(today) }

  var all = List<Lesson>()
  for i, taught in book.taught {
    earned_on = book.due.get(i)?.since
    all.push(Lesson {
      number: i + 1,
      outcome: if earned_on is none { :taught_ahead } else { :taught },
      earned_on,
      taught_on: taught.day,
      days_waited: max(0, days_between(earned_on else taught.day, taught.day)),
      topic: taught.note,
      is_taken_over: book.due.get(i)?.source is some(:taken_over(_)),
    })
  }

  for wait in owed(book, today) {
    outcome: Outcome = if wait.is_overdue { :overdue } else { :owed }
    all.push(Lesson {
      number: all.size + 1,
      outcome,
      earned_on: wait.since,
      days_waited: wait.days,
      is_taken_over: wait.is_taken_over,
    })
  }

  all
}

// A lesson waits until it's taught, and only one that's still waiting can be overdue.
spec fn Lesson.agrees_with_its_dates(self, today: Today) -> Bool {
  match (@earned_on, @taught_on) {
    (some(earned), some(taught)) =>
      @outcome is :taught and @days_waited == days_waited(earned, taught)
    (none, some(_)) => @outcome is :taught_ahead and @days_waited == 0
    (some(earned), none) => @days_waited == days_waited(earned, today.date)
      and if @days_waited > today.days_to_teach { @outcome is :overdue } else { @outcome is :owed }
    (none, none) => false
  }
}
