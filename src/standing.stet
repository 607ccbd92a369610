// A ledger as it stands on a given day: what's owed, since when, and what's overdue.
import time { Date }
import ./entry { Entry }
import ./ledger { Ledger, days_between }
import ./terms { DaysToTeach, Rate }

// The date at the salon, and the terms that are in force.
pub data Today { date: Date, rate: Rate, days_to_teach: DaysToTeach }

// How long a lesson has been owed.
pub data Wait { since: Date, days: Int, is_overdue: Bool }

fn Today.wait_since(self, since: Date) -> Wait {
  days = max(0, days_between(since, @date))
  Wait { since, days, is_overdue: days > @days_to_teach }
}

// The lessons that are owed, oldest first.
pub fn owed(book: Ledger, today: Today) -> List<Wait> {
  claim result.map(wait => wait.since) == book.owed_since()

  // A lesson is overdue from the day after its last allowed day, and no sooner.
  claim every wait in result {
    wait.is_overdue == (today.date.day_number() > wait.since.day_number() + today.days_to_teach)
  }

  // A move to another time zone can put the salon's date back, but no wait is shorter than 0 days.
  claim every wait in result { wait.days == days_waited(wait.since, today.date) }

  book.owed_since().map(since => today.wait_since(since))
}

// So a list that's sorted by each pair's first wait is sorted by their longest.
pub proof fn first_wait_is_longest(entries: [Entry], today: Today) {
  spec waits = owed(Ledger(entries), today)
  claim every wait in waits { wait.days <= waits[0].days }
}

pub spec fn days_waited(since: Date, until: Date) -> Int {
  if until.day_number() > since.day_number() { until.day_number() - since.day_number() } else { 0 }
}

pub type Outcome = taught | taught_ahead | owed | overdue

// A pair's lessons are numbered from 1.
pub data Lesson {
  number: Int,
  outcome: Outcome,
  earned_on: Date? = none,
  taught_on: Date? = none,
  days_waited: Int = 0,
  topic: Text = "",
}

// Every lesson that's been earned or taught, oldest first.
pub fn lessons(book: Ledger, today: Today) -> List<Lesson> {
  spec earned = book.earned.lessons
  claim result.size == max(earned.size, book.taught.size)

  // The first lesson taught is beside the first one earned, and so on. So each is shown just once.
  claim every i, shown in result {
    shown.number == i + 1
      and shown.earned_on == earned.get(i)?.day
      and shown.taught_on == book.taught.get(i)?.day
      and shown.topic == (book.taught.get(i)?.note else "")
  }

  claim every shown in result { shown.agrees_with_its_dates(today) }

  var all = List<Lesson>()
  for i, taught in book.taught {
    earned_on = book.earned.lessons.get(i)?.day
    all.push(Lesson {
      number: i + 1,
      outcome: if earned_on is none { :taught_ahead } else { :taught },
      earned_on,
      taught_on: taught.day,
      days_waited: max(0, days_between(earned_on else taught.day, taught.day)),
      topic: taught.note,
    })
  }

  for wait in owed(book, today) {
    outcome: Outcome = if wait.is_overdue { :overdue } else { :owed }
    all.push(Lesson {
      number: all.size + 1,
      outcome,
      earned_on: wait.since,
      days_waited: wait.days,
    })
  }

  all
}

// A lesson waits until it's taught, and only one that's still waiting can be overdue.
spec fn Lesson.agrees_with_its_dates(self, today: Today) -> Bool {
  match (@earned_on, @taught_on) {
    (some(earned), some(taught)) =>
      @outcome is :taught and @days_waited == days_waited(earned, taught)
    (none, some(_)) => @outcome is :taught_ahead and @days_waited == 0
    (some(earned), none) => @days_waited == days_waited(earned, today.date)
      and if @days_waited > today.days_to_teach { @outcome is :overdue } else { @outcome is :owed }
    (none, none) => false
  }
}
