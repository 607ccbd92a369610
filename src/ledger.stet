// Works out what a pair's entries add up to. No total is ever saved, so none can go stale when an
// entry is edited, or confirmed out of order.
import time { Date }
import ./entry { Entry, Facts, Kind }
import ./queue { Due, Joining }
import ./terms { Rate }

part ledger_proofs

// A lesson is earned on the day of the help that completed it, and `cost` is the minutes it took.
pub data Earned { day: Date, cost: Rate }

pub data Earnings { lessons: List<Earned> = [], leftover: Size = 0 }

// Lessons that join a log on `day`, after those of its first `logged_before` entries that are for
// that day.
pub data Batch { lessons: List<Due>, day: Date, logged_before: Size }

// What handovers have done to one pair.
pub data Handed {
  moved: Set<Size> = Set(),   // the index of each of its own lessons that has changed hands
  batches: List<Batch> = [],  // what it has taken over and still has, in the order that they joined
  given: List<Date> = [],     // the date of each lesson that it has handed over and hasn't got back
}

pub spec fn Handed.lessons(self) -> [Due] { @batches.flat_map(it => it.lessons) }

// `earned` and `taught` have the oldest first. Each lesson that was taught settles the one in `due`
// at the same position.
pub data Ledger { earned: Earnings, taught: List<Facts>, due: List<Due>, given: List<Date> }

pub fn Ledger.new(entries: [Entry], handed: Handed = Handed {}) -> Ledger {
  // No confirmed minute is lost or counted twice, and no other minute counts.
  claim result.earned.minutes()
    == entries.sum(it => if it.kind is :help and it.status is :confirmed {
      it.facts.minutes
    } else {
      0
    })

  // Each lesson is earned as soon as there are minutes enough, so what's left isn't enough for one.
  spec counted = confirmed(entries, :help)
  claim result.earned.lessons == earned_by(counted)
  claim result.earned.lessons == earned_in(entries) by { help_counts_by_day(entries) }
  claim if counted.last() is some(latest) { result.earned.leftover < latest.rate }
  claim is_oldest_first(result.earned.lessons)

  // No lesson takes more minutes than the highest rate of the confirmed help.
  claim every lesson in result.earned.lessons {
    any it in entries {
      it.kind is :help and it.status is :confirmed and lesson.cost <= it.facts.rate
    }
  }

  claim result.taught.size == entries.count(it => it.kind is :lesson and it.status is :confirmed)
  claim result.taught == confirmed(entries, :lesson)

  // Each lesson that the pair has kept or taken over is due once, and those still owed go by date.
  claim every lesson: Due {
    result.due.count_of(lesson)
      == handed.lessons().count_of(lesson)
        + if queue.is_kept(result.earned.lessons, handed.moved, lesson) { 1 } else { 0 }
  }

  claim queue.is_by_date_from(result.due, result.taught.size)
  claim result.given == handed.given
  claim if entries.is_empty() and handed.batches.is_empty() { result.due.is_empty() }

  // Without a handover, they're due in the order that they were earned.
  claim if handed.moved.is_empty() and handed.batches.is_empty() {
    result.due.map(it => it.since) == result.earned.lessons.map(it => it.day)
  }

  help = confirmed(entries, :help)
  earned = earn(help)
  joinings = handed.batches.map(batch => batch.joining(entries, help))
  proof flat_map_same(joinings, it => it.lessons, handed.batches, it => it.lessons)
  due = queue.line_up(earned.lessons, handed.moved, joinings)
  Ledger { earned, taught: confirmed(entries, :lesson), due, given: handed.given }
}

fn Batch.joining(self, entries: [Entry], help: [Facts]) -> Joining {
  Joining {
    lessons: @lessons,
    earned_before: earn(help.first_items(@count_before(entries, :help))).lessons.size,
    taught_before: @count_before(entries, :lesson),
  }
}

// How many confirmed entries of this kind count before these lessons join.
fn Batch.count_before(self, entries: [Entry], kind: Kind) -> Size {
  claim result <= entries.count(it => it.kind == kind and it.status is :confirmed)
  claim result == @counted_before(entries, kind)

  var count = 0
  for at, it in entries {
    invariant count <= entries[..at].count(seen => seen.kind == kind and seen.status is :confirmed)

    invariant count == @counted_before(entries[..at], kind)

    is_before = if at < @logged_before { it.facts.day <= @day } else { it.facts.day < @day }
    if is_before and it.kind == kind and it.status is :confirmed { count += 1 }
  }

  count
}

// They're by day, and within a day in the order that they were logged.
fn confirmed(entries: [Entry], kind: Kind) -> List<Facts> {
  spec agreed =
    entries.filter(it => it.kind == kind and it.status is :confirmed).map(it => it.facts)
  claim is_permutation(result, agreed) and is_by_day(result)
  claim keeps_ties(result, agreed, is_earlier)

  entries
    .filter(it => it.kind == kind and it.status is :confirmed)
    .map(it => it.facts)
    .sorted_by(it => it.day.day_number())
}

fn earn(help: [Facts]) -> Earnings {
  claim result.minutes() == help.sum(it => Int(it.minutes))
  claim result.lessons == earned_by(help) and result.leftover == carried_after(help)
  claim if is_by_day(help) { is_oldest_first(result.lessons) }

  var earned = Earnings {}
  for at, given in help {
    invariant earned.minutes() == help[..at].sum(it => Int(it.minutes))
    invariant earned.lessons == earned_by(help[..at])
      and earned.leftover == carried_after(help[..at])
    invariant if is_by_day(help) { is_oldest_first(earned.lessons) }
    invariant if is_by_day(help) and at < help.size {
      every lesson in earned.lessons { lesson.day.day_number() <= help[at].day.day_number() }
    }

    earned.add(given)
  }

  earned
}

fn Earnings.add(edit self, help: Facts) {
  // Minutes are never held back once they're enough for a lesson, and nobody is left owing any.
  claim 0 <= @leftover < help.rate
  claim @minutes() == old @minutes() + help.minutes

  // What was earned stays, and each new lesson dates from this help's day. It costs this help's
  // rate, except that the first takes all the minutes carried in, if that's more.
  spec count = (old @lessons).size
  claim @lessons.size >= count and @lessons[..count] == old @lessons
  claim every i in count..@lessons.size {
    @lessons[i].day == help.day
      and @lessons[i].cost == max(help.rate, if i == count { old @leftover } else { 0 })
  }

  // After a cut, the minutes carried in can be enough by themselves. If they made more than one
  // lesson, older help that completed them at the old rate would leave the pair with fewer.
  if @leftover >= help.rate {
    @lessons.push(Earned { day: help.day, cost: @leftover })
    @leftover = 0
  }

  minutes = @leftover + help.minutes
  @lessons.grow_by(minutes / help.rate, Earned { day: help.day, cost: help.rate })
  @leftover = minutes % help.rate
}

pub fn Earnings.minutes(self) -> Int { @lessons.sum(it => Int(it.cost)) + @leftover }

// The lessons that are still to be taught, oldest first.
pub fn Ledger.owed(self) -> [Due] {
  claim result.size == max(0, @due.size - @taught.size)

  // The ones that are left are the last in line.
  claim every i in 0..result.size { result[i] == @due[@due.size - result.size + i] }

  @due[min(@taught.size, @due.size)..]
}

pub fn Ledger.owed_since(self) -> List<Date> { @owed().map(it => it.since) }

pub fn Ledger.taught_ahead(self) -> Int {
  claim @taught.size + @owed().size == @due.size + result

  max(0, @taught.size - @due.size)
}

pub fn days_between(from: Date, to: Date) -> Int { Int(to.day_number()) - from.day_number() }

pub spec fn earned_in(entries: [Entry]) -> [Earned] { earned_by(by_day(agreed_help(entries))) }

// If the minutes carried into a help come to its rate, they make one lesson that takes them all.
// Otherwise they're added to its own minutes, which then earn as many lessons as they pay for.
spec fn earned_by(help: [Facts]) -> [Earned] {
  claim every lesson in result {
    any given in help { lesson.cost <= given.rate }
  }

  latest = help.last() else return []
  earlier = help[..help.size - 1]
  carried = carried_after(earlier)
  at_its_rate = Earned { day: latest.day, cost: latest.rate }
  added = if carried >= latest.rate {
    [Earned { day: latest.day, cost: carried }]
      + List.filled(latest.minutes / latest.rate, at_its_rate)
  } else {
    List.filled((carried + latest.minutes) / latest.rate, at_its_rate)
  }

  earned_by(earlier) + added
}

spec fn carried_after(help: [Facts]) -> Int {
  claim 0 <= result < (help.last()?.rate else 1)

  latest = help.last() else return 0
  carried = carried_after(help[..help.size - 1])
  minutes = if carried >= latest.rate { latest.minutes } else { carried + latest.minutes }
  minutes % latest.rate
}

spec fn Batch.counted_before(self, entries: [Entry], kind: Kind) -> Int {
  cut = min(@logged_before, entries.size)
  entries[..cut].count(it => it.kind == kind and it.status is :confirmed and it.facts.day <= @day)
    + entries[cut..].count(
      it => it.kind == kind and it.status is :confirmed and it.facts.day < @day
    )
}

spec fn is_earlier(a: Facts, b: Facts) -> Bool { a.day.day_number() < b.day.day_number() }

spec fn is_by_day(help: [Facts]) -> Bool {
  every i in 1..help.size { help[i - 1].day.day_number() <= help[i].day.day_number() }
}

pub spec fn is_oldest_first(lessons: [Earned]) -> Bool {
  every i in 1..lessons.size {
    lessons[i - 1].day.day_number() <= lessons[i].day.day_number()
  }
}
