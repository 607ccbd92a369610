// Rules that compare two ledgers, or that hold only of some. None of this code runs.
part of ledger

// An entry that isn't confirmed makes no difference at all, wherever it is in the log.
pub proof fn unconfirmed_counts_for_nothing(
  earlier: [Entry],
  extra: Entry,
  later: [Entry],
  with_it: [Entry],
  without_it: [Entry],
) {
  require extra.status is not :confirmed
  require with_it == earlier + [extra] + later and without_it == earlier + later
  claim Ledger(with_it) == Ledger(without_it)

  prove confirmed(with_it, :help) == confirmed(without_it, :help)
  prove confirmed(with_it, :lesson) == confirmed(without_it, :lesson)
}

// While the rate stays the same, a pair can check the count by dividing their minutes by it.
pub proof fn one_rate_is_division(entries: [Entry], rate: Rate) {
  require every it in confirmed(entries, :help) { it.rate == rate }

  spec earned = Ledger(entries).earned
  claim earned.lessons.size == earned.minutes() / rate
    and earned.leftover == earned.minutes() % rate

  costs_are_rates(confirmed(entries, :help), rate)
  prove earned.minutes() == earned.lessons.size * rate + earned.leftover
  prove earned.leftover < rate
}

proof fn costs_are_rates(help: [Facts], rate: Rate) {
  require every it in help { it.rate == rate }
  claim earned_by(help).sum(it => Int(it.cost)) == earned_by(help).size * rate

  if help.size > 0 { costs_are_rates(help[..help.size - 1], rate) }
}

// Whatever its rate, an entry that's no older than the help so far leaves each lesson that was
// earned, with its day and its cost.
pub proof fn later_entry_keeps_what_is_earned(entries: [Entry], extra: Entry, with_it: [Entry]) {
  require with_it == entries + [extra]
  require every it in confirmed(entries, :help) { it.day <= extra.facts.day }

  spec was = Ledger(entries).earned.lessons
  spec now = Ledger(with_it).earned.lessons
  claim now.size >= was.size and now[..was.size] == was

  if extra.kind is :help and extra.status is :confirmed {
    prove every it in confirmed(entries, :help) {
      it.day.day_number() <= extra.facts.day.day_number()
    }

    spec logged =
      entries.filter(it => it.kind == :help and it.status is :confirmed).map(it => it.facts)
    spec sorted = confirmed(entries, :help)
    prove keeps_ties(sorted, logged, is_earlier)
    prove keeps_ties(confirmed(with_it, :help), logged + [extra.facts], is_earlier)
    latest_sorts_last(logged, sorted, extra.facts, confirmed(with_it, :help))
  } else {
    prove confirmed(with_it, :help) == confirmed(entries, :help)
  }
}

proof fn latest_sorts_last(
  logged: [Facts],
  sorted: [Facts],
  extra: Facts,
  sorted_with_it: [Facts],
) {
  require is_by_day(sorted) and keeps_ties(sorted, logged, is_earlier)
  require is_by_day(sorted_with_it) and keeps_ties(sorted_with_it, logged + [extra], is_earlier)
  require every it in sorted { not is_earlier(extra, it) }
  claim sorted_with_it == sorted + [extra]

  prove keeps_ties(sorted + [extra], logged + [extra], is_earlier)

  stable_sorts_agree(sorted_with_it, sorted + [extra], logged + [extra], is_earlier)
}

// Whatever the rates, and wherever they are in the log, confirming entries costs no lesson.
pub proof fn confirming_costs_no_lesson(before: [Entry], after: [Entry]) {
  require only_confirms(before, after)
  claim loses_no_lesson(before, after)
}

pub spec fn only_confirms(before: [Entry], after: [Entry]) -> Bool {
  after.size == before.size and every i, was in before {
    after[i] == was or after[i] == Entry { ..was, status: :confirmed }
  }
}

pub spec fn loses_no_lesson(before: [Entry], after: [Entry]) -> Bool {
  // A proof's list can be longer than any that a program could hold.
  if max(before.size, after.size) > Size.max_items() { return true }
  if Ledger(before) returns was and Ledger(after) returns now {
    keeps_every_lesson(was.earned.lessons, now.earned.lessons)
  }
}

// Each lesson that was earned still is, on the same day or an earlier one.
spec fn keeps_every_lesson(was: [Earned], now: [Earned]) -> Bool {
  now.size >= was.size
    and every i, lesson in was { now[i].day.day_number() <= lesson.day.day_number() }
}

// Unless the rate falls along the way, more help never earns fewer lessons, wherever it's counted.
pub proof fn more_help_never_earns_less(earlier: [Facts], extra: Facts, later: [Facts]) {
  spec more = earlier + [extra] + later
  spec less = earlier + later

  require never_cheaper(less)

  claim is_at_least(
    earned_by(more).size,
    carried_after(more),
    earned_by(less).size,
    carried_after(less),
  )

  if later.size > 0 {
    spec rest = later[..later.size - 1]
    spec latest = later[later.size - 1]
    spec (more_before, less_before) = (earlier + [extra] + rest, earlier + rest)
    prove more == more_before + [latest] and less == less_before + [latest]
    prove never_cheaper(less_before)
    more_help_never_earns_less(earlier, extra, rest)
    prove carried_after(less_before) < latest.rate
    adds_one_help(more_before, latest, more)
    adds_one_help(less_before, latest, less)
    stays_ahead(
      earned_by(more_before).size,
      carried_after(more_before),
      earned_by(less_before).size,
      carried_after(less_before),
      latest,
    )
  } else {
    prove more == earlier + [extra] and less == earlier
    adds_one_help(earlier, extra, more)
  }
}

spec fn never_cheaper(help: [Facts]) -> Bool {
  every j in 0..help.size {
    every i in 0..j { help[i].rate <= help[j].rate }
  }
}

// Either more lessons, or as many with at least as many minutes left over.
spec fn is_at_least(lessons: Int, minutes: Int, other_lessons: Int, other_minutes: Int) -> Bool {
  lessons > other_lessons or (lessons == other_lessons and minutes >= other_minutes)
}

proof fn adds_one_help(help: [Facts], latest: Facts, with_it: [Facts]) {
  require with_it == help + [latest]

  spec minutes = carried_after(help) + latest.minutes
  claim earned_by(with_it).size == earned_by(help).size + minutes / latest.rate
  claim carried_after(with_it) == minutes % latest.rate
}

proof fn stays_ahead(
  lessons: Int,
  minutes: Int,
  other_lessons: Int,
  other_minutes: Int,
  help: Facts,
) {
  require is_at_least(lessons, minutes, other_lessons, other_minutes)
  require minutes >= 0 and 0 <= other_minutes < help.rate

  claim is_at_least(
    lessons + (minutes + help.minutes) / help.rate,
    (minutes + help.minutes) % help.rate,
    other_lessons + (other_minutes + help.minutes) / help.rate,
    (other_minutes + help.minutes) % help.rate,
  )
}
