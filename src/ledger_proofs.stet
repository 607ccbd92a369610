// Rules that compare two ledgers, or that hold only of some. None of this code runs.
part of ledger

// An entry that isn't confirmed makes no difference at all, wherever it is in the log.
pub proof fn unconfirmed_counts_for_nothing(
  earlier: [Entry],
  extra: Entry,
  later: [Entry],
  with_it: [Entry],
  without_it: [Entry],
  handed: Handed,
  handed_without_it: Handed,
) {
  require extra.status is not :confirmed
  require with_it == earlier + [extra] + later and without_it == earlier + later
  require identical(handed_without_it, Handed { ..handed, batches: handed_without_it.batches })
  require handed_without_it.batches == handed.batches.map(it => it.without_entry_at(earlier.size))
  claim Ledger(with_it, handed: handed) == Ledger(without_it, handed: handed_without_it)

  prove every batch in handed.batches {
    every kind: Kind {
      batch.counted_before(with_it, kind)
        == batch.without_entry_at(earlier.size).counted_before(without_it, kind)
    }
  } by {
    unconfirmed_is_not_counted_before(earlier, extra, later, batch, kind)
  }

  prove confirmed(with_it, :help) == confirmed(without_it, :help)
  prove confirmed(with_it, :lesson) == confirmed(without_it, :lesson)
}

proof fn unconfirmed_is_not_counted_before(
  earlier: [Entry],
  extra: Entry,
  later: [Entry],
  batch: Batch,
  kind: Kind,
) {
  require extra.status is not :confirmed

  spec (with_it, without_it) = (earlier + [extra] + later, earlier + later)
  claim batch.counted_before(with_it, kind)
    == batch.without_entry_at(earlier.size).counted_before(without_it, kind)

  spec cut = min(batch.logged_before, with_it.size)
  if cut <= earlier.size {
    prove with_it[..cut] == without_it[..cut]
    prove with_it[cut..] == earlier[cut..] + [extra] + later
      and without_it[cut..] == earlier[cut..] + later
  } else {
    spec some_later = later[..cut - 1 - earlier.size]
    prove with_it[..cut] == earlier + [extra] + some_later
      and without_it[..cut - 1] == earlier + some_later
    prove with_it[cut..] == without_it[cut - 1..]
  }
}

spec fn Batch.without_entry_at(self, at: Int) -> Batch {
  if 0 <= at < @logged_before { Batch { ..self, logged_before: @logged_before - 1 } } else { self }
}

// While the rate stays the same, a pair can check the count by dividing their minutes by it.
pub proof fn one_rate_is_division(entries: [Entry], rate: Rate) {
  require every it in confirmed(entries, :help) { it.rate == rate }

  spec earned = Ledger(entries).earned
  claim earned.lessons.size == earned.minutes() / rate
    and earned.leftover == earned.minutes() % rate

  costs_are_rates(confirmed(entries, :help), rate)
  prove earned.minutes() == earned.lessons.size * rate + earned.leftover
  prove earned.leftover < rate
}

proof fn costs_are_rates(help: [Facts], rate: Rate) {
  require every it in help { it.rate == rate }
  claim earned_by(help).sum(it => Int(it.cost)) == earned_by(help).size * rate

  if help.size > 0 { costs_are_rates(help[..help.size - 1], rate) }
}

// Whatever its rate, an entry that's no older than the help so far leaves each lesson that was
// earned, with its day and its cost.
pub proof fn later_entry_keeps_what_is_earned(entries: [Entry], extra: Entry, with_it: [Entry]) {
  require with_it == entries + [extra]
  require every it in confirmed(entries, :help) { it.day <= extra.facts.day }

  spec was = Ledger(entries).earned.lessons
  spec now = Ledger(with_it).earned.lessons
  claim now.size >= was.size and now[..was.size] == was

  if extra.kind is :help and extra.status is :confirmed {
    prove every it in confirmed(entries, :help) {
      it.day.day_number() <= extra.facts.day.day_number()
    }

    spec logged =
      entries.filter(it => it.kind == :help and it.status is :confirmed).map(it => it.facts)
    spec sorted = confirmed(entries, :help)
    prove keeps_ties(sorted, logged, is_earlier)
    prove keeps_ties(confirmed(with_it, :help), logged + [extra.facts], is_earlier)
    latest_sorts_last(logged, sorted, extra.facts, confirmed(with_it, :help))
  } else {
    prove confirmed(with_it, :help) == confirmed(entries, :help)
  }
}

proof fn latest_sorts_last(
  logged: [Facts],
  sorted: [Facts],
  extra: Facts,
  sorted_with_it: [Facts],
) {
  require is_by_day(sorted) and keeps_ties(sorted, logged, is_earlier)
  require is_by_day(sorted_with_it) and keeps_ties(sorted_with_it, logged + [extra], is_earlier)
  require every it in sorted { not is_earlier(extra, it) }
  claim sorted_with_it == sorted + [extra]

  prove keeps_ties(sorted + [extra], logged + [extra], is_earlier)

  stable_sorts_agree(sorted_with_it, sorted + [extra], logged + [extra], is_earlier)
}

// Whatever the rates, and wherever they are in the log, confirming entries costs no lesson.
pub proof fn confirming_costs_no_lesson(before: [Entry], after: [Entry]) {
  require only_confirms(before, after)
  claim loses_no_lesson(before, after)

  if before.size <= Size.max_items() {
    help_counts_by_day(before)
    help_counts_by_day(after)
    confirming_adds_help(before, after)
    more_help_never_earns_less(confirmed(before, :help), confirmed(after, :help))
  }
}

pub spec fn only_confirms(before: [Entry], after: [Entry]) -> Bool {
  after.size == before.size and every i, was in before {
    after[i] == was or after[i] == Entry { ..was, status: :confirmed }
  }
}

pub spec fn loses_no_lesson(before: [Entry], after: [Entry]) -> Bool {
  // A proof's list can be longer than any that a program could hold.
  if max(before.size, after.size) > Size.max_items() { return true }
  if Ledger(before) returns was and Ledger(after) returns now {
    keeps_every_lesson(was.earned.lessons, now.earned.lessons)
  }
}

// Each lesson that was earned still is, on the same day or an earlier one.
spec fn keeps_every_lesson(was: [Earned], now: [Earned]) -> Bool {
  now.size >= was.size
    and every i, lesson in was { now[i].day.day_number() <= lesson.day.day_number() }
}

// With extra help anywhere, a pair is a lesson ahead, or else has at least as many minutes left.
proof fn more_help_never_earns_less(less: [Facts], more: [Facts]) {
  require is_within(less, more) and is_by_day(more)
  claim keeps_every_lesson(earned_by(less), earned_by(more))
  claim earned_by(more).size > earned_by(less).size or carried_after(more) >= carried_after(less)

  if more.size > 0 {
    rest = more[..more.size - 1]
    if is_within(less, rest) {
      more_help_never_earns_less(less, rest)
    } else {
      more_help_never_earns_less(less[..less.size - 1], rest)
      none_is_earned_after_last_help(more)
    }
  }
}

proof fn none_is_earned_after_last_help(help: [Facts]) {
  require is_by_day(help) and help.size > 0
  claim every lesson in earned_by(help) {
    lesson.day.day_number() <= help[help.size - 1].day.day_number()
  }
}

// Whether `less` is `more` with any of its items left out.
spec fn is_within(less: [Facts], more: [Facts]) -> Bool {
  claim if result {
    less.size <= more.size and every it in less { more.has(it) }
  }

  if less.is_empty() { return true }
  latest = more.last() else return false
  is_within(less, more[..more.size - 1])
    or (less.last() == latest and is_within(less[..less.size - 1], more[..more.size - 1]))
}

// The help that already counted stays in the same order.
proof fn confirming_adds_help(before: [Entry], after: [Entry]) {
  require only_confirms(before, after)
  claim is_within(by_day(agreed_help(before)), by_day(agreed_help(after)))

  if after.last() is some(latest) {
    spec (was, now) = (before[..before.size - 1], after[..after.size - 1])
    confirming_adds_help(was, now)
    inserting_keeps_within(by_day(agreed_help(was)), by_day(agreed_help(now)), latest.facts)
  }
}

proof fn inserting_keeps_within(less: [Facts], more: [Facts], extra: Facts) {
  require is_within(less, more) and is_by_day(more)
  claim is_within(less, inserted(more, extra))
  claim is_within(inserted(less, extra), inserted(more, extra))

  if more.size > 0 {
    rest = more[..more.size - 1]
    if is_within(less, rest) {
      inserting_keeps_within(less, rest, extra)
    } else {
      inserting_keeps_within(less[..less.size - 1], rest, extra)
    }
  }
}

spec fn agreed_help(entries: [Entry]) -> [Facts] {
  entries.filter(it => it.kind == :help and it.status is :confirmed).map(it => it.facts)
}

// The ledger's sort gives the same order as `by_day`, which a proof can follow an entry at a time.
proof fn help_counts_by_day(entries: [Entry]) {
  claim confirmed(entries, :help) == by_day(agreed_help(entries))

  spec logged = agreed_help(entries)
  by_day_is_stable(logged)
  keeps_ties_by_indexes(by_day(logged), logged, sources(logged), is_earlier)
  stable_sorts_agree(confirmed(entries, :help), by_day(logged), logged, is_earlier)
}

spec fn by_day(logged: [Facts]) -> [Facts] {
  claim result.size == logged.size and is_by_day(result)

  latest = logged.last() else return []
  inserted(by_day(logged[..logged.size - 1]), latest)
}

spec fn inserted(sorted: [Facts], extra: Facts) -> [Facts] {
  at = place_for(sorted, extra)
  sorted[..at] + [extra] + sorted[at..]
}

// Help that's logged last is counted after all that isn't for a later day.
spec fn place_for(sorted: [Facts], extra: Facts) -> Int {
  claim 0 <= result <= sorted.size
  claim result == 0 or not is_earlier(extra, sorted[result - 1])
  claim every i in result..sorted.size { is_earlier(extra, sorted[i]) }

  if sorted.last() is some(latest) and is_earlier(extra, latest) {
    place_for(sorted[..sorted.size - 1], extra)
  } else {
    sorted.size
  }
}

// Where in `logged` each item of `by_day(logged)` came from.
spec fn sources(logged: [Facts]) -> [Int] {
  claim result.size == logged.size
  claim every i in 0..result.size { 0 <= result[i] < logged.size }

  latest = logged.last() else return []
  rest = logged[..logged.size - 1]
  at = place_for(by_day(rest), latest)
  sources(rest)[..at] + [rest.size] + sources(rest)[at..]
}

proof fn by_day_is_stable(logged: [Facts]) {
  spec (sorted, from) = (by_day(logged), sources(logged))
  claim every i in 0..sorted.size { identical(sorted[i], logged[from[i]]) }
  claim every source in 0..sorted.size { from.count_of(source) == 1 }
  claim every j in 0..sorted.size {
    every i in 0..j { from[i] < from[j] or is_earlier(sorted[i], sorted[j]) }
  }

  if logged.size > 0 { by_day_is_stable(logged[..logged.size - 1]) }
}
