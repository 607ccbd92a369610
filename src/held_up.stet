// Help that has waited too long to be confirmed. It's only listed, and still counts for nothing.
import time { Date }
import ./entry { Entry }
import ./ledger { days_between }
import ./standing { Today }

// `since` is the day of the oldest entry, and `days` is how long ago that was.
pub data Backlog { entries: Int, minutes: Int, since: Date, days: Int }

// Returns none if nothing in the log is held up.
pub fn backlog(log: [Entry], today: Today) -> Backlog? {
  claim (result is none) == not log.any(it => is_held_up(it, today))
  claim if result is some(found) { found.describes(log, today) }

  held = log.filter(it => {
    it.kind is :help
      and it.status is :waiting
      and days_between(it.facts.day, today.date) > today.days_to_teach
  })

  since = try held.map(it => it.facts.day).min()
  Backlog {
    entries: held.size,
    minutes: held.sum(it => Int(it.facts.minutes)),
    since,
    days: days_between(since, today.date),
  }
}

pub spec fn is_held_up(logged: Entry, today: Today) -> Bool {
  logged.kind is not :lesson
    and logged.status is not (:questioned(_) | :confirmed)
    and logged.facts.day.day_number() + today.days_to_teach < today.date.day_number()
}

// Whether these are the figures for just the held-up help in a log, with each entry counted once.
pub spec fn Backlog.describes(self, log: [Entry], today: Today) -> Bool {
  @entries == log.count(it => is_held_up(it, today))
    and @minutes == log.sum(it => if is_held_up(it, today) { it.facts.minutes } else { 0 })
    and (any it in log { is_held_up(it, today) and it.facts.day == @since })
    and (every it in log { not is_held_up(it, today) or @since <= it.facts.day })
    and @since.day_number() + @days == today.date.day_number()
}
