// How things stand between an apprentice and a stylist.
import calls { Edit }
import time { Date }
import server/backend { Now, Tx, User }
import ./access
import ./entry { Note, Pair }
import ./ledger { Ledger }
import ./logbook { PairLog }
import ./roster
import ./saved_ledger
import ./shown { Person }
import ./standing { Lesson, Today, Wait }
import ./state { database, State }

pub data Summary {
  apprentice: Person,
  stylist: Person,
  who_left: Text?,
  needs_stylist: Bool,
  owed: List<Wait>,
  taught: Int,
  taught_ahead: Int,
  minutes_helped: Int,
  leftover: Int,
  rate: Int,
  unconfirmed: Int,
  wish: Note,
}

pub fn Summary.new(db: State, user: User, today: Today, pair: Pair, log: PairLog) -> Summary {
  // No query can count some of a pair's entries and not others, or count another pair's.
  proved require log.values() == logbook.saved_for(db, pair) and access.may_read(user, pair)

  claim result.pair() == pair
  claim result.reports(Ledger(log.values(), handed: saved_ledger.handed(db, pair)), today)
  claim result.has_longest_wait_first(today)
  claim result.unconfirmed == log.values().count(it => it.status is not :confirmed)

  book = access.ledger_of(db, user, pair, log)
  proof standing.first_wait_is_longest(log.values(), saved_ledger.handed(db, pair), today)
  (accounts, owed) = (database.members(), standing.owed(book, today))
  Summary {
    apprentice: Person(db, pair.apprentice_id),
    stylist: Person(db, pair.stylist_id),
    who_left: roster.who_left(db, accounts, pair),
    needs_stylist: not owed.is_empty()
      and not roster.can_teach(accounts, pair.stylist_id)
      and not roster.has_left(accounts, pair.apprentice_id),
    owed,
    taught: book.taught.size,
    taught_ahead: book.taught_ahead(),
    minutes_helped: book.earned.minutes(),
    leftover: book.earned.leftover,
    rate: today.rate,
    unconfirmed: log.count((_, logged) => logged.status is not :confirmed),
    wish: access.wish_of(db, user, pair),
  }
}

pub spec fn Summary.pair(self) -> Pair {
  Pair { apprentice_id: @apprentice.id, stylist_id: @stylist.id }
}

spec fn Summary.reports(self, book: Ledger, today: Today) -> Bool {
  @owed == standing.owed(book, today)
    and @taught == book.taught.size
    and @taught + @owed.size == book.due.size + @taught_ahead
    and @minutes_helped == book.earned.minutes()
    and @leftover == book.earned.leftover
    and @rate == today.rate
}

spec fn Summary.has_longest_wait_first(self, today: Today) -> Bool {
  every wait in @owed {
    wait.days == standing.days_waited(wait.since, today.date) and wait.days <= @owed[0].days
  }
}

// Between equal waits, whoever is owed more comes first. So pairs that owe nothing come last.
fn longest_wait_first(summaries: [Summary]) -> List<Summary> {
  claim is_permutation(result, summaries)
  claim every i in 1..result.size {
    (result[i - 1].owed.first()?.days else 0) >= (result[i].owed.first()?.days else 0)
  }

  claim every j in 0..result.size {
    every i in 0..j {
      if result[j].owed.first() is some(lower) and lower.days >= 0 {
        result[i].owed.first() is some(higher) and higher.days >= lower.days
      }
    }
  }

  summaries.sorted_by(it => (-(it.owed.first()?.days else 0), -it.owed.size))
}

// A summary of each of these logs, in the order of the owner's list.
pub fn summaries_of(
  db: State,
  user: User,
  today: Today,
  logs: Map<Pair, PairLog>,
) -> List<Summary> {
  proved require every pair, log in logs {
    log.values() == logbook.saved_for(db, pair) and access.may_read(user, pair)
  }

  claim result.size == logs.size
  claim every pair, _ in logs {
    any summary in result { summary.pair() == pair }
  }

  claim every summary in result {
    logs.get(summary.pair()) is some(log)
      and summary.reports(
        Ledger(log.values(), handed: saved_ledger.handed(db, summary.pair())),
        today,
      )
  }

  // Nobody who is owed a lesson comes after a pair that's owed none, or only newer ones.
  claim every j in 0..result.size {
    every i in 0..j {
      every wait in result[j].owed {
        result[i].owed.first() is some(oldest)
          and standing.days_waited(oldest.since, today.date)
            >= standing.days_waited(wait.since, today.date)
      }
    }
  }

  summaries = logs.map((pair, log) => Summary(db, user, today, pair, log))
  prove every summary in summaries {
    logs.get(summary.pair()) is some(log)
      and summary.reports(
        Ledger(log.values(), handed: saved_ledger.handed(db, summary.pair())),
        today,
      )
  }

  sorted = longest_wait_first(summaries)
  prove every summary in sorted { summary.has_longest_wait_first(today) }
  sorted
}

pub data HandedOver { key id: Text, day: Date, giver: Person, taker: Person, count: Int }

// The newest handover comes first.
pub data Story { summary: Summary, lessons: List<Lesson>, handovers: List<HandedOver> }

export query one(user: User, now: Now, apprentice_id: Text, stylist_id: Text) -> Story {
  (db, pair) = (database.state(), Pair { apprentice_id, stylist_id })
  access.check_pair(db, user, pair)
  today = db.today(now) else fail calls.not_found()
  log = access.log_of(db, user, pair)
  book = access.ledger_of(db, user, pair, log)
  handovers = db.history_of(apprentice_id).filter(row => row.1.is_of(pair)).reversed()
  Story {
    summary: Summary(db, user, today, pair, log),
    lessons: standing.lessons(book, today),
    handovers: handovers.map(((id, done)) => HandedOver {
      id,
      day: done.day,
      giver: Person(db, done.pair.stylist_id),
      taker: Person(db, done.taker_id),
      count: done.lessons.size,
    }),
  }
}

export mutation set_wish(
  user: User,
  edit db: State,
  edit tx: Tx,
  stylist_id: Text,
  change: Edit<Note>,
) -> Note {
  pair = Pair { apprentice_id: tx.user_id, stylist_id }
  access.check_pair(db, user, pair)
  wish = change.over(access.wish_of(db, user, pair))
  db.wishes.put((pair.apprentice_id, stylist_id), wish)
  wish
}
