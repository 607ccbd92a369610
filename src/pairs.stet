// How things stand between an apprentice and a stylist.
import calls { Edit }
import server/backend { Now, Tx, User }
import ./access { PairLog }
import ./entry { Note, Pair }
import ./ledger { Ledger }
import ./shown { Person }
import ./standing { Lesson, Today, Wait }
import ./state { database, State }

pub data Summary {
  apprentice: Person,
  stylist: Person,
  who_left: Text?,
  owed: List<Wait>,
  taught: Int,
  taught_ahead: Int,
  minutes_helped: Int,
  leftover: Int,
  rate: Int,
  unconfirmed: Int,
  wish: Note,
}

pub fn Summary.new(db: State, user: User, today: Today, pair: Pair, log: PairLog) -> Summary {
  book = Ledger(log.values())
  Summary {
    apprentice: Person(db, pair.apprentice_id),
    stylist: Person(db, pair.stylist_id),
    who_left: shown.who_left(db, database.members(), pair),
    owed: standing.owed(book, today),
    taught: book.taught.size,
    taught_ahead: book.taught_ahead(),
    minutes_helped: book.earned.minutes(),
    leftover: book.earned.leftover,
    rate: today.rate,
    unconfirmed: log.count((_, logged) => logged.status is not :confirmed),
    wish: access.wish_of(db, user, pair),
  }
}

// Between equal waits, whoever is owed more comes first. So pairs that owe nothing come last.
pub fn longest_wait_first(summaries: [Summary]) -> List<Summary> {
  claim is_permutation(result, summaries)
  claim every i in 1..result.size {
    (result[i - 1].owed.first()?.days else 0) >= (result[i].owed.first()?.days else 0)
  }

  summaries.sorted_by(it => (-(it.owed.first()?.days else 0), -it.owed.size))
}

pub data Story { summary: Summary, lessons: List<Lesson> }

export query one(user: User, now: Now, apprentice_id: Text, stylist_id: Text) -> Story {
  (db, pair) = (database.state(), Pair { apprentice_id, stylist_id })
  access.check_pair(db, user, pair)
  today = db.today(now) else fail calls.not_found()
  log = access.log_of(db, user, pair)
  Story {
    summary: Summary(db, user, today, pair, log),
    lessons: standing.lessons(Ledger(log.values()), today),
  }
}

export mutation set_wish(
  user: User,
  edit db: State,
  edit tx: Tx,
  stylist_id: Text,
  change: Edit<Note>,
) -> Note {
  pair = Pair { apprentice_id: tx.user_id, stylist_id }
  access.check_pair(db, user, pair)
  wish = change.over(access.wish_of(db, user, pair))
  db.wishes.put((pair.apprentice_id, stylist_id), wish)
  wish
}
