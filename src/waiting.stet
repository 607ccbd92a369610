// Who is waiting for a lesson, across the whole salon.
import server/backend { Now, Staff, User }
import ./access
import ./pairs { Summary }
import ./shown { Person }
import ./standing { Wait }
import ./state { database }

export query longest_first(owner: Staff, now: Now) -> List<Summary> {
  db = database.state()
  today = db.today(now) else return []
  user = User.of_staff(owner)
  logs = access.all_logs(db, user)
  pairs.longest_wait_first(logs.map((pair, log) => Summary(db, user, today, pair, log)))
}

// `waits` has only the pair's overdue lessons.
pub data Overdue {
  apprentice: Person,
  stylist: Person,
  who_left: Text?,
  waits: List<Wait>,
  may_open: Bool,
}

export query overdue(user: User, now: Now) -> List<Overdue> {
  db = database.state()
  today = db.today(now) else return []
  board = access.overdue(db, today).map((pair, waits) => Overdue {
    apprentice: Person(db, pair.apprentice_id),
    stylist: Person(db, pair.stylist_id),
    who_left: shown.who_left(db, database.members(), pair),
    waits,
    may_open: access.may_read(user, pair),
  })

  // Ties go by name, since the order of the log would tell who logged something first.
  board.sorted_by(
    it => (it.who_left is not none, it.waits[0].since, it.apprentice.name[..], it.stylist.name[..])
  )
}
