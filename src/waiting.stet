// Who is waiting for a lesson, or for their help to be confirmed, across the whole salon.
import server/backend { Now, Staff, User }
import server/members { Members }
import ./access
import ./entry { Pair }
import ./held_up { Backlog }
import ./logbook
import ./pairs { Summary }
import ./roles { Role }
import ./roster
import ./shared_board
import ./shown { Person }
import ./standing { Today, Wait }
import ./state { database, State }

export query longest_first(owner: Staff, now: Now) -> List<Summary> {
  db = database.state()
  today = db.today(now) else return []
  list_for(db, User.of_staff(owner), today)
}

fn list_for(db: State, user: User, today: Today) -> List<Summary> {
  // An owner gets every pair that has an entry or a handover.
  claim every pair: Pair {
    if user.role >= Role.owner.rank and logbook.has_log(db, pair) {
      any summary in result { summary.pair() == pair }
    }
  }

  pairs.summaries_of(db, user, today, access.all_logs(db, user))
}

// `waits` has only the pair's overdue lessons.
pub data Overdue {
  apprentice: Person,
  stylist: Person,
  who_left: Text?,
  waits: List<Wait>,
  may_open: Bool,
}

export query overdue(user: User, now: Now) -> List<Overdue> {
  db = database.state()
  today = db.today(now) else return []
  board_for(db, database.members(), user, today)
}

fn board_for(db: State, accounts: Members, user: User, today: Today) -> List<Overdue> {
  // Whoever looks, there's one card for each pair that has overdue lessons, and it has them all.
  spec late = shared_board.overdue(db, today)
  claim result.size == late.size
  claim every card in result { late.get(card.pair()) == card.waits }
  claim every pair, _ in late {
    any card in result { card.pair() == pair }
  }

  board = shared_board.overdue(db, today).map((pair, waits) => Overdue {
    apprentice: Person(db, pair.apprentice_id),
    stylist: Person(db, pair.stylist_id),
    who_left: roster.who_left(db, accounts, pair),
    waits,
    may_open: access.may_read(user, pair),
  })

  oldest_first(board)
}

// Ties go by name, since the order of the log would tell who logged something first.
fn oldest_first(board: [Overdue]) -> List<Overdue> {
  proved require every card in board { not card.waits.is_empty() }
  claim is_permutation(result, board)

  board.sorted_by(
    it => (it.who_left is not none, it.waits[0].since, it.apprentice.name[..], it.stylist.name[..])
  )
}

spec fn Overdue.pair(self) -> Pair {
  Pair { apprentice_id: @apprentice.id, stylist_id: @stylist.id }
}

pub data HeldUp { apprentice: Person, stylist: Person, backlog: Backlog }

// A row gives a pair's hours, so unlike the board, it's only for those who may read their log.
export query held_up_help(user: User, now: Now) -> List<HeldUp> {
  db = database.state()
  today = db.today(now) else return []
  held_up_for(db, database.members(), user, today)
}

fn held_up_for(db: State, accounts: Members, user: User, today: Today) -> List<HeldUp> {
  // Nobody learns the hours of a pair that they aren't in, unless they're an owner.
  claim every row in result { row.pair().has(user.id) or user.role >= Role.owner.rank }

  // A row's figures are of all that its pair has held up, and of nothing else.
  claim every row in result {
    row.backlog.describes(logbook.saved_for(db, row.pair()), today)
  }

  claim every pair: Pair {
    result.count(row => row.pair() == pair)
      == if is_listed(db, accounts, user, today, pair) { 1 } else { 0 }
  }

  claim every i in 1..result.size { result[i - 1].may_precede(result[i]) }

  logs = access.all_logs(db, user)
  var rows = List<HeldUp>()
  for pair, log in logs {
    invariant every row in rows {
      row.backlog.describes(logbook.saved_for(db, row.pair()), today)
    }

    invariant every other: Pair {
      rows.count(row => row.pair() == other)
        == if is_listed(db, accounts, user, today, other) and not _rest.has(other) { 1 } else { 0 }
    }

    if roster.has_left(accounts, pair.apprentice_id) or roster.has_left(accounts, pair.stylist_id) {
      continue
    }

    backlog = held_up.backlog(log.values(), today) else continue
    rows.push(HeldUp {
      apprentice: Person(db, pair.apprentice_id),
      stylist: Person(db, pair.stylist_id),
      backlog,
    })
  }

  rows.sorted_by(it => (it.backlog.since, it.apprentice.name[..], it.stylist.name[..]))
}

spec fn is_listed(db: State, accounts: Members, user: User, today: Today, pair: Pair) -> Bool {
  access.may_read(user, pair)
    and not roster.has_left(accounts, pair.apprentice_id)
    and not roster.has_left(accounts, pair.stylist_id)
    and logbook.saved_for(db, pair).any(it => held_up.is_held_up(it, today))
}

spec fn HeldUp.may_precede(self, next: HeldUp) -> Bool {
  if @backlog.since != next.backlog.since { return @backlog.since < next.backlog.since }
  if @apprentice.name != next.apprentice.name { return @apprentice.name < next.apprentice.name }
  @stylist.name <= next.stylist.name
}

spec fn HeldUp.pair(self) -> Pair {
  Pair { apprentice_id: @apprentice.id, stylist_id: @stylist.id }
}
