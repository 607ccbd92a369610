// The overdue lessons, which everyone at the salon sees.
import server/private_rows
import ./entry { Pair }
import ./ledger { Ledger }
import ./logbook { by_pair, is_whole_log, saved_for, with_handovers }
import ./saved_ledger { handed }
import ./standing { Today, Wait }
import ./state { State }

// This is all that the whole salon may learn from a pair's entries.
pub fn overdue(db: State, today: Today) -> Map<Pair, List<Wait>> {
  claim every _, late in result { not late.is_empty() and late.all(wait => wait.is_overdue) }

  // Each pair's overdue lessons are all there, and nothing else is.
  claim every pair: Pair {
    if Ledger(saved_for(db, pair), handed: handed(db, pair)) returns book {
      (result.get(pair) else []) == standing.owed(book, today).filter(wait => wait.is_overdue)
    }
  }

  reader = private_rows.read_as(state.log_keeper)
  logged = by_pair(db.entries.all().keys(), id => state.opened(db.entries.get(id), reader))
  prove every pair, log in logged { is_whole_log(db, pair, log) }
  logs = with_handovers(db, logged, _ => true)
  prove every pair, log in logs { log.values() == saved_for(db, pair) }
  prove every pair: Pair {
    logs.has(pair) or (saved_for(db, pair).is_empty() and not db.has_handover(pair))
  }

  var board = Map<Pair, List<Wait>>()
  for pair, log in logs {
    invariant every other, _ in board { logs.has(other) and not _rest.has(other) }
    invariant every other, its_log in logs {
      _rest.has(other)
        or (board.get(other) else [])
          == standing.owed(Ledger(its_log.values(), handed: handed(db, other)), today)
            .filter(wait => wait.is_overdue)
    }

    book = saved_ledger.from_log(db, pair, log.values())
    late = standing.owed(book, today).filter(wait => wait.is_overdue)
    if not late.is_empty() { board[pair] = late }
  }

  board
}
