// Reads the saved entries, whoever is asking. So a query or a mutation can only come here through a
// function that main.stet lists, and gets its entries from access.stet.
import server/private_rows
import ./entry { Entry, Pair }
import ./ledger
import ./state { State }

part logbook_proofs

// A pair's entries by id, in the order that they were logged.
pub type PairLog = Map<Text, Entry>

pub spec fn saved(db: State, id: Text) -> Entry? {
  state.opened(db.entries.row(id), private_rows.read_as(state.log_keeper))
}

// All of a pair's entries and nobody else's, in the order that they were logged.
pub spec fn saved_for(db: State, pair: Pair) -> [Entry] {
  ids_for(db, pair).filter_map(id => saved(db, id))
}

spec fn ids_for(db: State, pair: Pair) -> [Text] {
  db.entries.entries().map(row => row.0).filter(id => saved(db, id)?.pair == pair)
}

pub spec fn has_log(db: State, pair: Pair) -> Bool {
  not saved_for(db, pair).is_empty() or db.has_handover(pair)
}

pub fn whole_log(db: State, pair: Pair) -> List<Entry> {
  claim result == saved_for(db, pair)

  reader = private_rows.read_as(state.log_keeper)
  entry_ids(db, pair).filter_map(id => state.opened(db.entries.get(id), reader))
}

pub fn entry_ids(db: State, pair: Pair) -> List<Text> {
  claim result.filter(id => saved(db, id) is not none) == ids_for(db, pair)

  ids = db.entries.all_with_key(it => it.pair, (pair.apprentice_id, pair.stylist_id)).keys()
  spec indexed = db.entries.rows_with(it => it.pair, (pair.apprentice_id, pair.stylist_id))
  prove every id: Text { ids.has(id) == (indexed.get(id) is not none) }
  prove every id: Text {
    if saved(db, id) is some(it) { ids.has(id) == (it.pair == pair) }
  }

  proof log_is_in_order_of_ids(db, pair)
  prove every id in ids.filter(it => saved(db, it) is not none) { ids_for(db, pair).has(id) }
  prove every id in ids_for(db, pair) { ids.filter(it => saved(db, it) is not none).has(id) }
  proof same_members_sorted(
    ids.filter(id => saved(db, id) is not none),
    ids_for(db, pair),
    (a, b) => a < b,
  )
  ids
}

pub fn has_waiting_lesson(db: State, pair: Pair) -> Bool {
  claim result == any id: Text {
    saved(db, id) is some(it) and it.pair == pair and it.kind is :lesson and it.status is :waiting
  }

  proof log_is_in_order_of_ids(db, pair)
  whole_log(db, pair).any(it => it.is_waiting_lesson())
}

pub fn by_pair(ids: [Text], open: fn(Text) -> Entry?) -> Map<Pair, PairLog> {
  claim every pair, log in result {
    not log.is_empty()
      and every id, found in log { ids.has(id) and open(id) == found and found.pair == pair }
  }

  claim every id in ids {
    if open(id) is some(found) { result.get(found.pair) is some(log) and log.has(id) }
  }

  claim if is_ascending(ids) {
    every _, log in result { is_ascending(log.keys()) }
  }

  var logs = Map<Pair, PairLog>()
  for at, id in ids {
    invariant every pair, log in logs {
      not log.is_empty()
        and every key, it in log { ids[..at].has(key) and open(key) == it and it.pair == pair }
    }

    invariant every key in ids[..at] {
      if open(key) is some(it) { logs.get(it.pair) is some(log) and log.has(key) }
    }

    invariant if is_ascending(ids) {
      every _, log in logs { is_ascending(log.keys()) }
    }

    found = open(id) else continue
    edit log = logs.get_or_insert(found.pair, Map())
    log[id] = found
  }

  logs
}

// Adds an empty log for each wanted pair that has given or taken lessons, and has no entries.
pub fn with_handovers(
  db: State,
  take logs: Map<Pair, PairLog>,
  is_wanted: fn(Pair) -> Bool,
) -> Map<Pair, PairLog> {
  claim every pair: Pair {
    result.has(pair) == ((old logs).has(pair) or (is_wanted(pair) and db.has_handover(pair)))
  }

  claim every pair, log in result {
    if (old logs).get(pair) is some(had) { identical(log, had) } else { log.is_empty() }
  }

  pairs = db.handovers.all().values().flat_map(it => [it.pair, it.takers_pair()])
  prove every pair: Pair { pairs.has(pair) == db.has_handover(pair) }
  spec logged = logs
  var all = logs
  for at, pair in pairs {
    invariant every other: Pair {
      all.has(other) == (logged.has(other) or (is_wanted(other) and pairs[..at].has(other)))
    }

    invariant every other, log in all {
      if logged.get(other) is some(had) { identical(log, had) } else { log.is_empty() }
    }

    if is_wanted(pair) and not all.has(pair) { all[pair] = Map() }
  }

  all
}
