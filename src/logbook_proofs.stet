// What proofs need to know about a pair's saved log. None of this code runs.
part of logbook

pub spec fn is_ascending(ids: [Text]) -> Bool {
  every j in 0..ids.size {
    every i in 0..j { ids[i] < ids[j] }
  }
}

pub spec fn is_whole_log(db: State, pair: Pair, log: PairLog) -> Bool {
  is_ascending(log.keys())
    and (every id, found in log { saved(db, id) == found and found.pair == pair })
    and every id: Text {
      if saved(db, id)?.pair == pair { log.has(id) }
    }
}

pub proof fn whole_log_is_what_is_saved(db: State, pair: Pair, log: PairLog) {
  about is_whole_log(db, pair, log)
  claim if is_whole_log(db, pair, log) { log.values() == saved_for(db, pair) }

  if is_whole_log(db, pair, log) {
    all = db.entries.entries().map(row => row.0)
    ids = all.filter(id => saved(db, id)?.pair == pair)
    prove is_ascending(all)
    prove is_ascending(ids)
    prove every id in ids { log.keys().has(id) }
    prove every id in log.keys() { all.has(id) }
    prove every id in log.keys() { ids.has(id) }
    same_members_sorted(log.keys(), ids, (a, b) => a < b)
    prove log.values() == log.keys().filter_map(id => saved(db, id))
  }
}

pub spec fn no_pair_loses_a_lesson(before: State, after: State) -> Bool {
  every pair: Pair {
    ledger.loses_no_lesson(saved_for(before, pair), saved_for(after, pair))
  }
}

pub proof fn confirming_costs_no_lesson(before: State, after: State) {
  require only_confirms(before, after)
  claim no_pair_loses_a_lesson(before, after)

  prove every pair: Pair {
    ledger.loses_no_lesson(saved_for(before, pair), saved_for(after, pair))
  } by {
    confirming_keeps_order(before, after, pair)
    ledger.confirming_costs_no_lesson(saved_for(before, pair), saved_for(after, pair))
  }
}

// Whether nothing has happened to any entry, except that some may have been confirmed.
spec fn only_confirms(before: State, after: State) -> Bool {
  every id: Text {
    saved(after, id) == saved(before, id)
      or (saved(before, id) is some(was)
        and saved(after, id) == Entry { ..was, status: :confirmed })
  }
}

proof fn confirming_keeps_order(before: State, after: State, pair: Pair) {
  require only_confirms(before, after)
  claim ledger.only_confirms(saved_for(before, pair), saved_for(after, pair))

  log_is_in_order_of_ids(before, pair)
  log_is_in_order_of_ids(after, pair)
  same_members_sorted(ids_for(before, pair), ids_for(after, pair), (a, b) => a < b)
}

proof fn log_is_in_order_of_ids(db: State, pair: Pair) {
  spec ids = ids_for(db, pair)
  claim is_ascending(ids)
  claim every id: Text { ids.has(id) == (saved(db, id)?.pair == pair) }
  claim saved_for(db, pair).size == ids.size
  claim every i in 0..ids.size { saved(db, ids[i]) == saved_for(db, pair)[i] }

  all = db.entries.entries().map(row => row.0)
  prove is_ascending(all)
  prove every id: Text {
    if saved(db, id) is not none { all.has(id) }
  }
}
