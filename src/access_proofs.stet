// What the proofs in access.stet need to know about a pair's log. None of this code runs.
part of access

spec fn is_ascending(ids: [Text]) -> Bool {
  every j in 0..ids.size {
    every i in 0..j { ids[i] < ids[j] }
  }
}

spec fn is_whole_log(db: State, pair: Pair, log: PairLog) -> Bool {
  is_ascending(log.keys())
    and (every id, found in log { saved(db, id) == found and found.pair == pair })
    and every id: Text {
      if saved(db, id)?.pair == pair { log.has(id) }
    }
}

proof fn whole_log_is_what_is_saved(db: State, pair: Pair, log: PairLog) {
  about is_whole_log(db, pair, log)
  claim if is_whole_log(db, pair, log) { log.values() == saved_for(db, pair) }

  if is_whole_log(db, pair, log) {
    all = db.entries.entries().map(row => row.0)
    ids = all.filter(id => saved(db, id)?.pair == pair)
    prove is_ascending(all)
    prove is_ascending(ids)
    prove every id in ids { log.keys().has(id) }
    prove every id in log.keys() { all.has(id) }
    prove every id in log.keys() { ids.has(id) }
    same_members_sorted(log.keys(), ids, (a, b) => a < b)
    prove log.values() == log.keys().filter_map(id => saved(db, id))
  }
}

pub spec fn no_pair_loses_a_lesson(before: State, after: State) -> Bool {
  every pair: Pair {
    ledger.loses_no_lesson(saved_for(before, pair), saved_for(after, pair))
  }
}
