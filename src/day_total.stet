// Adds up an apprentice's help for one day, whoever is asking.
import time { Date }
import server/private_rows { Private }
import ./entry { Entry }
import ./state { State }

// The minutes of an apprentice's help for a day, with any stylist and whatever its status.
pub fn help_on(db: State, apprentice_id: Text, day: Date) -> Int {
  claim result == saved_help(db, apprentice_id, day)

  rows = db.entries.all_with_key(it => it.help, (apprentice_id, day)).to_list()

  // The index has just the rows that count, so the rest of the table adds nothing.
  spec indexed = db.entries.rows_with(it => it.help, (apprentice_id, day))
  spec all = db.entries.entries()
  spec wanted = all.filter(row => indexed.get(row.0) is not none)
  prove every row in rows { wanted.has(row) }
  prove every row in wanted { rows.has(row) }
  proof same_members_sorted(rows, wanted, (a, b) => a.0 < b.0)
  prove every row in all {
    indexed.get(row.0) is not none or help_in(row.1, apprentice_id, day) == 0
  }

  proof sum_same(rows, row => minutes_in(row.1), row => help_in(row.1, apprentice_id, day))
  proof { unfold saved_help(db, apprentice_id, day) }
  rows.sum(row => minutes_in(row.1))
}

fn minutes_in(row: Private<Entry>) -> Int {
  state.opened(row, private_rows.read_as(state.log_keeper))?.facts.minutes else 0
}

spec fn saved_help(db: State, apprentice_id: Text, day: Date) -> Int {
  opaque
  db.entries.entries().sum(row => help_in(row.1, apprentice_id, day))
}

spec fn help_in(row: Private<Entry>, apprentice_id: Text, day: Date) -> Int {
  it = state.opened(row, private_rows.read_as(state.log_keeper)) else return 0
  is_counted = it.kind is :help and it.pair.apprentice_id == apprentice_id and it.facts.day == day
  if is_counted { it.facts.minutes } else { 0 }
}
