// Reading and setting the salon's terms.
import calls { Edit }
import time { Date }
import server/backend { Staff, Tx, User }
import ./state { State }
import ./terms { DatedTerms, Rate, Terms }

pub data Period { since: Date, terms: Terms, rate: Rate }

// The terms that are in force come first. It's empty until the owner has set any.
export query history(_user: User, db: State) -> List<Period> {
  db.terms.all()
    .reversed()
    .values()
    .map(it => Period { since: it.since, terms: it.terms, rate: it.terms.rate() })
}

export mutation set_first_terms(_owner: Staff, edit db: State, edit tx: Tx, first: Terms) {
  if db.current_terms() is not none {
    fail calls.invalid("The terms have been set already. You can change them under Terms.")
  }

  adopt(edit db, edit tx, first)
}

export mutation change_terms(
  _owner: Staff,
  edit db: State,
  edit tx: Tx,
  change: Edit<Terms>,
) -> Terms {
  current = db.current_terms() else fail calls.invalid("There are no terms to change yet.")
  changed = change.over(current)
  if changed != current { adopt(edit db, edit tx, changed) }
  changed
}

fn adopt(edit db: State, edit tx: Tx, adopted: Terms) {
  since = adopted.date_at(tx.now)
    else fail calls.invalid("Choose a time zone such as America/Chicago.", field: "time_zone")

  db.terms.insert(tx.new_id(), DatedTerms { since, terms: adopted })
}
