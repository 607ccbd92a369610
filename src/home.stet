// What one person needs to know when they open the app.
import server/backend { Now, User }
import ./access
import ./logbook
import ./offers { OpenOffer }
import ./pairs { Summary }
import ./shown { Listed }
import ./state { database }

// Each list has what has waited longest first.
pub data Overview {
  pairs: List<Summary> = [],
  offers: List<OpenOffer> = [],
  to_confirm: List<Listed> = [],
  to_correct: List<Listed> = [],
  with_others: List<Listed> = [],
}

export query overview(user: User, now: Now) -> Overview {
  db = database.state()
  today = db.today(now) else return Overview {}
  logs = access.own_logs(db, user)

  var unconfirmed = logbook.PairLog()
  for _, log in logs {
    for id, logged in log {
      if logged.status is not :confirmed { unconfirmed[id] = logged }
    }
  }

  var found = Overview {
    pairs: pairs.summaries_of(db, user, today, logs),
    offers: offers.asked_of(db, database.members(), user),
  }

  for listed in reverse shown.list(db, user, unconfirmed) {
    match listed.record.status {
      :waiting if listed.may_review => found.to_confirm.push(listed)
      :questioned(_) if listed.may_change => found.to_correct.push(listed)
      else => found.with_others.push(listed)
    }
  }

  found
}
