// People and entries as the page gets them.
import calls
import time { Date }
import server/backend { User }
import server/members { Members }
import ./access
import ./entry { Entry, Kind, Minutes, Note, Pair, Status }
import ./logbook { PairLog }
import ./roles
import ./state { State }

pub data Person { key id: Text, name: Text }

pub fn Person.new(db: State, id: Str) -> Person { Person { id, name: db.name_of(id) } }

// Someone whose invitation was withdrawn has no account, and counts as having left.
pub fn has_left(accounts: Members, id: Str) -> Bool { accounts.get(id)?.disabled else true }

// Whether they're a stylist or an owner, and still at the salon.
pub fn can_teach(accounts: Members, id: Str) -> Bool {
  accounts.get(id) is some(it) and not it.disabled and roles.with_rank(it.role) is not :apprentice
}

// The name of someone in the pair who can no longer sign in.
pub fn who_left(db: State, accounts: Members, pair: Pair) -> Text? {
  for id in [pair.apprentice_id, pair.stylist_id] {
    if has_left(accounts, id) { return db.name_of(id) }
  }

  none
}

pub type Count = Int where 0 <= it <= 999, "Enter a whole number from 0 to 999."

// What's typed into an entry's form. Either part of the length may be left blank.
pub data Details { day: Date, hours: Count?, minutes: Count?, note: Note }

pub fn Details.length(self) -> Minutes {
  Minutes.of((@hours else 0) * 60 + (@minutes else 0))
    else fail calls.invalid("Say how long it took, from 1 minute to 16 hours.")
}

// An entry as someone saw it. The page sends this back with a decision, which is refused if any of
// it has changed since.
pub data Record { key id: Text, kind: Kind, details: Details, status: Status }

pub fn Record.new(id: Str, saved: Entry) -> Record {
  details = Details {
    day: saved.facts.day,
    hours: blank_if_zero(saved.facts.minutes / 60),
    minutes: blank_if_zero(saved.facts.minutes % 60),
    note: saved.facts.note,
  }

  Record { id, kind: saved.kind, details, status: saved.status }
}

fn blank_if_zero(count: Count) -> Count? {
  if count == 0 { none } else { count }
}

pub data Listed {
  record: Record,
  author: Person,
  reviewer: Person,
  may_change: Bool,
  may_review: Bool,
}

pub fn Listed.new(db: State, user: User, id: Str, saved: Entry) -> Listed {
  Listed {
    record: Record(id, saved),
    author: Person(db, saved.author_id()),
    reviewer: Person(db, saved.reviewer_id()),
    may_change: access.refusal(user, saved, :change) is none,
    may_review: access.refusal(user, saved, :review) is none,
  }
}

// The latest day comes first, and within a day, the entry that was logged last.
pub fn list(db: State, user: User, log: PairLog) -> List<Listed> {
  listed = log.map((id, saved) => Listed(db, user, id, saved))
  listed.sorted_by(it => (it.record.details.day, it.record.id[..])).reversed()
}
