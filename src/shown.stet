// People and entries as the page gets them.
import time { Date }
import server/backend { User }
import ./access
import ./entry { Entry, Kind, Note, Status }
import ./logbook { PairLog }
import ./state { State }

pub data Person { key id: Text, name: Text }

pub fn Person.new(db: State, id: Str) -> Person { Person { id, name: db.name_of(id) } }

pub type Count = Int where 0 <= it <= 999, "Enter a whole number from 0 to 999."

// What's typed into an entry's form. Either part of the length may be left blank.
pub data Details { day: Date, hours: Count?, minutes: Count?, note: Note }

// An entry as someone saw it. The page sends this back with a decision, which is refused if any of
// it has changed since.
pub data Record { key id: Text, kind: Kind, details: Details, status: Status }

pub fn Record.new(id: Str, saved: Entry) -> Record {
  details = Details {
    day: saved.facts.day,
    hours: blank_if_zero(saved.facts.minutes / 60),
    minutes: blank_if_zero(saved.facts.minutes % 60),
    note: saved.facts.note,
  }

  Record { id, kind: saved.kind, details, status: saved.status }
}

fn blank_if_zero(count: Count) -> Count? {
  if count == 0 { none } else { count }
}

pub data Listed {
  record: Record,
  author: Person,
  reviewer: Person,
  may_change: Bool,
  may_review: Bool,
}

pub fn Listed.new(db: State, user: User, id: Str, saved: Entry) -> Listed {
  Listed {
    record: Record(id, saved),
    author: Person(db, saved.author_id()),
    reviewer: Person(db, saved.reviewer_id()),
    may_change: access.refusal(user, saved, :change) is none,
    may_review: access.refusal(user, saved, :review) is none,
  }
}

// The latest day comes first, and within a day, the entry that was logged last.
pub fn list(db: State, user: User, log: PairLog) -> List<Listed> {
  listed = log.map((id, saved) => Listed(db, user, id, saved))
  listed.sorted_by(it => (it.record.details.day, it.record.id[..])).reversed()
}
