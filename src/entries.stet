// Logging an entry, and what can be done to it afterward.
import calls { Edit, Seen }
import time { Date }
import server/backend { Tx, User }
import server/private_rows
import ../share/lengths
import ./access
import ./day_total
import ./entry { Entry, Facts, Kind, Minutes, Pair, Reason }
import ./ledger { days_between }
import ./logbook
import ./partners
import ./roles
import ./roster
import ./shown { Details, Listed, Record }
import ./state { database, State }
import ./terms { Rate }

export query of_pair(user: User, db: State, apprentice_id: Text, stylist_id: Text) -> List<Listed> {
  shown.list(db, user, access.log_of(db, user, Pair { apprentice_id, stylist_id }))
}

// Someone who has left can't confirm an entry again, which its author should know before editing.
pub data Editable { listed: Listed, has_reviewer_left: Bool }

export query one(user: User, id: Text) -> Editable? {
  db = database.state()
  saved = try access.readable(db, user, id)
  Editable {
    listed: Listed(db, user, id, saved),
    has_reviewer_left: roster.has_left(database.members(), saved.reviewer_id()),
  }
}

// The page says which kind it's logging, so that help isn't saved as a lesson if its author was
// made a stylist while the form was open.
export mutation log(
  user: User,
  edit db: State,
  edit tx: Tx,
  kind: Kind,
  details: Details,
  partner_id: Text,
) -> Record {
  role = roles.with_rank(tx.role)
  if (kind is :help) != (role is :apprentice) {
    fail calls.forbidden("Only an apprentice can log help, and only a stylist can log a lesson.")
  }

  if partner_id == tx.user_id { fail calls.invalid("You can't log an entry with yourself.") }
  if not (tx.members.get(partner_id) is some(partner)
      and partners.is_partner(db, tx.user_id, role, partner)) {
    fail calls.invalid("You can't log this with them. They may have left, or changed role.")
  }

  pair = match kind {
    :help => Pair { apprentice_id: tx.user_id, stylist_id: partner_id }
    :lesson => Pair { apprentice_id: partner_id, stylist_id: tx.user_id }
  }

  check_day(db, details.day, tx.now)
  logged = Entry { pair, kind, facts: checked_facts(details, rate_on(db, details.day)) }
  id = tx.new_id()
  if db.entries.has(id) { panic("the id is in use") }
  save_within_24_hours(edit db, user, id, logged)
  Record(id, logged)
}

export mutation change(
  user: User,
  edit db: State,
  edit tx: Tx,
  id: Text,
  edited: Edit<Details>,
) -> Details {
  saved = access.entry_for(db, user, id, :change)
  details = edited.over(Record(id, saved).details)
  rate = if details.day == saved.facts.day {
    saved.facts.rate
  } else {
    check_day(db, details.day, tx.now)
    rate_on(db, details.day)
  }

  changed = Entry { ..saved, facts: checked_facts(details, rate), status: :waiting }
  if changed.facts != saved.facts { save_within_24_hours(edit db, user, id, changed) }
  Record(id, changed).details
}

export mutation delete(user: User, edit db: State, seen: Seen<Record>) {
  claim if succeeds {
    is_as_seen(old db, seen.value) and logbook.saved(db, seen.value.id) is none
  }

  claim every id: Text {
    id == seen.value.id or logbook.saved(db, id) == logbook.saved(old db, id)
  }

  id = seen.value.id
  seen.check_unchanged(Record(id, access.entry_for(db, user, id, :change)))
  db.entries.remove(id)
}

// This isn't a batch of one, since the page would then take Confirm all for another row of the same
// list, and the person's own confirmation for someone else's change to it.
export mutation confirm(user: User, edit db: State, seen: Seen<Record>) {
  claim if succeeds {
    is_as_seen(old db, seen.value) and logbook.saved(db, seen.value.id)?.status == :confirmed
  }

  claim every id: Text {
    id == seen.value.id or logbook.saved(db, id) == logbook.saved(old db, id)
  }

  claim logbook.no_pair_loses_a_lesson(old db, db) by {
    logbook.confirming_costs_no_lesson(old db, db)
  }

  id = seen.value.id
  saved = access.entry_for(db, user, id, :review)
  seen.check_unchanged(Record(id, saved))
  db.put_entry(id, Entry { ..saved, status: :confirmed })
}

// Confirms all of these, or none if any has changed since it was seen.
export mutation confirm_all(user: User, edit db: State, seen: Seen<List<Record>>) {
  claim if succeeds {
    every record in seen.value {
      is_as_seen(old db, record) and logbook.saved(db, record.id)?.status == :confirmed
    }
  }

  claim every id: Text {
    seen.value.any(it => it.id == id) or logbook.saved(db, id) == logbook.saved(old db, id)
  }

  claim logbook.no_pair_loses_a_lesson(old db, db) by {
    logbook.confirming_costs_no_lesson(old db, db)
  }

  current = seen.value.map(it => Record(it.id, access.entry_for(db, user, it.id, :review)))
  seen.check_unchanged(current)

  spec start = db
  for at, record in current {
    invariant every done in current[..at] { logbook.saved(db, done.id)?.status == :confirmed }
    invariant every id: Text {
      current.any(it => it.id == id) or logbook.saved(db, id) == logbook.saved(start, id)
    }

    invariant every id: Text { is_kept_or_confirmed(start, db, id, user.id) }

    saved = access.entry_for(db, user, record.id, :review)
    db.put_entry(record.id, Entry { ..saved, status: :confirmed })
  }
}

// What the proof of `State.rules` needs to know about each entry, partway through a batch.
spec fn is_kept_or_confirmed(before: State, after: State, id: Text, user_id: Text) -> Bool {
  reader = private_rows.read_as(state.log_keeper)
  now = state.opened(after.entries.row(id), reader)
  was = state.opened(before.entries.row(id), reader) else return now is none
  now == was
    or (was.reviewer_id() == user_id
      and was.author_id() != user_id
      and now == Entry { ..was, status: :confirmed })
}

export mutation question(user: User, edit db: State, seen: Seen<Record>, reason: Reason) {
  claim if succeeds {
    is_as_seen(old db, seen.value)
      and logbook.saved(db, seen.value.id)?.status == :questioned(reason)
  }

  claim every id: Text {
    id == seen.value.id or logbook.saved(db, id) == logbook.saved(old db, id)
  }

  id = seen.value.id
  saved = access.entry_for(db, user, id, :review)
  seen.check_unchanged(Record(id, saved))
  db.put_entry(id, Entry { ..saved, status: :questioned(reason) })
}

// Whether the saved entry says just what this person's screen showed.
spec fn is_as_seen(db: State, record: Record) -> Bool {
  saved = logbook.saved(db, record.id) else return false
  Details { day, hours, minutes, note } = record.details
  saved.kind == record.kind
    and saved.status == record.status
    and saved.facts.day == day
    and saved.facts.minutes == (hours else 0) * 60 + (minutes else 0)
    and saved.facts.note == note
}

// Refuses a length that no entry can have.
fn checked_facts(details: Details, rate: Rate) -> Facts {
  minutes = Minutes.of((details.hours else 0) * 60 + (details.minutes else 0))
    else fail calls.invalid("Say how long it took, from 1 minute to 16 hours.")

  Facts { day: details.day, minutes, note: details.note, rate }
}

// Saves an entry that this user has logged or edited, unless that overfills their day. A change
// that adds nothing passes, since an earlier version may have saved a day with over 24 hours.
fn save_within_24_hours(edit db: State, user: User, id: Text, written: Entry) {
  spec day = written.facts.day
  claim succeeds
    == (day_total.help_on(db, user.id, day)
      <= max(24 * 60, day_total.help_on(old db, user.id, day)))

  claim db.entries.row(id)?.owner == state.log_keeper and logbook.saved(db, id) == written
  claim db.entries.differs_only_at((old db).entries, id)
  claim identical(db, State { ..old db, entries: db.entries })

  so_far = access.own_help_on(db, user, written.facts.day)
  db.put_entry(id, written)
  if access.own_help_on(db, user, written.facts.day) > max(24 * 60, so_far) {
    fail calls.invalid(
      "A day's help can come to 24 hours at most, and you've logged {lengths.in_words(so_far)} for that day."
    )
  }
}

// This is just short of a year, so that today's date with last year's number is refused.
const most_days_back = 364

// Refuses a day that nothing can be logged for, or moved to.
fn check_day(db: State, day: Date, now: Moment) {
  claim succeeds
    == (db.date_at(now) is some(today)
      and day <= today
      and days_between(day, today) <= most_days_back)

  today = db.date_at(now)
    else fail calls.invalid("Nothing can be logged until the owner has set the terms.")

  if day > today {
    fail calls.invalid("That day hasn't come yet.", field: "day")
  }

  if days_between(day, today) > most_days_back {
    fail calls.invalid("That's more than {most_days_back} days ago. Check the year.", field: "day")
  }
}

fn rate_on(db: State, day: Date) -> Rate {
  proved require terms.in_force(db.terms.all().values(), day) is not none
  claim terms.in_force(db.terms.all().values(), day)?.rate() == result

  terms.in_force(db.terms.all().values(), day)?.rate()
    else panic("no day passes `check_day` until there are terms")
}
