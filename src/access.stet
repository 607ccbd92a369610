// Who may see and do what. Queries and mutations get their entries from these functions, each of
// which takes the user who is asking.
import calls
import time { Date }
import server/backend { User }
import server/private_rows
import ./day_total
import ./entry { Entry, Note, Pair }
import ./ledger { Handed, Ledger }
import ./logbook { PairLog, by_pair, has_log, is_whole_log, saved, saved_for, with_handovers }
import ./offer { Offer }
import ./roles
import ./saved_ledger { handed }
import ./state { State }

pub type Action = change | review
type Part = author | reviewer | onlooker

pub fn may_read(user: User, pair: Pair) -> Bool {
  claim result
    == (user.id == pair.apprentice_id
      or user.id == pair.stylist_id
      or user.role >= roles.Role.owner.rank)

  pair.has(user.id) or roles.with_rank(user.role) is :owner
}

pub fn check_pair(db: State, user: User, pair: Pair) {
  exists = db.names.has(pair.apprentice_id) and db.names.has(pair.stylist_id)
  if not (exists and may_read(user, pair)) {
    fail calls.not_found("That log doesn't exist, or is between two other people.")
  }
}

// Returns none both for an entry that's someone else's and for one that doesn't exist.
pub fn readable(db: State, user: User, id: Str) -> Entry? {
  claim if result is some(shown) {
    user.id == shown.pair.apprentice_id
      or user.id == shown.pair.stylist_id
      or user.role >= roles.Role.owner.rank
  }

  claim result
    == if saved(db, id) is some(it) and may_read(user, it.pair) { saved(db, id) } else { none }

  found = try state.opened(db.entries.get(id), private_rows.read_as(state.log_keeper))
  if may_read(user, found.pair) { found } else { none }
}

pub fn log_of(db: State, user: User, pair: Pair) -> PairLog {
  claim if may_read(user, pair) {
    result.values() == saved_for(db, pair)
  } else {
    result.is_empty()
  }

  ids = db.entries.all_with_key(it => it.pair, (pair.apprentice_id, pair.stylist_id)).keys()
  spec indexed = db.entries.rows_with(it => it.pair, (pair.apprentice_id, pair.stylist_id))
  prove every id: Text { ids.has(id) == (indexed.get(id) is not none) }
  prove every id: Text {
    if saved(db, id)?.pair == pair { ids.has(id) }
  }

  var logs = by_pair(ids, id => readable(db, user, id))
  log = logs.swap_remove(pair) else Map()
  prove if may_read(user, pair) { is_whole_log(db, pair, log) }
  log
}

// What handovers have done to a pair, for someone who may read its log. Of the logs that those
// lessons came from, it has only their dates.
pub fn handed_for(db: State, user: User, pair: Pair) -> Handed {
  claim if may_read(user, pair) { identical(result, handed(db, pair)) } else { result == Handed {} }

  if may_read(user, pair) { handed(db, pair) } else { Handed {} }
}

// What a pair's log adds up to, with all that they've handed over or taken.
pub fn ledger_of(db: State, user: User, pair: Pair, log: PairLog) -> Ledger {
  proved require log.values() == saved_for(db, pair) and may_read(user, pair)

  Ledger(log.values(), handed: handed_for(db, user, pair))
}

pub fn own_help_on(db: State, user: User, day: Date) -> Int { day_total.help_on(db, user.id, day) }

pub fn wish_of(db: State, user: User, pair: Pair) -> Note {
  if not may_read(user, pair) { return "" }
  db.wishes.get((pair.apprentice_id, pair.stylist_id)) else ""
}

pub fn own_logs(db: State, user: User) -> Map<Pair, PairLog> {
  claim every pair, log in result { log.values() == saved_for(db, pair) }
  claim every pair: Pair {
    result.has(pair) == (pair.has(user.id) and has_log(db, pair))
  }

  ids = db.entries.all_with_key(it => it.person, user.id).keys()
  spec indexed = db.entries.rows_with(it => it.person, user.id)
  prove every id: Text { ids.has(id) == (indexed.get(id) is not none) }
  prove every id: Text {
    if saved(db, id) is some(it) { it.pair.has(user.id) == ids.has(id) }
  }

  logs = by_pair(ids, id => readable(db, user, id))
  prove every pair, log in logs { is_whole_log(db, pair, log) }
  with_handovers(db, logs, pair => pair.has(user.id))
}

// For an owner, this is the whole salon's.
pub fn all_logs(db: State, user: User) -> Map<Pair, PairLog> {
  claim every pair, log in result { log.values() == saved_for(db, pair) }
  claim every pair: Pair {
    result.has(pair) == (may_read(user, pair) and has_log(db, pair))
  }

  logs = by_pair(db.entries.all().keys(), id => readable(db, user, id))
  prove every pair, log in logs { readable(db, user, log.keys()[0])?.pair == pair }
  prove every pair, _ in logs { may_read(user, pair) }
  prove every pair, log in logs { is_whole_log(db, pair, log) }
  with_handovers(db, logs, pair => may_read(user, pair))
}

// Returns the entry if the user may do `action` to it, and otherwise says why they may not.
pub fn entry_for(db: State, user: User, id: Str, action: Action) -> Entry {
  found = readable(db, user, id)
    else fail calls.not_found("That entry isn't in the log. It may have been deleted.")

  if refusal(user, found, action) is some(reason) { fail calls.forbidden(reason) }
  found
}

// The page asks this too, so that it offers only what the server would allow.
pub fn refusal(user: User, found: Entry, action: Action) -> Str? {
  refusals(action, part_in(found, user.id), found.status is :confirmed)
}

fn part_in(found: Entry, id: Str) -> Part {
  if found.author_id() == id { return :author }
  if found.reviewer_id() == id { :reviewer } else { :onlooker }
}

table refusals(action: Action, part: Part, is_confirmed: Bool) -> Str? {
  :change | :author   | _     => none
  :change | _         | _     => "Only the person who logged an entry can change it."
  :review | :reviewer | false => none
  :review | :reviewer | true  => "You've confirmed that already. If it's wrong, ask them to edit it."
  :review | _         | _     => "Only the other person in an entry can confirm or question it."
}

pub type OfferAction = agree | decline | withdraw

pub fn may_offer(user: User, pair: Pair) -> Bool {
  user.id == pair.stylist_id or roles.with_rank(user.role) is :owner
}

fn may_see(user: User, open: Offer) -> Bool {
  may_read(user, open.pair) or user.id == open.taker_id
}

// The open offers that this user may see, by id and oldest first.
pub fn offers(db: State, user: User) -> List<(Text, Offer)> {
  claim every row in result {
    row.1.pair.has(user.id) or row.1.taker_id == user.id or user.role >= roles.Role.owner.rank
  }

  db.offers.all().to_list().filter(row => may_see(user, row.1))
}

fn visible(db: State, user: User, id: Str) -> Offer? {
  claim if result is some(open) {
    open.pair.has(user.id) or open.taker_id == user.id or user.role >= roles.Role.owner.rank
  }

  found = try db.offers.get(id)
  if may_see(user, found) { found } else { none }
}

// Returns the offer if the user may do `action` to it, and otherwise says why they may not.
pub fn offer_for(db: State, user: User, id: Str, action: OfferAction) -> Offer {
  found = visible(db, user, id)
    else fail calls.not_found("That offer isn't open. It may have been answered or withdrawn.")

  if offer_refusal(user, found, action) is some(reason) { fail calls.forbidden(reason) }
  found
}

pub fn offer_refusal(user: User, open: Offer, action: OfferAction) -> Str? {
  may_withdraw = user.id == open.maker_id or roles.with_rank(user.role) is :owner
  match action {
    :withdraw if not may_withdraw => "Only whoever made an offer, or an owner, can withdraw it."
    :agree | :decline if not open.needs_answer_from(user.id) =>
      "Only the apprentice and the stylist who would take over can answer an offer."
    :agree if open.agreed_by == user.id => "You've agreed to that already."
    else => none
  }
}

// If a lesson is waiting to be confirmed, one of those offered may have been taught.
pub type Obstacle = lesson_waiting | not_oldest_owed

// What in the giver's log puts an offer out of date. A taker who can't read that log gets the same
// answer whatever has happened there, and that's all that they may learn from it.
pub fn obstacle_to(db: State, user: User, open: Offer) -> Obstacle? {
  if logbook.has_waiting_lesson(db, open.pair) {
    return if may_read(user, open.pair) { :lesson_waiting } else { :not_oldest_owed }
  }

  if saved_ledger.is_of_oldest_owed(db, open) { none } else { :not_oldest_owed }
}
