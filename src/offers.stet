// Offering a pair's oldest owed lessons to another stylist, and answering an offer.
import calls { Seen }
import time { Date }
import server/backend { Tx, User }
import server/members { Members }
import ./access
import ./entry { Pair }
import ./handover { Handover }
import ./logbook
import ./offer { Offer }
import ./roster
import ./saved_ledger
import ./shown { Person }
import ./state { database, State }

// An offer as someone saw it, which the page sends back with their answer. It has only the lessons'
// dates, since their places in the giver's log would tell the taker about the hours there.
pub data Proposal {
  key id: Text,
  apprentice: Person,
  giver: Person,
  taker: Person,
  dates: List<Date>,
}

fn Proposal.new(db: State, id: Str, saved: Offer) -> Proposal {
  Proposal {
    id,
    apprentice: Person(db, saved.pair.apprentice_id),
    giver: Person(db, saved.pair.stylist_id),
    taker: Person(db, saved.taker_id),
    dates: saved.lessons.map(it => it.since),
  }
}

pub data OpenOffer {
  proposal: Proposal,
  yet_to_agree: List<Person>,
  why_out_of_date: Text?,
  may_agree: Bool,
  may_decline: Bool,
  may_withdraw: Bool,
}

fn OpenOffer.new(db: State, accounts: Members, user: User, id: Str, saved: Offer) -> OpenOffer {
  (proposal, why) = (Proposal(db, id, saved), why_out_of_date(db, accounts, user, saved))
  OpenOffer {
    yet_to_agree: [proposal.apprentice, proposal.taker].filter(it => saved.agreed_by != it.id),
    proposal,
    may_agree: why is none and access.offer_refusal(user, saved, :agree) is none,
    why_out_of_date: why,
    may_decline: access.offer_refusal(user, saved, :decline) is none,
    may_withdraw: access.offer_refusal(user, saved, :withdraw) is none,
  }
}

fn why_out_of_date(db: State, accounts: Members, user: User, saved: Offer) -> Text? {
  if roster.who_left(db, accounts, saved.takers_pair()) is some(name) {
    return "{name} has left the salon."
  }

  if not roster.can_teach(accounts, saved.taker_id) {
    return "{db.name_of(saved.taker_id)} is now an apprentice."
  }

  match try access.obstacle_to(db, user, saved) {
    :lesson_waiting => lesson_waiting_message(db, saved.pair)
    :not_oldest_owed => "These are no longer the oldest lessons owed."
  }
}

fn lesson_waiting_message(db: State, pair: Pair) -> Text {
  (apprentice, giver) = (db.name_of(pair.apprentice_id), db.name_of(pair.stylist_id))
  "{apprentice} has to confirm or question a lesson from {giver} first."
}

// The offers that this person is asked to answer, oldest first. One stays after they've agreed.
pub fn asked_of(db: State, accounts: Members, user: User) -> List<OpenOffer> {
  asked = access.offers(db, user).filter(row => row.1.needs_answer_from(user.id))
  asked.map(((id, saved)) => OpenOffer(db, accounts, user, id, saved))
}

export query of_pair(user: User, apprentice_id: Text, stylist_id: Text) -> OpenOffer? {
  (db, pair) = (database.state(), Pair { apprentice_id, stylist_id })
  open = access.offers(db, user).filter(row => row.1.pair == pair)
  open.first().map(((id, saved)) => OpenOffer(db, database.members(), user, id, saved))
}

// Whom this person could offer a pair's lessons to.
export query takers(user: User, apprentice_id: Text, stylist_id: Text) -> List<Person> {
  (db, accounts) = (database.state(), database.members())
  pair = Pair { apprentice_id, stylist_id }
  if not access.may_offer(user, pair) or roster.has_left(accounts, apprentice_id) { return [] }
  others = accounts.list().items.filter(it => may_take(accounts, pair, it.id))
  others.map(it => Person(db, it.id)).sorted_by(person => person.name[..])
}

fn may_take(accounts: Members, pair: Pair, id: Str) -> Bool {
  not pair.has(id) and roster.can_teach(accounts, id)
}

export mutation make(
  user: User,
  edit db: State,
  edit tx: Tx,
  apprentice_id: Text,
  stylist_id: Text,
  count: Int,
  taker_id: Text,
) -> Proposal {
  pair = Pair { apprentice_id, stylist_id }
  access.check_pair(db, user, pair)
  if not access.may_offer(user, pair) {
    fail calls.forbidden("Only the stylist who owes lessons, or an owner, can offer them.")
  }

  if db.offers.count_by(it => it.pair, (apprentice_id, stylist_id)) > 0 {
    fail calls.invalid("There's an offer open already. It has to be answered or withdrawn first.")
  }

  if roster.has_left(tx.members, apprentice_id) {
    fail calls.invalid("{db.name_of(apprentice_id)} has left the salon.")
  }

  if not may_take(tx.members, pair, taker_id) {
    fail calls.invalid("Choose another stylist. They may have left, or changed role.")
  }

  log = access.log_of(db, user, pair)
  if log.any((_, it) => it.is_waiting_lesson()) {
    fail calls.invalid(lesson_waiting_message(db, pair))
  }

  owed = offer.owed(pair, access.ledger_of(db, user, pair, log))
  if owed.is_empty() { fail calls.invalid("No lesson is owed.") }
  if not (1 <= count <= owed.size) {
    fail calls.invalid("Offer at least 1, and no more than the {owed.size} owed.", field: "count")
  }

  made = Offer { pair, taker_id, maker_id: user.id, lessons: owed[..count] }
  id = tx.new_id()
  db.offers.insert(id, made)
  Proposal(db, id, made)
}

// The second agreement hands the lessons over.
export mutation agree(user: User, edit db: State, edit tx: Tx, seen: Seen<Proposal>) {
  // It's only taken for the offer that this person's screen showed, and not while that's out of
  // date.
  spec open = (old db).offers.row(seen.value.id)
  claim if succeeds {
    open is some(it)
      and is_shown_by(it, seen.value)
      and it.needs_answer_from(user.id)
      and not logbook.has_waiting_lesson(old db, it.pair)
      and saved_ledger.is_of_oldest_owed(old db, it)
  }

  claim db.offers.differs_only_at((old db).offers, seen.value.id)
  claim identical(db, State { ..old db, offers: db.offers, handovers: db.handovers })

  offer_id = seen.value.id
  saved = as_seen(db, user, seen, :agree)
  if why_out_of_date(db, tx.members, user, saved) is some(why) {
    fail calls.invalid("That offer is out of date. {why}")
  }

  if not saved.is_completed_by(user.id) {
    db.offers.put(offer_id, Offer { ..saved, agreed_by: user.id })
    return
  }

  day = db.date_at(tx.now) else panic("no lesson is owed until there are terms")
  done = Handover {
    offer_id,
    pair: saved.pair,
    taker_id: saved.taker_id,
    lessons: saved.lessons.map(it => it.id),
    day,
    joins_on: joining_day(db, user, saved.takers_pair(), day),
  }

  db.offers.remove(offer_id)
  db.handovers.insert(tx.new_id(), done)
}

spec fn is_shown_by(saved: Offer, shown: Proposal) -> Bool {
  saved.pair == Pair { apprentice_id: shown.apprentice.id, stylist_id: shown.giver.id }
    and saved.taker_id == shown.taker.id
    and saved.lessons.map(it => it.since) == shown.dates
}

// If a new time zone has put the date back, the taker's log can have days after today. Lessons that
// joined before those would change what had been settled.
fn joining_day(db: State, user: User, pair: Pair, today: Date) -> Date {
  logged = access.log_of(db, user, pair).map((_, it) => it.facts.day)
  joined = access.handed_for(db, user, pair).batches.map(it => it.day)
  (logged + joined).filter(day => day > today).max() else today
}

export mutation decline(user: User, edit db: State, seen: Seen<Proposal>) {
  _ = as_seen(db, user, seen, :decline)
  db.offers.remove(seen.value.id)
}

export mutation withdraw(user: User, edit db: State, seen: Seen<Proposal>) {
  _ = as_seen(db, user, seen, :withdraw)
  db.offers.remove(seen.value.id)
}

// Returns the offer if the user may do `action` to it, and it's just what their screen showed.
fn as_seen(db: State, user: User, seen: Seen<Proposal>, action: access.OfferAction) -> Offer {
  saved = access.offer_for(db, user, seen.value.id, action)
  seen.check_unchanged(Proposal(db, seen.value.id, saved))
  saved
}
