// The rules that every change has to pass, by subject. `State.rules` runs them all, and each
// `proved require` shows that no mutation can break one.
import server/private_rows { Reader }
import server/saved_state { Tx }
import ./entry_rules { Change }
import ./handover { Handover }
import ./handover_rules { keeps_what_is_owed, leaves_no_lesson_waiting, was_agreed_by_both }
import ./names
import ./offer_rules { OfferChange }
import ./roles { Role }
import ./state { State }

pub fn for_names(before: State, after: State, edit tx: Tx) {
  // An owner names those whom they invite. The next rule keeps them from renaming anyone.
  only_own_name =
    after.names.all_changes(before.names, (member_id, _, _) => member_id == tx.user_id)
  tx.guard_rule("only an owner names someone new", only_own_name or tx.role >= Role.owner.rank)

  stays_theirs = after.names.all_changes(before.names, (member_id, old_name, _) => {
    old_name is none or member_id == tx.user_id
  })

  kept_names = tx.keeps_rule("once someone has a name, only they change it", stays_theirs)
  proved require kept_names

  names_are_free = after.names.all_changes(before.names, (member_id, _, new_name) => {
    name = new_name else return true
    not names.is_taken(after, tx.members, member_id, name)
  })

  tx.guard_rule("nobody is given a name that someone at the salon has", names_are_free)

  are_plain = after.names.all_new_values(before.names, name => name, name => names.is_plain(name))
  tx.guard_rule("nobody is given a name that hides something", are_plain)
}

pub fn for_terms(before: State, after: State, edit tx: Tx) {
  only_owner_sets_terms = after.terms.all_changes(before.terms, (_, old_terms, _) => {
    old_terms is none and tx.role >= Role.owner.rank
  })

  kept_terms = tx.keeps_rule("only the owner sets terms, and past ones stay", only_owner_sets_terms)
  proved require kept_terms

  begin_today = after.terms.all_changes(before.terms, (_, _, new_terms) => {
    dated = new_terms else return true
    dated.terms.date_at(tx.now) == dated.since
  })

  kept_beginning = tx.keeps_rule("terms begin on the day that they're set", begin_today)
  proved require kept_beginning
}

pub fn for_wishes(before: State, after: State, edit tx: Tx) {
  only_own_wishes = after.wishes.all_changes(before.wishes, (ids, _, _) => ids.0 == tx.user_id)
  kept_wishes = tx.keeps_rule("only the apprentice says what they'd like to learn", only_own_wishes)
  proved require kept_wishes
}

pub fn for_authors(before: State, after: State, reader: Reader, edit tx: Tx) {
  by_author = all_entries(before, after, reader, it => it.is_written_by_author(tx.user_id))
  kept_author = tx.keeps_rule("only its author logs, edits or deletes an entry", by_author)
  proved require kept_author

  role = roles.with_rank(tx.role)
  fits_role = all_entries(before, after, reader, it => it.fits_role(role))
  kept_role = tx.keeps_rule("apprentices log help to others, and stylists lessons", fits_role)
  proved require kept_role
}

pub fn for_days_and_rates(before: State, after: State, reader: Reader, edit tx: Tx) {
  has_come = all_entries(before, after, reader, it => it.is_not_ahead_of(before.date_at(tx.now)))
  kept_day = tx.keeps_rule("nothing is logged for a day that hasn't come", has_come)
  proved require kept_day

  is_recent =
    all_entries(before, after, reader, it => it.is_not_long_before(before.date_at(tx.now)))
  kept_year = tx.keeps_rule("nothing is logged for a day more than 364 days back", is_recent)
  proved require kept_year

  fits_day = all_entries(before, after, reader, it => it.keeps_day_within_24_hours(before, after))
  kept_hours = tx.keeps_rule("no change adds to a day's help and leaves over 24 hours", fits_day)
  proved require kept_hours

  past_terms = before.terms.all().values()
  takes_rate = all_entries(before, after, reader, it => it.takes_rate_of_new_day(past_terms))
  kept_new_rate = tx.keeps_rule("a new or moved entry takes the rate of its day", takes_rate)
  proved require kept_new_rate

  keeps_rate = all_entries(before, after, reader, it => it.keeps_rate_of_same_day())
  kept_old_rate = tx.keeps_rule("an entry that keeps its day keeps its rate", keeps_rate)
  proved require kept_old_rate
}

pub fn for_reviews(before: State, after: State, reader: Reader, edit tx: Tx) {
  by_other = all_entries(before, after, reader, it => it.is_reviewed_by_other(tx.user_id))
  kept_review = tx.keeps_rule("only the other person confirms or questions an entry", by_other)
  proved require kept_review

  is_waiting = all_entries(before, after, reader, it => it.waits_if_written())
  kept_waiting = tx.keeps_rule("a new or edited entry is unconfirmed", is_waiting)
  proved require kept_waiting

  stands = all_entries(before, after, reader, it => it.keeps_confirmation(tx.user_id))
  kept_confirmation = tx.keeps_rule("a confirmation can't be taken back", stands)
  proved require kept_confirmation
}

pub fn for_offers(before: State, after: State, edit tx: Tx) {
  is_owner = tx.role >= Role.owner.rank
  by_giver = all_offers(before, after, it => it.is_made_by_giver_or_owner(tx.user_id, is_owner))
  kept_maker = tx.keeps_rule("only the giver or an owner offers lessons, to another", by_giver)
  proved require kept_maker

  is_own_answer = all_offers(before, after, it => it.only_adds_own_agreement(tx.user_id))
  kept_offer = tx.keeps_rule("an offer only changes by one's own agreement", is_own_answer)
  proved require kept_offer

  by_right = all_offers(before, after, it => it.is_ended_by_right(tx.user_id, is_owner))
  kept_ending = tx.keeps_rule("only those asked, its maker or an owner end an offer", by_right)
  proved require kept_ending
}

pub fn for_handovers(before: State, after: State, edit tx: Tx) {
  is_final = after.handovers.all_old_rows(before.handovers, _ => false)
  kept_handovers = tx.keeps_rule("a handover is final", is_final)
  proved require kept_handovers

  both_agreed =
    all_handovers(before, after, it => was_agreed_by_both(before, after, it, tx.user_id))
  kept_agreement = tx.keeps_rule("lessons change hands only as both have agreed", both_agreed)
  proved require kept_agreement

  none_waiting = all_handovers(before, after, it => leaves_no_lesson_waiting(after, it))
  kept_taught = tx.keeps_rule("a handover waits for the giver's waiting lesson", none_waiting)
  proved require kept_taught

  owed_the_same = all_handovers(before, after, it => keeps_what_is_owed(before, after, it))
  tx.guard_rule("a handover never makes, loses or redates a lesson", owed_the_same)
}

// Whether every entry that was logged, changed or deleted passes a test.
fn all_entries(before: State, after: State, reader: Reader, is_fine: fn(Change) -> Bool) -> Bool {
  after.entries.all_changes(before.entries, (_, old_row, new_row) => {
    is_fine(Change { before: state.opened(old_row, reader), after: state.opened(new_row, reader) })
  })
}

// Whether every offer that was made, changed or ended passes a test.
fn all_offers(before: State, after: State, is_fine: fn(OfferChange) -> Bool) -> Bool {
  after.offers.all_changes(before.offers, (_, was, now) => {
    is_fine(OfferChange { before: was, after: now })
  })
}

// Whether every handover that was saved passes a test.
fn all_handovers(before: State, after: State, is_fine: fn(Handover) -> Bool) -> Bool {
  after.handovers.all_changes(before.handovers, (_, _, added) => {
    done = added else return true
    is_fine(done)
  })
}
