// What a handover has to meet. rules.stet holds every mutation to each of these.
import ./handover { Handover }
import ./logbook
import ./offer
import ./saved_ledger { whole_ledger }
import ./state { State }

// Whether this person's agreement completed an offer, which the handover carries out and ends.
pub fn was_agreed_by_both(before: State, after: State, done: Handover, user_id: Str) -> Bool {
  open = before.offers.get(done.offer_id) else return false
  open.is_completed_by(user_id) and done.carries_out(open) and not after.offers.has(done.offer_id)
}

pub fn leaves_no_lesson_waiting(after: State, done: Handover) -> Bool {
  not logbook.has_waiting_lesson(after, done.pair)
}

// Whether a handover moved the giver's oldest owed lessons to the taker, with their dates, and did
// nothing else but settle the oldest of them with what the taker had taught ahead.
pub fn keeps_what_is_owed(before: State, after: State, done: Handover) -> Bool {
  (giver, taker) = (done.pair, done.takers_pair())
  (was_owed, takers) = (offer.owed(giver, whole_ledger(before, giver)), whole_ledger(before, taker))
  moved = was_owed.first_items(done.lessons.size)
  unsettled = moved[min(moved.size, takers.taught_ahead())..]
  moved.map(it => it.id) == done.lessons
    and offer.owed(giver, whole_ledger(after, giver)) == was_owed[moved.size..]
    and offer.owed(taker, whole_ledger(after, taker))
      == (offer.owed(taker, takers) + unsettled).sorted_by(it => it.since)
}
