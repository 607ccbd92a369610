// What a handover has to meet. `State.rules` holds every mutation to each of these.
import ./handover { Handover }
import ./offer
import ./saved_ledger { whole_ledger }
import ./state { State }

// Whether a handover moved the giver's oldest owed lessons to the taker, with their dates, and did
// nothing else but settle the oldest of them with what the taker had taught ahead.
pub fn keeps_what_is_owed(before: State, after: State, done: Handover) -> Bool {
  (giver, taker) = (done.pair, done.takers_pair())
  (was_owed, takers) = (offer.owed(giver, whole_ledger(before, giver)), whole_ledger(before, taker))
  moved = was_owed.first_items(done.lessons.size)
  unsettled = moved[min(moved.size, takers.taught_ahead())..]
  moved.map(it => it.id) == done.lessons
    and offer.owed(giver, whole_ledger(after, giver)) == was_owed[moved.size..]
    and offer.owed(taker, whole_ledger(after, taker))
      == (offer.owed(taker, takers) + unsettled).sorted_by(it => it.since)
}
