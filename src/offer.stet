// An open offer to hand lessons over, and how one may change. `State.rules` holds every mutation to
// each of these rules.
import time { Date }
import ./entry { Pair }
import ./ledger { Ledger }
import ./queue { LessonId }

pub data Offered { id: LessonId, since: Date }

// `pair` is the giver's. The second agreement ends an offer, so only the first is saved here.
pub data Offer {
  pair: Pair,
  taker_id: Text,
  maker_id: Text,
  lessons: List<Offered>,
  agreed_by: Text? = none,
}

pub fn Offer.needs_answer_from(self, id: Str) -> Bool {
  @pair.apprentice_id == id or @taker_id == id
}

// Whether this person's agreement would be the second of the two that it needs.
pub fn Offer.is_completed_by(self, id: Str) -> Bool {
  (id == @taker_id and @agreed_by == @pair.apprentice_id)
    or (id == @pair.apprentice_id and @agreed_by == @taker_id)
}

pub fn Offer.takers_pair(self) -> Pair { Pair { ..@pair, stylist_id: @taker_id } }

// What a pair could offer, oldest first.
pub fn owed(pair: Pair, book: Ledger) -> List<Offered> {
  book.owed().map(lesson => Offered { id: lesson.id(pair.stylist_id), since: lesson.since })
}

// `before` is none for an offer that's being made, and `after` for one that's ending.
pub data OfferChange { before: Offer?, after: Offer? }

pub fn OfferChange.is_made_by_giver_or_owner(self, user_id: Str, is_owner: Bool) -> Bool {
  (none, some(made)) = (@before, @after) else return true
  made.maker_id == user_id
    and (is_owner or made.pair.stylist_id == user_id)
    and not made.pair.has(made.taker_id)
    and made.agreed_by is none
}

pub fn OfferChange.only_adds_own_agreement(self, user_id: Str) -> Bool {
  (some(was), some(now)) = (@before, @after) else return true
  now == was
    or (was.needs_answer_from(user_id) and now == Offer { ..was, agreed_by: Text(user_id) })
}

pub fn OfferChange.is_ended_by_right(self, user_id: Str, is_owner: Bool) -> Bool {
  (some(was), none) = (@before, @after) else return true
  was.needs_answer_from(user_id) or was.maker_id == user_id or is_owner
}
