// How an open offer may change. rules.stet holds every mutation to each of these.
import ./offer { Offer }

// `before` is none for an offer that's being made, and `after` for one that's ending.
pub data OfferChange { before: Offer?, after: Offer? }

pub fn OfferChange.is_made_by_giver_or_owner(self, user_id: Str, is_owner: Bool) -> Bool {
  (none, some(made)) = (@before, @after) else return true
  made.maker_id == user_id
    and (is_owner or made.pair.stylist_id == user_id)
    and not made.pair.has(made.taker_id)
    and made.agreed_by is none
}

pub fn OfferChange.only_adds_own_agreement(self, user_id: Str) -> Bool {
  (some(was), some(now)) = (@before, @after) else return true
  now == was
    or (was.needs_answer_from(user_id) and now == Offer { ..was, agreed_by: Text(user_id) })
}

pub fn OfferChange.is_ended_by_right(self, user_id: Str, is_owner: Bool) -> Bool {
  (some(was), none) = (@before, @after) else return true
  was.needs_answer_from(user_id) or was.maker_id == user_id or is_owner
}
