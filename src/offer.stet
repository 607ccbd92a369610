// An open offer to hand lessons over.
import time { Date }
import ./entry { Pair }
import ./ledger { Ledger }
import ./queue { LessonId }

pub data Offered { id: LessonId, since: Date }

// `pair` is the giver's. The second agreement ends an offer, so only the first is saved here.
pub data Offer {
  pair: Pair,
  taker_id: Text,
  maker_id: Text,
  lessons: List<Offered>,
  agreed_by: Text? = none,
}

pub fn Offer.needs_answer_from(self, id: Str) -> Bool {
  @pair.apprentice_id == id or @taker_id == id
}

// Whether this person's agreement would be the second of the two that it needs.
pub fn Offer.is_completed_by(self, id: Str) -> Bool {
  (id == @taker_id and @agreed_by == @pair.apprentice_id)
    or (id == @pair.apprentice_id and @agreed_by == @taker_id)
}

pub fn Offer.takers_pair(self) -> Pair { Pair { ..@pair, stylist_id: @taker_id } }

// What a pair could offer, oldest first.
pub fn owed(pair: Pair, book: Ledger) -> List<Offered> {
  book.owed().map(lesson => Offered { id: lesson.id(pair.stylist_id), since: lesson.since })
}
