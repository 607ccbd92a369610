// Lessons that have changed hands, and what that means for each of an apprentice's pairs.
import time { Date }
import ./entry { Pair }
import ./ledger { Batch, Handed }
import ./offer { Offer }
import ./queue { Due, LessonId }

// `pair` is the giver's, and `day` is the day of the second agreement. The lessons join the taker's
// log on `joins_on`, which is that day too, unless a new time zone had put the salon's date back.
pub data Handover {
  offer_id: Text,
  pair: Pair,
  taker_id: Text,
  lessons: List<LessonId>,
  day: Date,
  joins_on: Date,
}

pub fn Handover.takers_pair(self) -> Pair { Pair { ..@pair, stylist_id: @taker_id } }
pub fn Handover.is_of(self, pair: Pair) -> Bool { @pair == pair or @takers_pair() == pair }

pub fn Handover.carries_out(self, agreed: Offer) -> Bool {
  @pair == agreed.pair
    and @taker_id == agreed.taker_id
    and @lessons == agreed.lessons.map(it => it.id)
}

// One apprentice's handovers with their ids, oldest first.
pub type History = List<(Text, Handover)>

// A lesson that a pair has taken over, with the day that it joins their log, and the position in
// the history of the handover that brought it.
data Arrival { lesson: Due, day: Date, by: Size }

// `entry_ids` are those of the pair's log. `date_of` gives none for a lesson that isn't earned now.
pub fn handed(
  history: History,
  stylist_id: Text,
  entry_ids: [Text],
  date_of: fn(LessonId) -> Date?,
) -> Handed {
  moves = last_moves(history)
  arrivals = moves.filter_map((id, by) => {
    handover = history[by].1
    if handover.taker_id != stylist_id { return none }
    since = try date_of(id)
    lesson = Due { since, source: :taken_over(id) }
    Arrival { lesson, day: if since > handover.joins_on { since } else { handover.joins_on }, by }
  })

  in_order = arrivals.sorted_by(it => (it.day, it.by, it.lesson.since))
  batches = in_order.chunks_by(it => (it.day, it.by)).map(batch => Batch {
    lessons: batch.map(it => it.lesson),
    day: batch[0].day,
    logged_before: entry_ids.count(id => id < history[batch[0].by].0),
  })

  gave =
    Set.of(history.filter(it => it.1.pair.stylist_id == stylist_id).flat_map(it => it.1.lessons))
  given = moves.filter_map((id, by) => {
    if gave.has(id) and history[by].1.taker_id != stylist_id { date_of(id) } else { none }
  })

  own = moves.keys().filter(id => id.stylist_id == stylist_id)
  Handed { moved: Set.of(own.map(id => id.index)), batches, given: given.sorted() }
}

// The position of each lesson's last handover. Its lessons are in the order that it had them.
fn last_moves(history: History) -> Map<LessonId, Size> {
  var moves = Map<LessonId, Size>()
  for at, row in reverse history {
    for id in row.1.lessons {
      if not moves.has(id) { moves[id] = at }
    }
  }

  moves
}
