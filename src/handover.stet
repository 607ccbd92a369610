// Lessons that have changed hands, and what that means for each of an apprentice's pairs.
import time { Date }
import ./entry { Pair }
import ./ledger { Batch, Earned, Handed }
import ./offer { Offer }
import ./queue { Due, LessonId }

// `pair` is the giver's, and `day` is the day of the second agreement. The lessons join the taker's
// log on `joins_on`, which is that day too, unless a new time zone had put the salon's date back.
pub data Handover {
  offer_id: Text,
  pair: Pair,
  taker_id: Text,
  lessons: List<LessonId>,
  day: Date,
  joins_on: Date,
}

pub fn Handover.takers_pair(self) -> Pair { Pair { ..@pair, stylist_id: @taker_id } }
pub fn Handover.is_of(self, pair: Pair) -> Bool { @pair == pair or @takers_pair() == pair }

pub fn Handover.carries_out(self, agreed: Offer) -> Bool {
  @pair == agreed.pair
    and @taker_id == agreed.taker_id
    and @lessons == agreed.lessons.map(it => it.id)
}

// One apprentice's handovers with their ids, oldest first.
pub type History = List<(Text, Handover)>

// A lesson that a pair has taken over, with the day that it joins their log, and the position in
// the history of the handover that brought it.
data Arrival { lesson: Due, day: Date, by: Size }

// The stylist who took this lesson last, if it has ever changed hands.
pub spec fn last_taker(history: History, id: LessonId) -> Text? {
  history.last_where(row => row.1.lessons.has(id))?.1.taker_id
}

// `entry_ids` are those of the pair's log. `earned` has what the apprentice has earned with each
// stylist whose lessons this one has given or taken.
pub fn handed(
  history: History,
  stylist_id: Text,
  entry_ids: [Text],
  earned: Map<Text, List<Earned>>,
) -> Handed {
  // The pair has each lesson that it was the last to take, once and with its date, and no other.
  claim every lesson: Due {
    result.lessons().count_of(lesson)
      == if is_held(history, stylist_id, earned, lesson) { 1 } else { 0 }
  }

  claim every index: Size {
    result.moved.has(index) == (last_taker(history, LessonId { stylist_id, index }) is not none)
  }

  claim result.batches.is_empty() or history.any(row => row.1.taker_id == stylist_id)

  moves = last_moves(history)
  gave =
    Set.of(history.filter(it => it.1.pair.stylist_id == stylist_id).flat_map(it => it.1.lessons))

  given = moves.filter_map((id, by) => {
    if gave.has(id) and history[by].1.taker_id != stylist_id { date_of(earned, id) } else { none }
  })

  Handed {
    moved: moved_from(moves, stylist_id),
    batches: in_batches(arrivals(history, moves, stylist_id, earned), history, entry_ids),
    given: given.sorted(),
  }
}

pub spec fn is_held(
  history: History,
  stylist_id: Text,
  earned: Map<Text, List<Earned>>,
  lesson: Due,
) -> Bool {
  lesson.source is :taken_over(id)
    and last_taker(history, id) == stylist_id
    and date_of(earned, id) == lesson.since
}

// This is none for a lesson that isn't earned now.
pub fn date_of(earned: Map<Text, List<Earned>>, id: LessonId) -> Date? {
  (try earned.get(id.stylist_id)).get(id.index)?.day
}

// The position of each lesson's last handover. Its lessons are in the order that it had them.
fn last_moves(history: History) -> Map<LessonId, Size> {
  claim every id: LessonId { is_last_move(history, 0, id, result.get(id)) }

  var moves = Map<LessonId, Size>()
  for newer in 0..history.size {
    invariant every id: LessonId {
      is_last_move(history, history.size - newer, id, moves.get(id))
    }

    at = history.size - 1 - newer
    lessons = history[at].1.lessons
    spec was = moves
    for done, lesson in lessons {
      invariant every id: LessonId {
        moves.get(id)
          == if not was.has(id) and lessons[..done].has(id) { some(at) } else { was.get(id) }
      }

      if not moves.has(lesson) { moves[lesson] = at }
    }
  }

  moves
}

// Whether `by` is the last handover that has this lesson, of those from position `first` on.
spec fn is_last_move(history: History, first: Int, id: LessonId, by: Size?) -> Bool {
  (if by is some(at) { first <= at < history.size and history[at].1.lessons.has(id) })
    and every later in first..history.size {
      if history[later].1.lessons.has(id) { by is some(at) and later <= at }
    }
}

fn moved_from(moves: Map<LessonId, Size>, stylist_id: Text) -> Set<Size> {
  claim every index: Size {
    result.has(index) == moves.has(LessonId { stylist_id, index })
  }

  Set.of(moves.keys().filter(id => id.stylist_id == stylist_id).map(id => id.index))
}

fn arrivals(
  history: History,
  moves: Map<LessonId, Size>,
  stylist_id: Text,
  earned: Map<Text, List<Earned>>,
) -> List<Arrival> {
  proved require every id: LessonId { is_last_move(history, 0, id, moves.get(id)) }

  claim every lesson: Due {
    result.map(it => it.lesson).count_of(lesson)
      == if is_held(history, stylist_id, earned, lesson) { 1 } else { 0 }
  }

  claim result.is_empty() or history.any(row => row.1.taker_id == stylist_id)

  var found = List<Arrival>()
  for id, by in moves {
    invariant every lesson: Due {
      found.map(it => it.lesson).count_of(lesson)
        == if is_held(history, stylist_id, earned, lesson)
            and not _rest.has(lesson.id(stylist_id)) {
              1
            } else {
              0
            }
    }

    handover = history[by].1
    if handover.taker_id != stylist_id { continue }
    since = date_of(earned, id) else continue
    day = if since > handover.joins_on { since } else { handover.joins_on }
    found.push(Arrival { lesson: Due { since, source: :taken_over(id) }, day, by })
  }

  found
}

fn in_batches(arrived: [Arrival], history: History, entry_ids: [Text]) -> List<Batch> {
  claim is_permutation(result.flat_map(it => it.lessons), arrived.map(it => it.lesson))
  claim result.size <= arrived.size

  in_order = arrived.sorted_by(it => (it.day, it.by, it.lesson.since))
  batches = in_order.chunks_by(it => (it.day, it.by)).map(batch => Batch {
    lessons: batch.map(it => it.lesson),
    day: batch[0].day,
    logged_before: entry_ids.count(id => id < history[batch[0].by].0),
  })

  spec runs = in_order.chunks_by(it => (it.day, it.by))
  proof runs_have_every_lesson(in_order)
  proof flat_map_same(batches, it => it.lessons, runs, run => run.map(it => it.lesson))
  proof permutation_map(in_order, arrived, it => it.lesson)
  batches
}

proof fn runs_have_every_lesson(arrived: [Arrival]) {
  spec runs = arrived.chunks_by(it => (it.day, it.by))
  claim runs.flat_map(run => run.map(it => it.lesson)) == arrived.map(it => it.lesson)

  if runs.first() is some(first) { runs_have_every_lesson(arrived[first.size..]) }
}
