// Works out a pair's ledger from what's saved, whoever is asking. A handed lesson takes its date
// from the log that it was earned in, so this reads other pairs' entries too.
import time { Date }
import ./entry { Entry, Pair }
import ./handover
import ./ledger { Earned, Handed, Ledger }
import ./logbook { entry_ids, saved_for, whole_log }
import ./offer { Offer }
import ./queue { Due, LessonId }
import ./state { State }

pub fn whole_ledger(db: State, pair: Pair) -> Ledger { from_log(db, pair, whole_log(db, pair)) }

// This is for a caller that has read the pair's entries already.
pub fn from_log(db: State, pair: Pair, entries: [Entry]) -> Ledger {
  Ledger(entries, handed: handed(db, pair))
}

// Whether an offer's lessons are still its pair's oldest owed, with the same dates.
pub fn is_of_oldest_owed(db: State, open: Offer) -> Bool {
  offer.owed(open.pair, whole_ledger(db, open.pair)).starts_with(open.lessons)
}

pub fn handed(db: State, pair: Pair) -> Handed {
  // The pair has each lesson that it was the last to take, once and with its date, and no other.
  claim every lesson: Due {
    result.lessons().count_of(lesson) == if is_taken_over(db, pair, lesson) { 1 } else { 0 }
  }

  claim every index: Size {
    result.moved.has(index)
      == (last_taker(db, pair.apprentice_id, LessonId { stylist_id: pair.stylist_id, index })
        is not none)
  }

  claim db.has_handover(pair) or result.batches.is_empty()

  history = db.history_of(pair.apprentice_id)
  if history.is_empty() { return Handed {} }

  lessons = history.filter(row => row.1.is_of(pair)).flat_map(row => row.1.lessons)
  earned = earnings_behind(db, pair.apprentice_id, lessons)
  prove every id: LessonId {
    if handover.last_taker(history, id) == pair.stylist_id { lessons.has(id) }
  }

  handover.handed(history, pair.stylist_id, entry_ids(db, pair), earned)
}

// What an apprentice has earned with each stylist that one of these lessons was earned with.
fn earnings_behind(db: State, apprentice_id: Text, lessons: [LessonId]) -> Map<Text, List<Earned>> {
  claim every id in lessons {
    handover.date_of(result, id) == earned_on(db, apprentice_id, id)
  }

  var earned = Map<Text, List<Earned>>()
  for at, lesson in lessons {
    invariant every id in lessons[..at] { earned.has(id.stylist_id) }
    invariant every stylist_id, its in earned {
      its == earned_by(db, Pair { apprentice_id, stylist_id })
    }

    if earned.has(lesson.stylist_id) { continue }
    origin = Pair { apprentice_id, stylist_id: lesson.stylist_id }
    earned[lesson.stylist_id] = Ledger(whole_log(db, origin)).earned.lessons
  }

  earned
}

spec fn earned_by(db: State, pair: Pair) -> [Earned] { ledger.earned_in(saved_for(db, pair)) }

// A lesson's date is always that of the help that earned it, whoever has it.
spec fn earned_on(db: State, apprentice_id: Text, id: LessonId) -> Date? {
  earned_by(db, Pair { apprentice_id, stylist_id: id.stylist_id }).get(id.index)?.day
}

spec fn last_taker(db: State, apprentice_id: Text, id: LessonId) -> Text? {
  handover.last_taker(db.history_of(apprentice_id), id)
}

spec fn is_taken_over(db: State, pair: Pair, lesson: Due) -> Bool {
  lesson.source is :taken_over(id)
    and last_taker(db, pair.apprentice_id, id) == pair.stylist_id
    and earned_on(db, pair.apprentice_id, id) == lesson.since
}

// Whatever has been handed over, each earned lesson is with exactly one stylist, once and with the
// date that it was earned. No stylist has one that isn't earned.
pub proof fn every_lesson_is_with_one_stylist(db: State, pair: Pair, book: Ledger, id: LessonId) {
  require book == Ledger(saved_for(db, pair), handed: handed(db, pair))

  spec holder = last_taker(db, pair.apprentice_id, id) else id.stylist_id
  spec date = earned_on(db, pair.apprentice_id, id)
  claim book.due.count(it => it.id(pair.stylist_id) == id)
    == if pair.stylist_id == holder and date is not none { 1 } else { 0 }
  claim every it in book.due {
    if it.id(pair.stylist_id) == id { it.since == date }
  }

  prove every it in book.due { book.due.count_of(it) > 0 }
  if pair.stylist_id == holder and date is some(since) {
    spec has_moved = last_taker(db, pair.apprentice_id, id) is not none
    spec lesson = Due { since, source: if has_moved { :taken_over(id) } else { :own(id.index) } }
    prove book.due.count_of(lesson) == 1
    prove every it in book.due { (it.id(pair.stylist_id) == id) == (it == lesson) }
  } else {
    prove every it in book.due { it.id(pair.stylist_id) != id }
  }
}
