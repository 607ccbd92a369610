// The order in which a pair's lessons are settled, once some have changed hands.
import time { Date }
import ./ledger { Earned }

// One of the lessons that an apprentice earned with a stylist, counting from 0. It's whichever has
// that place now, so its date follows their help.
pub data LessonId { stylist_id: Text, index: Size }

// A lesson that's handed back to the stylist with whom it was earned is taken over too.
pub type Source = own(index: Size) | taken_over(LessonId)

// A lesson that's with this pair, whether or not it has been taught.
pub data Due { since: Date, source: Source }

// `stylist_id` is the stylist who has it.
pub fn Due.id(self, stylist_id: Str) -> LessonId {
  match @source {
    :own(index) => LessonId { stylist_id, index }
    :taken_over(id) => id
  }
}

// Lessons that were taken over together, oldest first, and how far the pair's own log had got.
pub data Joining { lessons: List<Due>, earned_before: Int, taught_before: Size }

// The first lesson that's taught settles the first of these, and so on. `moved` has the index of
// each of the pair's own lessons that has changed hands, and `joinings` has the earliest first.
pub fn line_up(earned: [Earned], moved: Set<Size>, joinings: [Joining]) -> List<Due> {
  claim is_permutation(result, kept(earned, moved) + joinings.flat_map(it => it.lessons))
  claim if joinings.is_empty() { result == kept(earned, moved) }
  claim if ledger.is_oldest_first(earned) {
    is_by_date_from(result, joinings.last()?.taught_before else 0)
  }

  var due = kept(earned, moved)
  for at, joining in joinings {
    invariant is_permutation(due, kept(earned, moved) + joinings[..at].flat_map(it => it.lessons))
    invariant if at == 0 {
      due == kept(earned, moved)
    } else {
      is_by_date_from(due, joinings[at - 1].taught_before)
    }

    due = joined(due, joining)
  }

  due
}

// The pair's own lessons that have never changed hands.
pub fn kept(earned: [Earned], moved: Set<Size>) -> List<Due> {
  claim every it: Due {
    result.count_of(it) == if is_kept(earned, moved, it) { 1 } else { 0 }
  }

  claim if ledger.is_oldest_first(earned) { is_by_date_from(result, 0) }
  claim if moved.is_empty() { result.map(it => it.since) == earned.map(it => it.day) }

  var due = List<Due>()
  for index, lesson in earned {
    invariant every it: Due {
      due.count_of(it) == if is_kept(earned[..index], moved, it) { 1 } else { 0 }
    }

    invariant if ledger.is_oldest_first(earned) { is_by_date_from(due, 0) }
    invariant if ledger.is_oldest_first(earned) and index < earned.size {
      every it in due { it.since.day_number() <= earned[index].day.day_number() }
    }

    invariant if moved.is_empty() { due.map(it => it.since) == earned[..index].map(it => it.day) }

    if not moved.has(index) { due.push(Due { since: lesson.day, source: :own(index) }) }
  }

  due
}

fn joined(due: [Due], joining: Joining) -> List<Due> {
  claim is_permutation(result, due + joining.lessons)
  claim is_by_date_from(result, joining.taught_before)

  at = due.find_where(it => it.source is :own(index) and index >= joining.earned_before)
    else due.size
  all = due[..at] + joining.lessons + due[at..]

  // What was taught by then keeps what it settled, and what was taught ahead settles the first of
  // these. The rest go by date, and between equal dates, by which joined first.
  settled = min(joining.taught_before, at + joining.lessons.size)
  all[..settled] + all[settled..].sorted_by(it => it.since.day_number())
}

pub spec fn is_kept(earned: [Earned], moved: Set<Size>, lesson: Due) -> Bool {
  lesson.source is :own(index) and not moved.has(index) and earned.get(index)?.day == lesson.since
}

pub spec fn is_by_date_from(due: [Due], first: Int) -> Bool {
  every j in 0..due.size {
    every i in 0..j {
      i < first or due[i].since.day_number() <= due[j].since.day_number()
    }
  }
}
