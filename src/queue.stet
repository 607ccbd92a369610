// The order in which a pair's lessons are settled, once some have changed hands.
import time { Date }
import ./ledger { Earned }

// One of the lessons that an apprentice earned with a stylist, counting from 0. It's whichever has
// that place now, so its date follows their help.
pub data LessonId { stylist_id: Text, index: Size }

// A lesson that's handed back to the stylist with whom it was earned is taken over too.
pub type Source = own(index: Size) | taken_over(LessonId)

// A lesson that's with this pair, whether or not it has been taught.
pub data Due { since: Date, source: Source }

// `stylist_id` is the stylist who has it.
pub fn Due.id(self, stylist_id: Str) -> LessonId {
  match @source {
    :own(index) => LessonId { stylist_id, index }
    :taken_over(id) => id
  }
}

// Lessons that were taken over together, oldest first, and how far the pair's own log had got.
pub data Joining { lessons: List<Due>, earned_before: Int, taught_before: Size }

// The first lesson that's taught settles the first of these, and so on. `moved` has the index of
// each of the pair's own lessons that has changed hands, and `joinings` has the earliest first.
pub fn line_up(earned: [Earned], moved: Set<Size>, joinings: [Joining]) -> List<Due> {
  var due = List<Due>()
  for index, lesson in earned {
    if not moved.has(index) { due.push(Due { since: lesson.day, source: :own(index) }) }
  }

  for joining in joinings { due = joined(due, joining) }
  due
}

fn joined(due: [Due], joining: Joining) -> List<Due> {
  at = due.find_where(it => it.source is :own(index) and index >= joining.earned_before)
    else due.size
  all = due[..at] + joining.lessons + due[at..]

  // What was taught by then keeps what it settled, and what was taught ahead settles the first of
  // these. The rest go by date, and between equal dates, by which joined first.
  settled = min(joining.taught_before, at + joining.lessons.size)
  all[..settled] + all[settled..].sorted_by(it => it.since.day_number())
}
