// Which stylist has each lesson after a history of handovers, and when it joins their log.
import ./entry { Pair }
import ./handover { Handover, History, handed }
import ./ledger { Earned, Handed }
import ./queue { LessonId }
import ./terms { march }

// Hands over the lessons that Ann earned with Sam at these indexes.
pub fn passing(giver_id: Text, taker_id: Text, indexes: [Size], day: Int) -> Handover {
  Handover {
    offer_id: "offer",
    pair: Pair { apprentice_id: "ann", stylist_id: giver_id },
    taker_id,
    lessons: indexes.map(index => LessonId { stylist_id: "sam", index }),
    day: march(day),
    joins_on: march(day),
  }
}

// Ann's lessons with Sam were earned on these days of March. The pair's entries are "1" and "4".
fn handed_to(stylist_id: Text, history: History, earned: [Int]) -> Handed {
  var with_sam = Map<Text, List<Earned>>()
  with_sam["sam"] = earned.map(day => Earned { day: march(day), cost: 600 })
  handed(history, stylist_id, ["1", "4"], with_sam)
}

// Each batch's day, how many entries it follows, and its lessons' days.
fn outline(found: Handed) -> List<(Int, Int, List<Int>)> {
  found.batches.map(
    it => (Int(it.day.day), Int(it.logged_before), it.lessons.map(lesson => Int(lesson.since.day)))
  )
}

const on_and_back: History = [
  ("2", passing("sam", "tess", [0, 1, 2], 10)),
  ("3", passing("tess", "uma", [0, 1], 10)),
  ("5", passing("uma", "sam", [0], 12)),
]

test "a lesson is with whoever took it last, and is listed as given by those who had it before" {
  [sam, tess, uma, vic] = ["sam", "tess", "uma", "vic"].map(id => handed_to(id, on_and_back, [
    1, 2, 3, 4,
  ])) else panic("there are four")

  expect outline(sam) == [(12, 2, [1])] and sam.given == [march(2), march(3)]
  expect outline(tess) == [(10, 1, [3])] and tess.given == [march(1), march(2)]
  expect outline(uma) == [(10, 1, [2])] and uma.given == [march(1)]
  expect sam.moved == Set.of([0, 1, 2]) and tess.moved.is_empty() and vic == Handed {}
}

test "a handed lesson follows its date, joins no sooner, and is nobody's while it isn't earned" {
  history: History = [("2", passing("sam", "tess", [0, 1, 2, 3], 10))]
  expect outline(handed_to("tess", history, [1, 10, 11])) == [(10, 1, [1, 10]), (11, 1, [11])]
  expect handed_to("sam", history, [1]).given == [march(1)]
}

test "a lesson that's been redated joins after those that were handed over before its new day" {
  history: History = [
    ("2", passing("sam", "tess", [1], 10)),
    ("3", passing("sam", "tess", [0], 11)),
  ]
  expect outline(handed_to("tess", history, [1, 12])) == [(11, 1, [1]), (12, 1, [12])]
}
