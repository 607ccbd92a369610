// These tests break each rule for every change on purpose. The mutations never do, so nothing else
// would notice if a rule were weakened or removed.
import unicode
import server/members
import server/private_rows { Private }
import ./entry { Entry, Kind, Minutes, Pair, Status, ann_and_sam, help, lesson }
import ./handover_who_has_which { passing }
import ./offer { Offer, Offered }
import ./queue { LessonId }
import ./state { UserName, database }
import ./terms { DatedTerms, march, march_of, terms_of }

// Ann is an apprentice, Sam and Tess are stylists, and it's March 10.
fn is_allowed(user_id: Str, before: State, after: State) -> Bool {
  role: Role = match user_id {
    "ann" => :apprentice
    "owner" => :owner
    else => :stylist
  }

  var tx = saved_state.fake_tx(user_id, march(10).start_of_day(), role.rank)
  saved_state.run_rules(before, after, edit tx)
  tx.broken_rule is none
}

// Ten hours earn a lesson, apart from on March 5 and 6, when five did.
fn salon_with(only_entry: Entry?) -> State {
  var salon = State {}
  salon.terms.insert("1", DatedTerms { since: march(1), terms: terms_of(10.0) })
  salon.terms.insert("2", DatedTerms { since: march(5), terms: terms_of(5.0) })
  salon.terms.insert("3", DatedTerms { since: march(7), terms: terms_of(10.0) })
  if only_entry is some(saved) { salon.put_entry("1", saved) }
  salon
}

fn who_may(before: State, make_edit: fn(edit State)) -> List<Text> {
  var after = copy before
  make_edit(edit after)
  everyone: List<Text> = ["ann", "sam", "tess", "owner"]
  everyone.filter(id => is_allowed(id, before, after))
}

fn who_may_change(from: Entry?, to: Entry?) -> List<Text> {
  who_may(salon_with(from), salon => {
    if to is some(changed) { salon.put_entry("1", changed) } else { salon.entries.remove("1") }
  })
}

const waiting = help(march(2), 60, status: :waiting)
const confirmed = help(march(2), 60)
const questioned = help(march(2), 60, status: :questioned("Was it?"))

test "only an owner names someone new" {
  expect who_may(State {}, salon => salon.names.put("ann", "Ann")) == ["ann", "owner"]
}

test "once someone has a name, only they change it" {
  var before = State {}
  before.names.put("ann", "Ann")
  expect who_may(before, salon => salon.names.put("ann", "Wendy")) == ["ann"]
}

test "nobody is given a name that someone at the salon has" {
  var tx = saved_state.fake_tx("ann", march(10).start_of_day())
  var before = State {}
  sam = members.add_account(edit tx, "sam@example.com", members.no_password(), database)
  before.names.put(sam.id, "Sam")

  name: UserName = each("Sam", "Ann")
  var after = copy before
  after.names.put("ann", name)
  saved_state.run_rules(before, after, edit tx)
  expect (tx.broken_rule is none) == (name == "Ann")
}

// Unicode's own lists of what may be drawn as nothing, or has no agreed shape, and then the symbols
// that are blank. Of a long run of unassigned or private characters, this has just the start.
fn unseen_characters() -> List<Char> {
  var codes: List<Int> = [0x2800, 0xfffc, 0x1d159]
  for property in ["Cc", "Cf", "Co", "Cn", "White_Space", "Default_Ignorable_Code_Point"] {
    for run in (unicode.property_ranges(property) else panic("no such property")).chunks(2) {
      for code in run[0]..=min(run[1], run[0] + 500) { codes.push(code) }
    }
  }

  codes.filter_map(code => Char.of(code))
}

test "no character that can't be seen makes a name blank, or a copy of someone else's" {
  set_time_limit(2m)
  var tx = saved_state.fake_tx("ann", march(10).start_of_day())
  var before = State {}
  sam = members.add_account(edit tx, "sam@example.com", members.no_password(), database)
  before.names.put(sam.id, "Sam Li")

  var let_through = Set<Int>()
  for c in unseen_characters() {
    var names: List<Text> = ["{c}", "Sam Li{c}", "{c}Sam Li", "Sam {c}Li"]

    // Only these are wide enough to break a word.
    if c is not ' ' | '\u{a0}' | '\u{3000}' { names.push("S{c}am Li") }

    // A blank that has a width can stand for the space.
    if c.is_space() or unicode.is_letter(c) { names.push("Sam{c}Li") }
    if c is '\u{202a}'..='\u{202e}' | '\u{2066}'..='\u{2069}' { names.push("{c}iL maS") }
    for name in names.filter_map(it => UserName.of(it)) {
      var after = copy before, attempt = copy tx
      after.names.put("ann", name)
      saved_state.run_rules(before, after, edit attempt)
      if attempt.broken_rule is none { let_through.add(Int(c)) }
    }
  }

  expect let_through == Set()
}

test "only the owner sets terms, and past ones stay" {
  dearer = DatedTerms { since: march(10), terms: terms_of(20.0) }
  expect who_may(salon_with(none), salon => salon.terms.put("4", dearer)) == ["owner"]
  expect who_may(salon_with(none), salon => salon.terms.put("1", dearer)).is_empty()
  expect who_may(salon_with(none), salon => salon.terms.remove("2")).is_empty()
}

test "terms begin on the day that they're set" {
  dearer = DatedTerms { since: march(each(9, 11)), terms: terms_of(20.0) }
  expect who_may(salon_with(none), salon => salon.terms.put("4", dearer)).is_empty()
}

test "only the apprentice says what they'd like to learn" {
  expect who_may(State {}, salon => salon.wishes.put(("ann", "sam"), "Curls")) == ["ann"]
}

test "every entry belongs to the log" {
  hidden = Private("ann", waiting)
  expect who_may(salon_with(none), salon => salon.entries.put("1", hidden)).is_empty()
}

test "only its author logs, edits or deletes an entry" {
  expect who_may_change(none, waiting) == ["ann"]
  expect who_may_change(none, lesson(march(2), status: :waiting)) == ["sam"]
  expect who_may_change(waiting, help(march(2), 5, status: :waiting)) == ["ann"]
  expect who_may_change(waiting, help(march(5), 60, rate: 300, status: :waiting)) == ["ann"]
  expect who_may_change(waiting, none) == ["ann"]
}

test "an entry fits its author's role, and stays between the same two people" {
  from_tess = Pair { apprentice_id: "tess", stylist_id: "sam" }
  alone = Pair { apprentice_id: "ann", stylist_id: "ann" }
  to_tess = Pair { apprentice_id: "ann", stylist_id: "tess" }
  expect who_may_change(none, Entry { ..waiting, pair: from_tess }).is_empty()
  expect who_may_change(none, Entry { ..waiting, pair: alone }).is_empty()
  expect who_may_change(waiting, Entry { ..waiting, pair: to_tess }).is_empty()
}

test "nothing is logged for a day that hasn't come" {
  expect who_may_change(none, help(march(10), 60, status: :waiting)) == ["ann"]
  expect who_may_change(none, help(march(11), 60, status: :waiting)).is_empty()
  expect who_may_change(waiting, help(march(11), 60, status: :waiting)).is_empty()
}

test "nothing is logged for a day more than 364 days back" {
  from: Entry? = each(none, some(waiting), some(help(march_of(2020, 1), 60)))
  expect who_may_change(from, help(march_of(2026, 11), 60, status: :waiting)) == ["ann"]
  expect who_may_change(from, help(march_of(2026, 10), 60, status: :waiting)).is_empty()
  expect who_may_change(none, lesson(march_of(2026, 10), status: :waiting)).is_empty()
}

test "an entry that keeps its day can be any age" {
  day = march_of(27, 1)
  ancient = help(day, 60, status: :waiting)
  expect who_may_change(ancient, help(day, 90, status: :waiting)) == ["ann"]
  expect who_may_change(ancient, help(day, 60)) == ["sam"]
  expect who_may_change(ancient, none) == ["ann"]
}

// Ann has logged 1 hour to Sam for March 3, and these to Tess for March 2.
fn salon_with_long_day(lengths: [Minutes], status: Status = :waiting) -> State {
  var salon = salon_with(help(march(3), 60, status: :waiting))
  to_tess = Pair { ..ann_and_sam, stylist_id: "tess" }
  for at, minutes in lengths {
    salon.put_entry("2{at}", Entry { ..help(march(2), minutes, status: status), pair: to_tess })
  }

  salon
}

test "no change adds to an apprentice's help for a day and leaves it above 24 hours" {
  before =
    salon_with_long_day([960, 420], status: each(:waiting, :questioned("Was it?"), :confirmed))
  id = each("1", "new")
  for (minutes, allowed) in [(60, 1), (61, 0)] {
    written = help(march(2), minutes, status: :waiting)
    expect who_may(before, salon => salon.put_entry(id, written)).size == allowed
  }

  // Two entries that would each fit don't fit together.
  expect who_may(before, salon => {
    for key in ["1", "new"] { salon.put_entry(key, waiting) }
  }).is_empty()
}

test "a day that has too much help takes a lesson, a confirmation or a cut, but no more help" {
  var before = salon_with_long_day([960, 960])
  before.put_entry("1", waiting)
  for (id, written, allowed) in [
    ("new", lesson(march(2), status: :waiting), 1),
    ("1", confirmed, 1),
    ("1", help(march(2), 59, status: :waiting), 1),
    ("1", help(march(2), 61, status: :waiting), 0),
  ] {
    expect who_may(before, salon => salon.put_entry(id, written)).size == allowed
  }
}

test "a new or moved entry takes the rate of its day" {
  from: Entry? = each(none, some(waiting))
  expect who_may_change(from, help(march(4), 60, rate: 600, status: :waiting)) == ["ann"]
  expect who_may_change(from, help(march(4), 60, rate: 300, status: :waiting)).is_empty()
  expect who_may_change(from, help(march(5), 60, rate: 300, status: :waiting)) == ["ann"]
  expect who_may_change(from, help(march(5), 60, rate: 600, status: :waiting)).is_empty()
}

test "an entry that keeps its day keeps its rate" {
  expect who_may_change(waiting, help(march(2), 60, rate: 900, status: :waiting)).is_empty()

  // This was logged on the day of the cut, before the owner made it.
  early = help(march(5), 60, rate: 600)
  expect who_may_change(early, help(march(5), 90, rate: 600, status: :waiting)) == ["ann"]
  expect who_may_change(early, help(march(5), 90, rate: 300, status: :waiting)).is_empty()
}

test "only the other person confirms or questions an entry" {
  expect who_may_change(waiting, confirmed) == ["sam"]
  expect who_may_change(waiting, questioned) == ["sam"]
  expect who_may_change(lesson(march(2), status: :waiting), lesson(march(2))) == ["ann"]
}

test "a new or edited entry is unconfirmed" {
  expect who_may_change(none, confirmed).is_empty()
  expect who_may_change(confirmed, help(march(2), 600)).is_empty()
  expect who_may_change(lesson(march(2)), lesson(march(2), note: "Curls")).is_empty()
}

test "a confirmation can't be taken back" {
  expect who_may_change(confirmed, waiting).is_empty()
  expect who_may_change(confirmed, questioned).is_empty()
}

const first_lesson = LessonId { stylist_id: "sam", index: 0 }

const offered = Offer {
  pair: ann_and_sam,
  taker_id: "tess",
  maker_id: "sam",
  lessons: [Offered { id: first_lesson, since: march(2) }],
}

// Sam owes Ann one lesson.
fn salon_offering(open: Offer?) -> State {
  var salon = salon_with(help(march(2), 600))
  if open is some(saved) { salon.offers.put("2", saved) }
  salon
}

fn who_may_change_offer(from: Offer?, to: Offer?) -> List<Text> {
  who_may(salon_offering(from), salon => {
    if to is some(changed) { salon.offers.put("2", changed) } else { salon.offers.remove("2") }
  })
}

test "only the giver or an owner offers lessons, to another, and with nobody's agreement" {
  expect who_may_change_offer(none, offered) == ["sam"]
  expect who_may_change_offer(none, Offer { ..offered, maker_id: "owner" }) == ["owner"]
  for id in ["ann", "tess"] {
    expect who_may_change_offer(none, Offer { ..offered, maker_id: id }).is_empty()
    expect who_may_change_offer(none, Offer { ..offered, agreed_by: Text(id) }).is_empty()
  }

  for id in ["ann", "sam"] {
    expect who_may_change_offer(none, Offer { ..offered, taker_id: id }).is_empty()
  }
}

test "an offer only changes by one's own agreement" {
  expect who_may_change_offer(offered, Offer { ..offered, agreed_by: "ann" }) == ["ann"]
  expect who_may_change_offer(offered, Offer { ..offered, agreed_by: "tess" }) == ["tess"]
  expect who_may_change_offer(offered, Offer { ..offered, agreed_by: "sam" }).is_empty()
  expect who_may_change_offer(offered, Offer { ..offered, taker_id: "owner" }).is_empty()
  expect who_may_change_offer(offered, Offer { ..offered, agreed_by: "ann", lessons: [] })
    .is_empty()
}

test "only those asked, its maker or an owner end an offer" {
  expect who_may_change_offer(offered, none) == ["ann", "sam", "tess", "owner"]
  expect who_may_change_offer(Offer { ..offered, maker_id: "owner", taker_id: "uma" }, none)
    == ["ann", "owner"]
}

const handed = Handover { ..passing("sam", "tess", [0], 10), offer_id: "2" }

fn who_may_hand_over(open: Offer?, done: Handover) -> List<Text> {
  who_may(salon_offering(open), salon => {
    salon.offers.remove("2")
    salon.handovers.put("3", done)
  })
}

test "lessons change hands only as both have agreed" {
  by_ann = Offer { ..offered, agreed_by: "ann" }
  expect who_may_hand_over(by_ann, handed) == ["tess"]
  expect who_may_hand_over(Offer { ..offered, agreed_by: "tess" }, handed) == ["ann"]
  expect who_may_hand_over(offered, handed).is_empty()
  expect who_may_hand_over(none, handed).is_empty()
  expect who_may_hand_over(by_ann, Handover { ..handed, taker_id: "owner" }).is_empty()
  expect who_may_hand_over(Offer { ..by_ann, lessons: [] }, handed).is_empty()

  // The offer is used up.
  expect who_may(salon_offering(by_ann), salon => salon.handovers.put("3", handed)).is_empty()
}

test "no lesson changes hands while one that its giver logged for that apprentice is waiting" {
  status: Status = each(:waiting, :questioned("Was it?"))
  pair = Pair { apprentice_id: each("ann", "bea"), stylist_id: each("sam", "tess") }
  kind: Kind = each(:help, :lesson)
  var before = salon_offering(Offer { ..offered, agreed_by: "ann" })
  before.put_entry("11", Entry { ..waiting, pair, kind, status })
  allowed = who_may(before, salon => {
    salon.offers.remove("2")
    salon.handovers.put("3", handed)
  })

  expect allowed.is_empty() == (pair == ann_and_sam and kind is :lesson and status is :waiting)
}

test "a handover never makes, loses or redates a lesson" {
  by_ann = Offer { ..offered, agreed_by: "ann" }
  unearned = LessonId { stylist_id: "sam", index: 1 }
  of_unearned = Offer { ..by_ann, lessons: [Offered { id: unearned, since: march(2) }] }
  expect who_may_hand_over(of_unearned, Handover { ..handed, lessons: [unearned] }).is_empty()

  // Tess's lesson on the 9th has settled the 8th, so joining before it would leave that owed.
  var before = salon_offering(by_ann)
  for id, logged in [help(march(8), 600), lesson(march(9))] {
    before.put_entry("1{id}", Entry { ..logged, pair: by_ann.takers_pair() })
  }

  day = each(8, 10)
  allowed = who_may(before, salon => {
    salon.offers.remove("2")
    salon.handovers.put("3", Handover { ..handed, joins_on: march(day) })
  })

  expect allowed.is_empty() == (day == 8)
}

test "a handover is final" {
  var before = salon_offering(none)
  before.handovers.put("3", handed)
  expect who_may(before, salon => salon.handovers.remove("3")).is_empty()
}
