// Four pairs use the real server, and after each step its replies are compared with a paper log.
import calls { Seen }
import server/scenarios { kill, start, wait }
import ./cast {
  Actor, agreeing, changing, confirming, deleting, hired, lasting, logged, offering, open_salon,
  questioning, records, set_terms, withdrawing,
}
import ./entry { Kind }
import ./main { play }
import ./offers { Proposal }
import ./pairs { Summary }
import ./paper_log { Count, Line, PaperLog, Slip, Who, date_of }
import ./shown { Record }
import ./terms { Hours, terms_of }
import ./entries
import ./home
import ./standing
import ./waiting

with scenarios

// There are few of each, so that steps often meet on one pair, one day or an exact lesson's worth.
table Couple | apprentice: Who | stylist: Who {
  ann_sam    | :ann            | :sam
  ann_owner  | :ann            | :owner
  bea_sam    | :bea            | :sam
  bea_owner  | :bea            | :owner
}

table When      | days_ago: Int {
  today         | 0
  yesterday     | 1
  last_week     | 7
  two_weeks_ago | 14
}

table Length | minutes: Int {
  brief      | 1
  short      | 150
  half       | 300
  nearly     | 599
  longest    | 960
}

table Price | minutes: Int {
  cheap     | 150
  half      | 300
  usual     | 600
  dear      | 900
}

table Patience | days: Int {
  no_days      | 0
  one_day      | 1
  one_week     | 7
  two_weeks    | 14
}

// Which entry, counting back from the newest and wrapping around.
type Pick = Int where 0 <= it <= 7

// How many of a pair's lessons are offered to the other stylist.
type Share = Int where 1 <= it <= 3

type Step =
  | log(Couple, Kind, When, Length)
  | agree(Couple, Kind, When, Length)
  | confirm(Pick)
  | confirm_all(Who)
  | question(Pick)
  | change(Pick, When?, Length?, is_confirmed: Bool)
  | delete(Pick)
  | set_terms(Price, Patience)
  | offer(Couple, Share)
  | take_over(Couple)
  | hand_over(Couple, Share)
  | next_day
  | restart

// A sign-in lasts for 30 days, and a step can take one.
type Steps = List<Step> where it.size <= 24

// The apprentice has agreed to each of the open offers.
type Run { actors: List<Actor>, paper: PaperLog, open: Map<Couple, (Proposal, List<Slip>)> = Map() }

fn Run.new() -> Run {
  (owner, ann, sam) = open_salon()
  Run {
    actors: [ann, hired("Bea", :apprentice), sam, owner],
    paper: PaperLog { rates: [600], days_to_teach: 14 },
  }
}

fn Run.actor(self, who: Who) -> Actor { @actors[Int(who)] }

fn Run.ids(self, couple: Couple) -> (Text, Text) {
  (@actor(couple.apprentice).id, @actor(couple.stylist).id)
}

fn Run.picked(self, pick: Pick) -> Int? {
  if @paper.lines.is_empty() { none } else { @paper.lines.size - 1 - pick % @paper.lines.size }
}

fn Run.seen(self, line: Line) -> Record {
  @actor(line.author()).client.send(Server.entries.one(line.id))?.listed.record
    else panic("it's gone")
}

fn Run.perform(edit self, step: Step) {
  match step {
    :log(couple, kind, when, length) => { _ = @log(couple, kind, when, length) }
    :agree(couple, kind, when, length) => if @log(couple, kind, when, length) {
      @confirm(@paper.lines.size - 1)
    }
    :confirm(pick) => if @picked(pick) is some(at) { @confirm(at) }
    :confirm_all(who) => @confirm_all(who)
    :question(pick) => if @picked(pick) is some(at) { @question(at) }
    :change(pick, when, length, is_confirmed) => if @picked(pick) is some(at) {
      @change(at, when, length)
      if is_confirmed { @confirm(at) }
    }
    :delete(pick) => if @picked(pick) is some(at) {
      line = @paper.lines.remove(at)
      @actor(line.author()).client.send(deleting(@seen(line)))
    }
    :set_terms(price, patience) => @set_terms(price, patience)
    :offer(couple, share) => @offer(couple, share)
    :take_over(couple) => @take_over(couple)
    :hand_over(couple, share) => {
      @offer(couple, share)
      @take_over(couple)
    }
    :next_day => {
      wait(24h)
      @paper.rates.push(@paper.rate_on(@paper.today()))
    }
    :restart => {
      kill()
      start([])
    }
  }
}

// Returns false if it's refused.
fn Run.log(edit self, couple: Couple, kind: Kind, when: When, length: Length) -> Bool {
  day = @paper.today() - when.days_ago
  var line = Line {
    id: "",
    written: @paper.next(),
    apprentice: couple.apprentice,
    stylist: couple.stylist,
    kind,
    day,
    minutes: length.minutes,
    note: "No. {@paper.lines.size}",
    rate: @paper.rate_on(day),
  }

  details = lasting(line.minutes, date_of(day), line.note)
  (author, reviewer) = (copy @actor(line.author()), copy @actor(line.reviewer()))
  if kind is :help and @paper.help_beside(line) + line.minutes > 1440 {
    expect logged(author, reviewer, details) fails e and e.kind is :invalid
    return false
  }

  line.id = logged(author, reviewer, details).id
  @paper.lines.push(line)
  true
}

fn Run.confirm(edit self, at: Int) {
  line = copy @paper.lines[at]
  (reviewer, call) = (@actor(line.reviewer()), confirming(@seen(line)))
  if line.status is :confirmed {
    expect reviewer.client.send(call) fails e and e.kind is :forbidden
  } else {
    reviewer.client.send(call)
    @paper.lines[at].status = :confirmed
  }
}

fn Run.confirm_all(edit self, who: Who) {
  client = @actor(who).client
  seen = client.send(Server.home.overview()).to_confirm.map(it => it.record)
  client.send(Server.entries.confirm_all(Seen.of(seen)))
  for edit line in @paper.lines {
    if line.reviewer() == who and line.status is :waiting { line.status = :confirmed }
  }
}

fn Run.question(edit self, at: Int) {
  line = copy @paper.lines[at]
  (reviewer, call) = (@actor(line.reviewer()), questioning(@seen(line)))
  if line.status is :confirmed {
    expect reviewer.client.send(call) fails e and e.kind is :forbidden
  } else {
    reviewer.client.send(call)
    @paper.lines[at].status = :questioned("Was it?")
  }
}

fn Run.change(edit self, at: Int, when: When?, length: Length?) {
  was = copy @paper.lines[at]
  var line = copy was
  if when is some(moved) { line.day = @paper.today() - moved.days_ago }
  if length is some(corrected) { line.minutes = corrected.minutes }
  if line.day != was.day { line.rate = @paper.rate_on(line.day) }
  if line != was { line.status = :waiting }

  details = lasting(line.minutes, date_of(line.day), line.note)
  (client, call) = (copy @actor(line.author()).client, changing(@seen(was), details))
  @paper.lines[at] = line
  if line.kind is :help and @paper.help_beside(line) > 1440 {
    expect client.send(call) fails e and e.kind is :invalid
    @paper.lines[at] = was
  } else {
    _ = client.send(call)
  }
}

fn Run.set_terms(edit self, price: Price, patience: Patience) {
  set_terms(@actor(:owner), terms_of(Hours.units(price.minutes / 6), days: patience.days))
  @paper.rates[@paper.today()] = price.minutes
  @paper.days_to_teach = patience.days
}

fn Couple.taker(self) -> Who {
  if @stylist is :sam { :owner } else { :sam }
}

fn Run.offer(edit self, couple: Couple, share: Share) {
  (apprentice, giver) = (copy @actor(couple.apprentice), copy @actor(couple.stylist))
  if @open.swap_remove(couple) is some((earlier, _)) { giver.client.send(withdrawing(earlier)) }
  owed = @paper.settle(couple.apprentice, couple.stylist).1
  call = offering(apprentice, giver, share, @actor(couple.taker()))
  if share > owed.size or @paper.has_lesson_to_confirm(couple.apprentice, couple.stylist) {
    expect giver.client.send(call) fails e and e.kind is :invalid
    return
  }

  made = giver.client.send(call)
  expect made.dates == owed[..share].map(it => date_of(it.day))
  apprentice.client.send(agreeing(made))
  @open[couple] = (made, owed[..share].list())
}

fn Run.take_over(edit self, couple: Couple) {
  (made, slips) = copy (@open.get(couple) else return)
  client = copy @actor(couple.taker()).client
  oldest = @paper.settle(couple.apprentice, couple.stylist).1.first_items(slips.size).list()
  if oldest.map(it => (it.earned_with, it.number, it.day))
        == slips.map(it => (it.earned_with, it.number, it.day))
      and not @paper.has_lesson_to_confirm(couple.apprentice, couple.stylist) {
    client.send(agreeing(made))
    @open.swap_remove(couple)
    @paper.pass(couple.apprentice, couple.stylist, couple.taker(), slips)
  } else {
    expect client.send(agreeing(made)) fails e and e.kind is :invalid
  }
}

fn Run.compare(self) {
  var counts = Map<(Text, Text), Count>()
  for couple in Couple.all {
    (apprentice, stylist) = (@actor(couple.apprentice), @actor(couple.stylist))
    lines = @paper.lines_of(couple.apprentice, couple.stylist)
    expect records(stylist, apprentice, stylist).map(it => (it.id, it.status))
      == lines.sorted_by(it => it.day).reversed().map(it => (it.id, it.status))

    (count, lessons) = @paper.count(couple.apprentice, couple.stylist)
    story = apprentice.client.send(Server.pairs.one(apprentice.id, stylist.id))
    expect count_in(story.summary) == count and story.lessons == lessons
    expect story.summary.rate == @paper.rate_on(@paper.today())
    if not lines.is_empty() or @paper.has_passed(couple.apprentice, couple.stylist) {
      counts[@ids(couple)] = count
    }
  }

  expect_list(@actor(:owner).client.send(Server.waiting.longest_first()), counts)
  for actor in @actors {
    own = counts.filter((ids, _) => ids.0 == actor.id or ids.1 == actor.id)
    expect_list(actor.client.send(Server.home.overview()).pairs, own)
    expect_board(actor.client.send(Server.waiting.overdue()), counts)
  }

  for who in Who.all { @expect_held_up(who) }
}

fn Run.expect_held_up(self, reader: Who) {
  // This is the order of their names.
  couples: List<Couple> = [:ann_owner, :ann_sam, :bea_owner, :bea_sam]
  own = couples.filter(it => reader is :owner or reader == it.apprentice or reader == it.stylist)
  expected = own.filter_map(it => some((@ids(it), try @paper.held_up(it.apprentice, it.stylist))))
  rows = @actor(reader).client.send(Server.waiting.held_up_help())
  expect rows.map(it => ((it.apprentice.id, it.stylist.id), it.backlog))
    == expected.sorted_by(it => it.1.since)
}

fn count_in(summary: Summary) -> Count {
  Summary { owed, taught, taught_ahead, minutes_helped, leftover, unconfirmed, .. } = summary
  Count { owed, taught, taught_ahead, minutes_helped, leftover, unconfirmed }
}

fn expect_list(list: [Summary], counts: Map<(Text, Text), Count>) {
  expect list.size == counts.size
  expect Map.of(list, it => ((it.apprentice.id, it.stylist.id), count_in(it))) == counts
  order = list.map(it => (it.owed.first()?.since else date_of(999), -it.owed.size))
  expect order == order.sorted()
}

fn expect_board(board: [waiting.Overdue], counts: Map<(Text, Text), Count>) {
  var late = Map<(Text, Text), List<standing.Wait>>()
  for ids, count in counts {
    for owed in count.owed.filter(it => it.is_overdue) { late.get_or_insert(ids, []).push(owed) }
  }

  expect board.size == late.size
  expect Map.of(board, it => ((it.apprentice.id, it.stylist.id), it.waits)) == late
  order = board.map(it => (it.waits[0].since, it.apprentice.name, it.stylist.name))
  expect order == order.sorted()
}

// This leaves two rates, leftover minutes, held-up help, and lessons that are taught, owed, overdue
// and handed over, so that even a short run has something to disturb.
const busy_start: List<Step> = [
  :agree(:ann_sam, :help, :two_weeks_ago, :longest),
  :agree(:bea_sam, :help, :last_week, :longest),
  :agree(:ann_owner, :help, :yesterday, :nearly),
  :next_day,
  :agree(:ann_sam, :help, :today, :half),
  :set_terms(:half, :one_week),
  :agree(:bea_owner, :lesson, :yesterday, :short),
  :agree(:bea_sam, :help, :today, :nearly),
  :hand_over(:bea_sam, 2),
  :offer(:ann_sam, 1),
  :log(:ann_sam, :lesson, :today, :short),
  :take_over(:ann_sam),
  :log(:bea_owner, :help, :two_weeks_ago, :short),
  :log(:ann_sam, :help, :two_weeks_ago, :brief),
  :log(:ann_sam, :help, :last_week, :half),
]

test "every count agrees with a paper log, whatever four pairs and the owner do" (
  starts_busy: Bool,
  steps: Steps,
) {
  set_time_limit(5m)
  play(() => {
    var run = Run()
    if starts_busy {
      for step in busy_start { run.perform(step) }
    }

    run.compare()
    for step in steps {
      run.perform(step)
      run.compare()
    }
  })
}
