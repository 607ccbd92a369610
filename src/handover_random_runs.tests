// Three stylists pass Ann's lessons among themselves while her logs change. This has no server, so
// it tries far more runs than salon_runs.tests can.
import ./entry { Entry, Facts, Kind, Pair }
import ./handover { Handover }
import ./handover_rules
import ./ledger { Ledger }
import ./offer
import ./paper_log { Line, PaperLog, Who, date_of }
import ./saved_ledger
import ./standing { Today }
import ./state { State }

// Bea is a stylist here.
table Stylist | who: Who {
  sam         | :sam
  bea         | :bea
  owner       | :owner
}

type Few = Int where 0 <= it <= 2
type Pick = Int where 0 <= it <= 7

type Step =
  | log(Stylist, Kind, days_ago: Few, size: Few)
  | hand_over(Stylist, Stylist, more_than_one: Few)
  | move(Pick, days_ago: Few)
  | flip_confirmation(Pick)
  | next_day

type Run { db: State = State {}, paper: PaperLog = PaperLog { rates: [600], days_to_teach: 1 } }

fn pair_with(stylist: Who) -> Pair { Pair { apprentice_id: "ann", stylist_id: stylist.name } }

fn Run.ledger(self, stylist: Who) -> Ledger {
  entries = @paper.lines_of(:ann, stylist).map(entry_for)
  Ledger(entries, handed: saved_ledger.handed(@db, pair_with(stylist)))
}

fn entry_for(line: Line) -> Entry {
  facts = Facts { day: date_of(line.day), minutes: line.minutes, note: line.note, rate: line.rate }
  Entry { pair: pair_with(line.stylist), kind: line.kind, facts, status: line.status }
}

fn Run.perform(edit self, step: Step) {
  count = @paper.lines.size
  match step {
    :log(stylist, kind, days_ago, size) => {
      written = @paper.next()
      @paper.lines.push(Line {
        id: written.zero_pad(6),
        written,
        apprentice: :ann,
        stylist: stylist.who,
        kind,
        day: @paper.today() - days_ago,
        minutes: [600, 960, 300][size],
        note: "No. {written}",
        rate: 600,
        status: :confirmed,
      })
    }
    :hand_over(giver, taker, more) => if giver != taker {
      @hand_over(giver.who, taker.who, 1 + more)
    }
    :move(pick, days_ago) => if count > 0 {
      @paper.lines[pick % count].day = @paper.today() - days_ago
    }
    :flip_confirmation(pick) => if count > 0 {
      edit line = @paper.lines[pick % count]
      line.status = if line.status is :confirmed { :waiting } else { :confirmed }
    }
    :next_day => @paper.rates.push(600)
  }

  for line in @paper.lines { @db.put_entry(line.id, entry_for(line)) }
}

fn Run.hand_over(edit self, giver: Who, taker: Who, most: Int) {
  slips = @paper.settle(:ann, giver).1.first_items(most).list()
  if slips.is_empty() { return }
  (before, day) = (copy @db, date_of(@paper.today()))
  done = Handover {
    offer_id: "",
    pair: pair_with(giver),
    taker_id: taker.name,
    lessons: offer.owed(pair_with(giver), @ledger(giver)).first_items(most).map(it => it.id),
    day,
    joins_on: day,
  }

  @paper.pass(:ann, giver, taker, slips)
  @db.handovers.insert(@paper.written.zero_pad(6), done)
  expect handover_rules.keeps_what_is_owed(before, @db, done)
}

const busy_start: List<Step> = [
  :log(:sam, :help, 2, 1),
  :log(:sam, :help, 1, 1),
  :log(:bea, :help, 1, 0),
  :log(:owner, :lesson, 0, 0),
  :hand_over(:sam, :bea, 1),
]

test "however lessons change hands, each is with one stylist and settles as on paper" (
  steps: List<Step>,
) {
  set_time_limit(2m)
  var run = Run {}
  for step in busy_start + steps.first_items(40) {
    run.perform(step)
    today = Today { date: date_of(run.paper.today()), rate: 600, days_to_teach: 1 }
    books = Stylist.all.map(it => run.ledger(it.who))
    for at, stylist in Stylist.all {
      expect standing.lessons(books[at], today) == run.paper.count(:ann, stylist.who).1
    }

    expect books.flat_map(it => it.due).map(it => it.since).sorted()
      == books.flat_map(it => it.earned.lessons).map(it => it.day).sorted()
  }
}
