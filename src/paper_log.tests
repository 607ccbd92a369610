// The salon's log as someone would keep it on paper, from SPEC.md and NOTES.md. It shares only
// types with the server, so keep it from calling any of the server's functions.
import time { Date }
import ./entry { Kind, Status }
import ./held_up { Backlog }
import ./standing { Lesson, Outcome, Wait }

pub type Who = ann | bea | sam | owner

// Day 0 is the first day of a scene.
pub fn date_of(day: Int) -> Date {
  Date.of(2027, 3, 1)?.plus_days(day) else panic("no such day")
}

// `written` goes up with each line or pass that's written down.
pub data Line {
  id: Text,
  written: Int,
  apprentice: Who,
  stylist: Who,
  kind: Kind,
  day: Int,
  minutes: Int,
  note: Text,
  rate: Int,
  status: Status = :waiting,
}

pub fn Line.author(self) -> Who {
  if @kind is :help { @apprentice } else { @stylist }
}

pub fn Line.reviewer(self) -> Who {
  if @kind is :help { @stylist } else { @apprentice }
}

// One lesson, on a slip of paper that can be passed from one stylist to another.
pub data Slip { earned_with: Who, number: Int, day: Int, is_taken_over: Bool }

pub data Pass { apprentice: Who, giver: Who, taker: Who, slips: List<Slip>, day: Int, written: Int }

fn Pass.place_of(self, earned_with: Who, number: Int) -> Int? {
  @slips.find_where(it => it.earned_with == earned_with and it.number == number)
}

// `rates` has the rate for each day so far, and `lines` is in the order that they were written.
pub data PaperLog {
  rates: List<Int>,
  days_to_teach: Int,
  lines: List<Line> = [],
  passes: List<Pass> = [],
  written: Int = 0,
}

pub fn PaperLog.next(edit self) -> Int {
  @written += 1
  @written
}

pub fn PaperLog.pass(edit self, apprentice: Who, giver: Who, taker: Who, slips: List<Slip>) {
  written = @next()
  @passes.push(Pass { apprentice, giver, taker, slips, day: @today(), written })
}

pub fn PaperLog.has_passed(self, apprentice: Who, stylist: Who) -> Bool {
  @passes.any(it => it.apprentice == apprentice and (it.giver == stylist or it.taker == stylist))
}

pub fn PaperLog.today(self) -> Int { @rates.size - 1 }
pub fn PaperLog.rate_on(self, day: Int) -> Int { @rates[max(0, day)] }

pub fn PaperLog.lines_of(self, apprentice: Who, stylist: Who) -> List<Line> {
  @lines.filter(line => line.apprentice == apprentice and line.stylist == stylist)
}

pub fn PaperLog.has_lesson_to_confirm(self, apprentice: Who, stylist: Who) -> Bool {
  @lines_of(apprentice, stylist).any(line => line.author() == stylist and line.status is :waiting)
}

// The minutes of help that are written down for the day of this line, by its apprentice.
pub fn PaperLog.help_beside(self, line: Line) -> Int {
  @lines.filter(it => it.author() == line.apprentice and it.day == line.day).sum(it => it.minutes)
}

pub data Count {
  owed: List<Wait> = [],
  taught: Int = 0,
  taught_ahead: Int = 0,
  minutes_helped: Int = 0,
  leftover: Int = 0,
  unconfirmed: Int = 0,
}

// This reads from the newest line back, so the last one that it finds is the oldest.
pub fn PaperLog.held_up(self, apprentice: Who, stylist: Who) -> Backlog? {
  var found: Backlog? = none
  lines = @lines_of(apprentice, stylist)
  for line in reverse lines.sorted_by(it => it.day) {
    days = @today() - line.day
    if line.kind is :lesson or line.status is not :waiting or days <= @days_to_teach { continue }
    found = Backlog {
      entries: (found?.entries else 0) + 1,
      minutes: (found?.minutes else 0) + line.minutes,
      since: date_of(line.day),
      days,
    }
  }

  found
}

// Each lesson that a pair's help has earned, with the help that completed it.
fn PaperLog.earn(self, apprentice: Who, stylist: Who) -> (Count, List<Line>) {
  var count = Count {}, earned = List<Line>()
  for line in @lines_of(apprentice, stylist).sorted_by(it => it.day) {
    if line.status is not :confirmed {
      count.unconfirmed += 1
    } else if line.kind is :help {
      if count.leftover >= line.rate {
        count.leftover = 0
        earned.push(line)
      }

      count.minutes_helped += line.minutes
      count.leftover += line.minutes
      while count.leftover >= line.rate {
        count.leftover -= line.rate
        earned.push(line)
      }
    }
  }

  (count, earned)
}

type Event = joins(Slip) | taught(Line)

// What happened in a pair's log, in order, and the day of each lesson that it has given away.
fn PaperLog.events(self, apprentice: Who, stylist: Who) -> (List<Event>, List<Int>) {
  var events = List<((Int, Int, Int, Int), Event)>(), given = List<Int>()
  for earned_with in Who.all {
    for number, help in @earn(apprentice, earned_with).1 {
      passes = @passes.filter(
        it => it.apprentice == apprentice and it.place_of(earned_with, number) is not none
      )
      slip = Slip { earned_with, number, day: help.day, is_taken_over: not passes.is_empty() }
      if (passes.last()?.taker else earned_with) != stylist {
        if passes.any(it => it.giver == stylist) { given.push(slip.day) }
      } else if passes.last() is some(pass) {
        place = pass.place_of(earned_with, number) else panic("it's in this one")
        events.push(((max(pass.day, slip.day), pass.written, slip.day, place), :joins(slip)))
      } else {
        events.push(((help.day, help.written, 0, number), :joins(slip)))
      }
    }
  }

  for line in @lines_of(apprentice, stylist) {
    if line.kind is :lesson and line.status is :confirmed {
      events.push(((line.day, line.written, 0, 0), :taught(line)))
    }
  }

  (events.sorted_by(it => it.0).map(it => it.1), given.sorted())
}

// Each lesson that was taught with the slip that it settled, and the slips left, oldest first.
pub fn PaperLog.settle(self, apprentice: Who, stylist: Who) -> (List<(Line, Slip?)>, List<Slip>) {
  var taught = List<(Line, Slip?)>(), owed = List<Slip>()
  for event in @events(apprentice, stylist).0 {
    match event {
      :joins(slip) => if taught.find_where(it => it.1 is none) is some(ahead) {
        taught[ahead].1 = slip
      } else {
        owed.push(slip)
        owed.sort_by(it => it.day)
      }
      :taught(line) =>
        taught.push((line, if owed.is_empty() { none } else { some(owed.remove(0)) }))
    }
  }

  (taught, owed)
}

pub fn PaperLog.count(self, apprentice: Who, stylist: Who) -> (Count, List<Lesson>) {
  var count = @earn(apprentice, stylist).0, lessons = List<Lesson>()
  (taught, owed) = @settle(apprentice, stylist)
  for (line, settled) in taught {
    var lesson = Lesson {
      number: 0,
      outcome: :taught,
      taught_on: date_of(line.day),
      topic: line.note,
    }

    count.taught += 1
    if settled is some(slip) {
      lesson.earned_on = date_of(slip.day)
      lesson.is_taken_over = slip.is_taken_over
      if line.day > slip.day { lesson.days_waited = line.day - slip.day }
    } else {
      lesson.outcome = :taught_ahead
      count.taught_ahead += 1
    }

    lessons.push(lesson)
  }

  for slip in owed {
    Slip { day, is_taken_over, .. } = slip
    (days, is_overdue) = (@today() - day, day + @days_to_teach < @today())
    outcome: Outcome = if is_overdue { :overdue } else { :owed }
    count.owed.push(Wait { since: date_of(day), days, is_overdue, is_taken_over })
    lessons.push(Lesson {
      number: 0,
      outcome,
      earned_on: date_of(day),
      days_waited: days,
      is_taken_over,
    })
  }

  // One that was given away goes before the first that's newer, or as old and still owed.
  for day in @events(apprentice, stylist).1 {
    at = lessons.find_where(it => {
      earned_on = it.earned_on else return true
      earned_on > date_of(day) or (earned_on == date_of(day) and it.outcome is :owed | :overdue)
    })

    given = Lesson { number: 0, outcome: :handed_over, earned_on: date_of(day) }
    lessons.insert(at else lessons.size, given)
  }

  for at in 0..lessons.size { lessons[at].number = at + 1 }
  (count, lessons)
}
