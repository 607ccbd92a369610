// The salon's log as someone would keep it on paper, from SPEC.md and NOTES.md. It shares only
// types with the server, so keep it from calling any of the server's functions.
import time { Date }
import ./entry { Kind, Status }
import ./standing { Lesson, Outcome, Wait }

pub type Who = ann | bea | sam | owner

// Day 0 is the first day of a scene.
pub fn date_of(day: Int) -> Date {
  Date.of(2027, 3, 1)?.plus_days(day) else panic("no such day")
}

pub data Line {
  id: Text,
  apprentice: Who,
  stylist: Who,
  kind: Kind,
  day: Int,
  minutes: Int,
  note: Text,
  rate: Int,
  status: Status = :waiting,
}

pub fn Line.author(self) -> Who {
  if @kind is :help { @apprentice } else { @stylist }
}

pub fn Line.reviewer(self) -> Who {
  if @kind is :help { @stylist } else { @apprentice }
}

// `rates` has the rate for each day so far, and `lines` is in the order that they were written.
pub data PaperLog { rates: List<Int>, days_to_teach: Int, lines: List<Line> = [] }

pub fn PaperLog.today(self) -> Int { @rates.size - 1 }
pub fn PaperLog.rate_on(self, day: Int) -> Int { @rates[max(0, day)] }

pub fn PaperLog.lines_of(self, apprentice: Who, stylist: Who) -> List<Line> {
  @lines.filter(line => line.apprentice == apprentice and line.stylist == stylist)
}

pub data Count {
  owed: List<Wait> = [],
  taught: Int = 0,
  taught_ahead: Int = 0,
  minutes_helped: Int = 0,
  leftover: Int = 0,
  unconfirmed: Int = 0,
}

pub fn PaperLog.count(self, apprentice: Who, stylist: Who) -> (Count, List<Lesson>) {
  var count = Count {}, earned = Deque<Int>(), taught = List<Line>()
  for line in @lines_of(apprentice, stylist).sorted_by(it => it.day) {
    if line.status is not :confirmed {
      count.unconfirmed += 1
    } else if line.kind is :lesson {
      taught.push(line)
    } else {
      if count.leftover >= line.rate {
        count.leftover = 0
        earned.push_back(line.day)
      }

      count.minutes_helped += line.minutes
      count.leftover += line.minutes
      while count.leftover >= line.rate {
        count.leftover -= line.rate
        earned.push_back(line.day)
      }
    }
  }

  var lessons = List<Lesson>()
  for line in taught {
    var lesson = Lesson {
      number: lessons.size + 1,
      outcome: :taught,
      taught_on: date_of(line.day),
      topic: line.note,
    }

    count.taught += 1
    if earned.pop_front() is some(day) {
      lesson.earned_on = date_of(day)
      if line.day > day { lesson.days_waited = line.day - day }
    } else {
      lesson.outcome = :taught_ahead
      count.taught_ahead += 1
    }

    lessons.push(lesson)
  }

  while earned.pop_front() is some(day) {
    (days, is_overdue) = (@today() - day, day + @days_to_teach < @today())
    outcome: Outcome = if is_overdue { :overdue } else { :owed }
    count.owed.push(Wait { since: date_of(day), days, is_overdue })
    lessons.push(Lesson {
      number: lessons.size + 1,
      outcome,
      earned_on: date_of(day),
      days_waited: days,
    })
  }

  (count, lessons)
}
