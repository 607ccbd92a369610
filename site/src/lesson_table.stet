// Each lesson that a pair has earned, beside the one that settled it.
import fields
import time { Date }
import extra/data_table
import ../../src/standing { Lesson, Outcome }
import ./words

data Row {
  number: Int,
  outcome: Outcome,
  earned_on: Date?,
  taught_on: Date?,
  days_waited: Int?,
  topic: Text,
  is_taken_over: Bool,
}

Row is fields.Fields

fn Row.new(lesson: Lesson) -> Row {
  Lesson { number, outcome, earned_on, taught_on, days_waited, topic, is_taken_over } = lesson

  // The wait for one that's been handed over is on the taker's list.
  wait = if outcome is :handed_over { none } else { some(days_waited) }
  Row { number, outcome, earned_on, taught_on, days_waited: wait, topic, is_taken_over }
}

pub view LessonTable(lessons: List<Lesson>) {
  live columns = [
    data_table.column("number", "Lesson"),
    data_table.column("outcome", "Status", cell_class: "card-top"),
    data_table.column("earned_on", "Earned"),
    data_table.column("taught_on", "Taught"),
    data_table.column("topic", "Topic", cell_class: "wrap"),
    data_table.column("days_waited", "Wait"),
  ]
  live rows = lessons.map(lesson => Row(lesson))
  live table = data_table.table(@rows, row => "{row.number}", @columns, default_sort: "-number")

  <data_table.Table table={@table} label="Lessons" empty="No lesson has been earned yet.">
    view cell(row, field) {
      match field {
        "number" => "No. {row.number}"
        "outcome" => <span class="row marked">
          <OutcomeBadge outcome={row.outcome}/>
          if row.is_taken_over { <span class="badge">"Taken over"</span> }
        </span>
        "earned_on" => if row.earned_on is some(day) { {words.date(day)} }
        "taught_on" => if row.taught_on is some(day) { {words.date(day)} }
        "days_waited" => if row.days_waited is some(days) { {words.days(days)} }
        else => "{@table.cell_text(row, field)}"
      }
    }
  </data_table.Table>
  if @table.page_count > 1 { <data_table.Footer table={@table}/> }
}

view OutcomeBadge(outcome: Outcome) {
  match outcome {
    :taught => <span class="badge success">"Taught"</span>
    :taught_ahead => <span class="badge success">"Taught ahead"</span>
    :owed => <span class="badge primary">"Owed"</span>
    :overdue => <span class="badge danger">"Overdue"</span>
    :handed_over => <span class="badge">"Handed over"</span>
  }
}
