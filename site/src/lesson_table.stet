// Each lesson that a pair has earned, beside the one that settled it.
import fields
import time { Date }
import extra/data_table
import ../../src/standing { Lesson, Outcome }
import ./words

data Row {
  number: Int,
  outcome: Outcome,
  earned_on: Date?,
  taught_on: Date?,
  days_waited: Int,
  topic: Text,
}

Row is fields.Fields

fn Row.new(lesson: Lesson) -> Row {
  Lesson { number, outcome, earned_on, taught_on, days_waited, topic, is_taken_over: _ } = lesson
  Row { number, outcome, earned_on, taught_on, days_waited, topic }
}

pub view LessonTable(lessons: List<Lesson>) {
  live columns = [
    data_table.column("number", "Lesson"),
    data_table.column("outcome", "Status", cell_class: "card-top"),
    data_table.column("earned_on", "Earned"),
    data_table.column("taught_on", "Taught"),
    data_table.column("topic", "Topic", cell_class: "wrap"),
    data_table.column("days_waited", "Wait"),
  ]
  live rows = lessons.map(lesson => Row(lesson))
  live table = data_table.table(@rows, row => "{row.number}", @columns, default_sort: "-number")

  <data_table.Table table={@table} label="Lessons" empty="No lesson has been earned yet.">
    view cell(row, field) {
      match field {
        "number" => "No. {row.number}"
        "outcome" => <OutcomeBadge outcome={row.outcome}/>
        "earned_on" => if row.earned_on is some(day) { {words.date(day)} }
        "taught_on" => if row.taught_on is some(day) { {words.date(day)} }
        "days_waited" => "{words.days(row.days_waited)}"
        else => "{@table.cell_text(row, field)}"
      }
    }
  </data_table.Table>
  if @table.page_count > 1 { <data_table.Footer table={@table}/> }
}

view OutcomeBadge(outcome: Outcome) {
  match outcome {
    :taught => <span class="badge success">"Taught"</span>
    :taught_ahead => <span class="badge success">"Taught ahead"</span>
    :owed => <span class="badge primary">"Owed"</span>
    :overdue => <span class="badge danger">"Overdue"</span>
    :handed_over => <span class="badge">"Handed over"</span>
  }
}
