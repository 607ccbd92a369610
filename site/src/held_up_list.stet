// The pairs whose help has waited too long to be confirmed.
import fields
import time { Date }
import extra/data_table
import ../../share/lengths
import ../../src/waiting { HeldUp }
import ./pair_links { ApprenticeCell }
import ./words

data Row {
  apprentice_id: Text,
  stylist_id: Text,
  apprentice: Text,
  stylist: Text,
  entries: Int,
  minutes: Int,
  since: Date,
  days: Int,
}

Row is fields.Fields

fn Row.new(held: HeldUp) -> Row {
  Row {
    apprentice_id: held.apprentice.id,
    stylist_id: held.stylist.id,
    apprentice: held.apprentice.name,
    stylist: held.stylist.name,
    entries: held.backlog.entries,
    minutes: held.backlog.minutes,
    since: held.backlog.since,
    days: held.backlog.days,
  }
}

pub view HeldUpList(held_up: [HeldUp]) {
  live columns = [
    data_table.column("apprentice", "Apprentice"),
    data_table.column("stylist", "Stylist"),
    data_table.column("entries", "Held up"),
    data_table.column("minutes", "Total time"),
    data_table.column("since", "Since"),
    data_table.column("days", "Waiting", cell_class: "card-top"),
  ]
  live rows = held_up.map(held => Row(held))
  live table =
    data_table.table(@rows, row => pair_links.key_of(row.apprentice_id, row.stylist_id), @columns)

  <section id="held-up">
    <hgroup>
      <h2>"Help waiting to be confirmed"</h2>
      <p>"It doesn't count until it's confirmed. Only that pair and the owner see each row."</p>
    </hgroup>
    <data_table.Table table={@table} label="Help waiting to be confirmed">
      view cell(row, field) {
        match field {
          "apprentice" => <ApprenticeCell
            name={row.apprentice}
            apprentice_id={row.apprentice_id}
            stylist_id={row.stylist_id}
          />
          "entries" => "{words.entries(row.entries)}"
          "minutes" => "{lengths.in_words(row.minutes)}"
          "since" => "{words.date(row.since)}"
          "days" => <strong class="late">{words.days(row.days)}</strong>
          else => "{@table.cell_text(row, field)}"
        }
      }
    </data_table.Table>
    if @table.page_count > 1 { <data_table.Footer table={@table}/> }
  </section>
}
