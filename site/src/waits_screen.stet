// The owner's list of every pair, with the longest waits first.
import fields
import time { Date }
import extra/data_table
import ../../src/pairs { Summary }
import ../../src/waiting
import ./layout { Shell }
import ./pair_links { ApprenticeCell }
import ./words

fn is_in_main_list(summary: Summary) -> Bool { summary.who_left is none or summary.needs_stylist }

view WaitsScreen() at "/waits" in Shell {
  live all = await Server.waiting.longest_first()
  live present = @all.filter(is_in_main_list)
  live parted = @all.filter(it => not is_in_main_list(it))

  <title>"Longest waits"</title>
  <hgroup>
    <h1>"Longest waits"</h1><p>"Every pair, by how long its oldest lesson has been owed."</p>
  </hgroup>
  <SalonTotals summaries={@present}/>
  <section id="present">
    if @all.is_empty() {
      <p class="empty">"Nothing has been logged yet."</p>
    } else {
      <WaitsTable summaries={@present} label="Longest waits"/>
    }
  </section>
  if not @parted.is_empty() {
    <section id="parted">
      <h2>"Where someone has left"</h2>
      <WaitsTable summaries={@parted} label="Where someone has left"/>
    </section>
  }
}

// The top of the list, for the owner's first screen.
pub view SalonGlance() {
  live all = Server.waiting.longest_first()
  live present = (@all else []).filter(is_in_main_list)

  pairs = @all else return

  if pairs.is_empty() {
    <p class="alert">
      <span>
        "Next, " <a href="/account">"check your name"</a> " and "
        <a href="/people">"invite your stylists and apprentices"</a>
        ". Their waits will show here."
      </span>
    </p>
  } else {
    <SalonTotals summaries={@present}/>
    <section>
      <header><h2>"Longest waits"</h2><a href="/waits">"See every pair"</a></header>
      <WaitsTable summaries={@present[..min(3, @present.size)]} label="Longest waits"/>
    </section>
  }
}

view SalonTotals(summaries: [Summary]) {
  live overdue = summaries.sum(it => it.owed.count(wait => wait.is_overdue))

  <dl class="stats">
    <div><dt>"Lessons owed"</dt><dd>{summaries.sum(it => it.owed.size)}</dd></div>
    <div><dt>"Of those, overdue"</dt><dd class.late={@overdue > 0}>{@overdue}</dd></div>
    <div><dt>"Lessons taught"</dt><dd>{summaries.sum(it => it.taught)}</dd></div>
    <div><dt>"Unconfirmed entries"</dt><dd>{summaries.sum(it => it.unconfirmed)}</dd></div>
  </dl>
}

data Row {
  apprentice_id: Text,
  stylist_id: Text,
  apprentice: Text,
  stylist: Text,
  needs_stylist: Bool,
  taken_over: Int,
  days: Int?,
  since: Date?,
  owed: Int,
  overdue: Int,
  unconfirmed: Int,
}

Row is fields.Fields

fn Row.new(summary: Summary) -> Row {
  Row {
    apprentice_id: summary.apprentice.id,
    stylist_id: summary.stylist.id,
    apprentice: summary.apprentice.name,
    stylist: summary.stylist.name,
    needs_stylist: summary.needs_stylist,
    taken_over: summary.owed.count(wait => wait.is_taken_over),
    days: summary.owed.first()?.days,
    since: summary.owed.first()?.since,
    owed: summary.owed.size,
    overdue: summary.owed.count(wait => wait.is_overdue),
    unconfirmed: summary.unconfirmed,
  }
}

view WaitsTable(summaries: [Summary], label: Str) {
  live columns = [
    data_table.column("apprentice", "Apprentice"),
    data_table.column("stylist", "Stylist"),
    data_table.column("since", "Owed since"),
    data_table.column("days", "Waiting", cell_class: "card-top"),
    data_table.column("owed", "Owed"),
    data_table.column("overdue", "Overdue"),
    data_table.column("unconfirmed", "Unconfirmed"),
  ]
  live rows = summaries.map(summary => Row(summary))
  live longest = @rows.filter_map(row => row.days).max() else 0
  live table =
    data_table.table(@rows, row => pair_links.key_of(row.apprentice_id, row.stylist_id), @columns)

  <data_table.Table
    table={@table}
    label={label}
    empty="Someone has left every pair that has a log."
  >
    view cell(row, field) {
      match field {
        "apprentice" => <ApprenticeCell
          name={row.apprentice}
          apprentice_id={row.apprentice_id}
          stylist_id={row.stylist_id}
        />
        "stylist" => <span class="row marked">
          {row.stylist}
          if row.needs_stylist { <span class="badge warning">"Needs a stylist"</span> }
          if row.taken_over > 0 { <span class="badge">"Taken over: {row.taken_over}"</span> }
        </span>
        "since" => if row.since is some(day) { {words.date(day)} }
        "days" => <WaitBar row={row} longest={@longest}/>
        else => "{@table.cell_text(row, field)}"
      }
    }
  </data_table.Table>
  if @table.page_count > 1 { <data_table.Footer table={@table}/> }
}

view WaitBar(row: Row, longest: Int) {
  if row.days is some(days) {
    <span class="wait" class.late={row.overdue > 0}>
      <span class="track wide-only">
        <span class="bar" style.width="{days * 100 / max(1, longest)}%"></span>
      </span>
      <strong>{words.days(days)}</strong>
    </span>
  } else {
    <span class="muted">"Nothing owed"</span>
  }
}
