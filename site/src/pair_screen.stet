// Everything between one apprentice and one stylist.
import extra/data_table/pagination
import widgets/tabs
import ../../share/lengths
import ../../src/entries
import ../../src/offers
import ../../src/pairs { Summary }
import ../../src/partners { Choices }
import ../../src/shown { Listed }
import ./entry_forms { LogButton }
import ./entry_list { EntryList }
import ./handing_over { Handovers, OfferButton, OfferCard }
import ./layout { Shell }
import ./lesson_table { LessonTable }
import ./tally { Comb, Tickets }
import ./wish { Wish, WishForm }
import ./words

table Part | title: Str {
  log      | "Log"
  lessons  | "Lessons"
}

const page_size = 20

view PairScreen(
  apprentice_id: Text,
  stylist_id: Text,
) at "/pairs/{apprentice_id}/{stylist_id}" in Shell {
  live story = await Server.pairs.one(apprentice_id, stylist_id)
  live log = await Server.entries.of_pair(apprentice_id, stylist_id)
  live choices = await Server.partners.choices()
  live open_offer = await Server.offers.of_pair(apprentice_id, stylist_id)
  live takers = await Server.offers.takers(apprentice_id, stylist_id)
  live summary = @story.summary
  live names = "{@summary.apprentice.name} & {@summary.stylist.name}"
  var part = Part.log

  <title>{@names}</title>
  <header>
    <hgroup>
      <h1>{@names}</h1>
      <p>"Only what both have agreed on is counted."</p>
    </hgroup>
    <div class="row">
      <OfferButton summary={@summary} takers={@takers} has_open_offer={@open_offer is not none}/>
      if @choices is some(choices) { <LogButton choices={within_pair(choices, @summary)}/> }
    </div>
  </header>
  if @summary.who_left is some(name) { <p class="alert warning">"{name} has left the salon."</p> }
  if @open_offer is some(open) { <OfferCard open={open}/> }
  <div class="with-aside">
    <Balance summary={@summary} is_apprentice={@choices?.own_id == apprentice_id}/>
    <Totals summary={@summary}/>
  </div>
  <Handovers rows={@story.handovers}/>
  <tabs.Tabs
    id="parts"
    aria-label="History"
    items={Part.all}
    selected={@part}
    on.select={@part = value}
  >
    view label(tab) { {tab.title} }
  </tabs.Tabs>
  <tabs.Panel id="parts" class="stack">
    match @part {
      :log => <PagedLog log={@log}/>
      :lessons => <LessonTable lessons={@story.lessons}/>
    }
  </tabs.Panel>
}

// Keeps only the partner with whom a new entry would land in this pair's log.
fn within_pair(choices: Choices, summary: Summary) -> Choices {
  ids = (summary.apprentice.id, summary.stylist.id)
  (author_id, partner_id) = if choices.kind is :help { ids } else { (ids.1, ids.0) }
  offered = choices.partners.filter(it => choices.own_id == author_id and it.id == partner_id)
  Choices { ..choices, partners: offered }
}

view PagedLog(log: List<Listed>) {
  var chosen = 1
  live page_count = max(1, log.size.ceil_div(page_size))
  live page = @chosen.clamp(1, @page_count)

  if log.is_empty() {
    <p class="empty">"Nothing has been logged yet."</p>
  } else {
    <EntryList rows={log[(@page - 1) * page_size..min(log.size, @page * page_size)]}/>
  }
  if @page_count > 1 {
    <pagination.Pagination page={@page} page_count={@page_count} on.change={@chosen = value}/>
  }
}

view Balance(summary: Summary, is_apprentice: Bool) {
  <div class="promise stack balance">
    if summary.owed.first() is some(oldest) {
      <div>
        <h2>"{summary.stylist.name} owes {words.lessons(summary.owed.size)}"</h2>
        <p>{words.since(oldest)}</p>
      </div>
      <Tickets owed={summary.owed}/>
    } else {
      <div>
        <h2>"No lessons owed"</h2>
        <p>{words.nothing_owed(summary)}</p>
      </div>
    }
    if is_apprentice { <WishForm summary={summary}/> } else { <Wish summary={summary}/> }
  </div>
}

view Totals(summary: Summary) {
  <div class="card stack balance">
    <Comb summary={summary}/>
    <dl class="totals">
      <div><dt>"Confirmed help"</dt><dd>{lengths.in_words(summary.minutes_helped)}</dd></div>
      <div><dt>"Lessons taught"</dt><dd>{summary.taught}</dd></div>
      <div><dt>"Unconfirmed entries"</dt><dd>{summary.unconfirmed}</dd></div>
    </dl>
  </div>
}
