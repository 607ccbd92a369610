// Everything between one apprentice and one stylist.
import ../../src/pairs { Summary }
import ./layout { Shell }
import ./lesson_table { LessonTable }
import ./tally { Comb, Tickets }
import ./words

view PairScreen(
  apprentice_id: Text,
  stylist_id: Text,
) at "/pairs/{apprentice_id}/{stylist_id}" in Shell {
  live story = await Server.pairs.one(apprentice_id, stylist_id)
  live summary = @story.summary
  live names = "{@summary.apprentice.name} & {@summary.stylist.name}"

  <title>{@names}</title>
  <header>
    <hgroup>
      <h1>{@names}</h1>
      <p>"Only what both have agreed on is counted."</p>
    </hgroup>
  </header>
  if @summary.who_left is some(name) { <p class="alert warning">"{name} has left the salon."</p> }
  <div class="with-aside">
    <Balance summary={@summary}/>
    <Totals summary={@summary}/>
  </div>
  <LessonTable lessons={@story.lessons}/>
}

view Balance(summary: Summary) {
  <div class="promise stack balance">
    if summary.owed.first() is some(oldest) {
      <div>
        <h2>"{summary.stylist.name} owes {words.lessons(summary.owed.size)}"</h2>
        <p>{words.since(oldest)}</p>
      </div>
      <Tickets owed={summary.owed}/>
    } else {
      <div>
        <h2>"No lessons owed"</h2>
        <p>{words.all_square(summary.taught_ahead)}</p>
      </div>
    }
  </div>
}

view Totals(summary: Summary) {
  <div class="card stack">
    <Comb summary={summary}/>
    <dl class="totals">
      <div><dt>"Confirmed help"</dt><dd>{words.length(summary.minutes_helped)}</dd></div>
      <div><dt>"Lessons taught"</dt><dd>{summary.taught}</dd></div>
      <div><dt>"Unconfirmed entries"</dt><dd>{summary.unconfirmed}</dd></div>
    </dl>
  </div>
}
