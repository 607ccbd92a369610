// The first screen: what needs this person's answer, and how each of their pairs stands.
import calls
import icons { Icon }
import locale
import widgets/dialog
import ../../src/account
import ../../src/entries
import ../../src/home { Overview }
import ../../src/partners { Choices }
import ../../src/shown { Listed }
import ./entry_forms { LogButton }
import ./entry_list { EntryList }
import ./handing_over { OfferCard }
import ./layout { Shell }
import ./pair_card { PairCard }
import ./pair_links
import ./terms_screen { NoTermsYet }
import ./waits_screen { SalonGlance }

view HomeScreen() at "/" in Shell {
  live me = await Server.account.me()
  live choices = await Server.partners.choices()
  live overview = await Server.home.overview()

  <title>"Today"</title>
  if @choices is some(choices) {
    <header>
      <hgroup><h1>"Hello, {@me.name}"</h1><p>{locale.date(choices.today, :full)}</p></hgroup>
      <LogButton choices={choices}/>
    </header>
    if not @overview.offers.is_empty() {
      <section id="offers">
        <h2>"Offers to hand lessons over"</h2>
        for open in @overview.offers
            key pair_links.key_of(open.proposal.apprentice.id, open.proposal.giver.id) {
          <OfferCard open={open}/>
        }
      </section>
    }
    if not @overview.to_confirm.is_empty() { <ToConfirm rows={@overview.to_confirm}/> }
    <Entries id="to-correct" heading="Sent back to you" rows={@overview.to_correct}/>
    if @me.role is :owner { <SalonGlance/> }
    <OwnPairs overview={@overview} choices={choices}/>
    <Entries id="with-others" heading="Waiting on the other person" rows={@overview.with_others}/>
  } else {
    <h1>"Welcome"</h1>
    <NoTermsYet is_owner={@me.role is :owner}/>
  }
}

view ToConfirm(rows: List<Listed>) {
  live records = rows.map(it => it.record)
  live decision = calls.deciding_on(@records)

  <section id="to-confirm">
    <header>
      <h2>"For you to confirm"</h2>
      if rows.size > 1 {
        <button
          on.click={
            if await dialog.confirm(
              "Confirm them all?",
              "You can't take a confirmation back.",
              accept: "Yes, confirm",
            ) {
              await Server.entries.confirm_all(@decision.seen)
            }
          }
        >
          <Icon name={icons.check_check}/>"Confirm all {rows.size}"
        </button>
      }
    </header>
    <EntryList rows={rows}/>
  </section>
}

view Entries(heading: Str, rows: List<Listed>, ...section) {
  if not rows.is_empty() {
    <section ...><h2>{heading}</h2><EntryList rows={rows}/></section>
  }
}

view OwnPairs(overview: Overview, choices: Choices) {
  <section>
    <h2>
      if choices.kind is :help { "Your stylists" } else { "Your apprentices" }
    </h2>
    if not overview.pairs.is_empty() {
      <ul class="cards">
        for summary in overview.pairs
            key pair_links.key_of(summary.apprentice.id, summary.stylist.id) {
          <PairCard summary={summary} own_id={choices.own_id}/>
        }
      </ul>
    } else if choices.kind is :help {
      <p class="empty">
        "Log the time that you spend helping a stylist, and it starts adding up to a lesson."
      </p>
    } else {
      <p class="empty">
        "When an apprentice logs their help to you, you'll see here what you owe them."
      </p>
    }
  </section>
}
