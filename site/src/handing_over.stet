// Offering lessons to another stylist, answering an offer, and a pair's record of handovers.
import calls
import icons { Icon }
import widgets/dialog
import widgets/toasts
import ../../src/offers { OpenOffer }
import ../../src/pairs { HandedOver, Summary }
import ../../src/shown { Person }
import ./layout { Field }
import ./person_picker { PersonPicker }
import ./tally { DateTickets }
import ./words

pub view OfferButton(summary: Summary, takers: List<Person>, has_open_offer: Bool) {
  // An open form keeps the people that it began with, as the form for an entry does.
  var offered: List<Person>? = none

  if not (takers.is_empty() or summary.owed.is_empty() or has_open_offer) {
    <button on.click={@offered = takers}><Icon name={icons.arrow_right_left}/>"Hand over"</button>
  }
  if @offered is some(offered) {
    <OfferDialog summary={summary} takers={offered} on.close={@offered = none}/>
  }
}

view OfferDialog(summary: Summary, takers: List<Person>, on.close) {
  // If the field followed what's owed, someone could offer more than the number that they'd read.
  var owed_at_first = summary.owed.size

  <dialog.Dialog class="form-dialog" aria-label="New offer" on.close={on.close()}>
    // allow(unchecked-edit): it only makes a new offer, and replaces nothing that's saved.
    <form
      on.submit={
        _ = await Server.offers.make(summary.apprentice.id, summary.stylist.id, form)
        toasts.show("Offered. Nothing moves until they've both agreed.", kind: :success)
        on.close()
      }
    >
      <h2>"Hand lessons over"</h2>
      <p class="muted">
        "{summary.stylist.name} owes {summary.apprentice.name} {words.lessons(summary.owed.size)}. The oldest go first, and each keeps its date."
      </p>
      <PersonPicker name="taker_id" legend="Who would teach them?" people={takers}/>
      <Field
        label="How many lessons"
        name="count"
        value={@owed_at_first}
        inputmode="numeric"
        required
      />
      <footer>
        <button type="button" on.click={on.close()}>"Cancel"</button>
        <button class="primary">"Make the offer"</button>
      </footer>
    </form>
  </dialog.Dialog>
}

// Key this by the pair and not by the offer, so that a press is stopped if one offer has just taken
// another's place.
pub view OfferCard(open: OpenOffer) {
  live proposal = open.proposal
  live decision = calls.deciding_on(open.proposal)
  live lessons = words.lessons(@proposal.dates.size)

  <div class="card stack offer">
    <hgroup>
      <h3>
        "{@proposal.taker.name} would take over {@lessons} that {@proposal.giver.name} owes {@proposal.apprentice.name}"
      </h3>
      <p>"Yet to agree: {open.yet_to_agree.map(it => it.name).join(" and ")}"</p>
    </hgroup>
    <DateTickets dates={@proposal.dates}/>
    if open.why_out_of_date is some(why) {
      <p class="alert warning">"This offer is out of date. {why}"</p>
    }
    if open.may_decline or open.may_withdraw {
      <div class="row">
        if open.may_agree {
          <button class="tinted" on.click={await Server.offers.agree(@decision.seen)}>
            <Icon name={icons.check}/>"Agree"
          </button>
        }
        if open.may_decline {
          <button on.click={await Server.offers.decline(@decision.seen)}>"Decline"</button>
        }
        if open.may_withdraw {
          <button on.click={await Server.offers.withdraw(@decision.seen)}>"Withdraw"</button>
        }
        if open.may_agree {
          <small class="muted">"It's final once you've both agreed."</small>
        }
      </div>
    }
  </div>
}

pub view Handovers(rows: List<HandedOver>) {
  if not rows.is_empty() {
    <section id="handovers">
      <h2>"Handovers"</h2>
      <ul class="list card entries">
        for row in rows {
          <li>
            <span class="kind"><Icon name={icons.arrow_right_left}/></span>
            <div class="entry">
              "{words.lessons(row.count)} handed from {row.giver.name} to {row.taker.name}"
              <small>{words.date(row.day)}</small>
            </div>
          </li>
        }
      </ul>
    </section>
  }
}
