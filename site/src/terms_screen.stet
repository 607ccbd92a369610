// The salon's terms, which everyone reads and the owner sets.
import editing { Draft }
import locale
import widgets/toasts
import ../../share/lengths
import ../../src/account
import ../../src/salon { Period }
import ../../src/terms { Terms }
import ./layout { Field, Shell }
import ./words

view TermsScreen() at "/terms" in Shell {
  live me = await Server.account.me()
  live history = await Server.salon.history()

  <title>"Terms"</title>
  <hgroup><h1>"The salon's promise"</h1><p>"The same terms hold for every pair."</p></hgroup>
  if @history.first() is some(current) {
    <div class="with-aside">
      <div class="stack">
        <Promise period={current}/>
        <HowItWorks/>
      </div>
      <div class="stack">
        if @me.role is :owner { <TermsEditor current={current.terms}/> }
        <History periods={@history}/>
      </div>
    </div>
  } else {
    <NoTermsYet is_owner={@me.role is :owner}/>
  }
}

view Promise(period: Period) {
  <div class="promise">
    <h2>"{lengths.in_words(period.rate)} of assisting earns one lesson."</h2>
    <p>"It's overdue if it hasn't been taught within {words.days(period.terms.days_to_teach)}."</p>
  </div>
}

view HowItWorks() {
  <ol class="card steps">
    <li>
      <strong>"Log it"</strong>
      "Apprentices log their help to a stylist, and stylists log the lessons that they teach."
    </li>
    <li>
      <strong>"Confirm it"</strong>
      "Nothing counts until the other person confirms it. Editing an entry removes that confirmation."
    </li>
    <li>
      <strong>"Carry the rest"</strong>
      "Leftover minutes go toward the next lesson with the same stylist."
    </li>
    <li>
      <strong>"Oldest first"</strong>
      "A lesson settles the oldest one owed. If none is, it settles the next one earned."
    </li>
  </ol>
}

view History(periods: List<Period>) {
  <div class="card">
    <h2>"History"</h2>
    <ul class="list history">
      for i, period in periods key i {
        <li>
          <div>
            "{lengths.in_words(period.rate)} a lesson, due in {words.days(period.terms.days_to_teach)}"
            <small>"From {words.date(period.since)}"</small>
          </div>
        </li>
      }
    </ul>
  </div>
}

pub view NoTermsYet(is_owner: Bool) {
  if is_owner {
    <FirstTermsForm/>
  } else {
    <p class="empty">"The owner hasn't set the terms yet. You can start logging once they have."</p>
  }
}

view FirstTermsForm() {
  var draft = Draft<Terms>.blank().preset((edit suggested) => {
    suggested.set(Terms {
      hours_per_lesson: 10.0,
      days_to_teach: 14,
      time_zone: locale.zone_name() else "UTC",
    })
  })

  <form
    class="card first-terms"
    edits={edit @draft}
    key={1}
    on.submit={await Server.salon.set_first_terms(form)}
  >
    <h2>"Start with your promise"</h2>
    <p class="muted">
      "Nobody can log anything until you've set these. You can change them later."
    </p>
    <TermsFields draft={edit @draft}/>
    <button class="primary">"Set the terms"</button>
  </form>
}

view TermsEditor(current: Terms) {
  var draft = Draft.of(current)

  <form
    class="card"
    edits={edit @draft}
    key={1}
    on.submit={
      await Server.salon.change_terms(form)
      toasts.show("The terms have been saved.", kind: :success)
    }
  >
    <h2>"Change the terms"</h2>
    <TermsFields draft={edit @draft}/>
    <small class="hint">
      "New hours apply from today, and don't change what's been earned. New days apply to every lesson that's owed."
    </small>
    <small class="hint">
      "After a cut, leftover minutes carry over, but if they already come to the new hours they all go into one lesson, at the pair's next confirmed help."
    </small>
    <button class="primary">"Save terms"</button>
  </form>
}

view TermsFields(edit draft: Draft<Terms>) {
  <Field
    label="Hours that earn one lesson"
    inputmode="decimal"
    value={edit @draft.hours_per_lesson}
    required
  />
  <Field
    label="Days before a lesson is overdue"
    inputmode="numeric"
    value={edit @draft.days_to_teach}
    required
  />
  <Field label="The salon's time zone" value={edit @draft.time_zone} required/>
}
