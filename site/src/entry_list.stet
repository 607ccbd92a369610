// Entries, each with the buttons that the server allows this person.
import calls
import icons { Icon }
import widgets/dialog
import ../../share/lengths
import ../../src/entries
import ../../src/shown { Listed }
import ./entry_forms
import ./layout { Field }
import ./words

pub view EntryList(rows: [Listed]) {
  <ul class="list card entries" tabindex="-1">
    for listed in rows key listed.record.id { <EntryRow listed={listed}/> }
  </ul>
}

fn headline(listed: Listed) -> Text {
  details = listed.record.details
  verb = if listed.record.kind is :help { "helped" } else { "taught" }
  length = lengths.in_words((details.hours else 0) * 60 + (details.minutes else 0))
  "{listed.author.name} {verb} {listed.reviewer.name} for {length}"
}

view EntryRow(listed: Listed) {
  live record = listed.record

  <li tabindex="-1">
    <span class="kind" class.lesson={@record.kind is :lesson}>
      <Icon name={if @record.kind is :help { icons.droplets } else { icons.graduation_cap }}/>
    </span>
    <div class="entry">
      {headline(listed)}
      <small>
        {words.date(@record.details.day)}
        if not @record.details.note.is_blank() { " · {@record.details.note}" }
      </small>
      if @record.status is :questioned(reason) {
        <p class="question">"{listed.reviewer.name}: “{reason}”"</p>
      }
    </div>
    <span class="entry-actions">
      match @record.status {
        :confirmed => <span class="status success">"Confirmed"</span>
        :questioned(_) => <span class="status warning">"Questioned"</span>
        :waiting => if not listed.may_review { <span class="status">"Waiting"</span> }
      }
      if listed.may_review { <ReviewButtons listed={listed}/> }
      if listed.may_change { <AuthorButtons listed={listed}/> }
    </span>
  </li>
}

view AuthorButtons(listed: Listed) {
  live decision = calls.deciding_on(listed.record)

  <button
    class="ghost icon"
    title="Edit"
    aria-label="Edit: {headline(listed)}"
    on.click={entry_forms.begin_editing(listed.record.id)}
  >
    <Icon name={icons.pencil}/>
  </button>
  <button
    class="ghost icon"
    title="Delete"
    aria-label="Delete: {headline(listed)}"
    on.click={
      detail = "{headline(listed)}. It won't count once it's deleted."
      if await dialog.confirm(
        "Delete this entry?",
        detail,
        accept: "Delete",
        is_destructive: true,
      ) {
        await Server.entries.delete(@decision.seen)
      }
    }
  >
    <Icon name={icons.trash}/>
  </button>
}

view ReviewButtons(listed: Listed) {
  live decision = calls.deciding_on(listed.record)
  var is_asking = false

  <button class="ghost" aria-label="Question: {headline(listed)}" on.click={@is_asking = true}>
    "Question"
  </button>
  <button
    class="tinted"
    aria-label="Confirm: {headline(listed)}"
    on.click={await Server.entries.confirm(@decision.seen)}
  >
    <Icon name={icons.check}/>"Confirm"
  </button>
  if @is_asking {
    <dialog.Dialog class="form-dialog" aria-label="Question entry" on.close={@is_asking = false}>
      <form
        on.submit={
          await Server.entries.question(@decision.seen, form)
          @is_asking = false
        }
      >
        <h2>"Not how you remember it?"</h2>
        <p class="muted">"{headline(listed)}. They can correct it, or you can confirm it later."</p>
        <Field label="What's wrong" name="reason" required autocomplete="off"/>
        <footer>
          <button type="button" on.click={@is_asking = false}>"Cancel"</button>
          <button class="primary">"Send back"</button>
        </footer>
      </form>
    </dialog.Dialog>
  }
}
