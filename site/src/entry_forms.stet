// The dialogs for logging an entry and for editing one.
import editing { Draft }
import icons { Icon }
import widgets/dialog
import widgets/toasts
import ../../src/entries
import ../../src/entry { Kind }
import ../../src/partners { Choices }
import ../../src/shown { Details, Listed }
import ./layout { Field }
import ./person_picker { PersonPicker }

const usual_help: List<Text> = ["Shampooing", "Sweeping up", "Towels", "Holding sections"]
const usual_topics: List<Text> = ["Sectioning", "Round brush", "Volume", "Curls and waves"]

fn log_title(kind: Kind) -> Str {
  if kind is :help { "Log help" } else { "Log a lesson" }
}

pub view LogButton(choices: Choices) {
  // An open form keeps the choices that it began with. If it followed the server's, a change of
  // staff could alter the entry's kind, or pick another partner, while someone was typing.
  var offered: Choices? = none

  if not choices.partners.is_empty() {
    <button class="primary" on.click={@offered = choices}>
      <Icon name={icons.plus}/>{log_title(choices.kind)}
    </button>
  }
  if @offered is some(offered) {
    <LogDialog choices={offered} on.close={@offered = none}/>
  }
}

view LogDialog(choices: Choices, on.close) {
  var draft = Draft<Details>.blank().preset((edit suggested) => suggested.day.set(choices.today))

  <dialog.Dialog class="form-dialog" aria-label="New entry" on.close={on.close()}>
    <form
      edits={edit @draft}
      key={1}
      on.submit={
        _ = await Server.entries.log(choices.kind, form)
        toasts.show("Logged. It will count once they confirm it.", kind: :success)
        on.close()
      }
    >
      <h2>{log_title(choices.kind)}</h2>
      <PersonPicker
        name="partner_id"
        legend={if choices.kind is :help { "Who did you help?" } else { "Who did you teach?" }}
        people={choices.partners}
      />
      <EntryFields kind={choices.kind} draft={edit @draft}/>
      <footer>
        <button type="button" on.click={on.close()}>"Cancel"</button>
        <button class="primary">"Log it"</button>
      </footer>
    </form>
  </dialog.Dialog>
}

var edited_id: Text? = none

pub action begin_editing(id: Text) { @edited_id = id }

// The layout draws this, and not the entry's row, which may leave its list while someone is typing
// if the other person confirms it.
pub view Editor() {
  if @edited_id is some(id) { <EditorFor id={id} key={id}/> }
}

view EditorFor(id: Text) {
  live found = Server.entries.one(id)

  if @found is some(some(editable)) {
    <EditDialog
      listed={editable.listed}
      has_reviewer_left={editable.has_reviewer_left}
      on.close={@edited_id = none}
    />
  }
}

view EditDialog(listed: Listed, has_reviewer_left: Bool, on.close) {
  live record = listed.record
  var draft = Draft.of(listed.record.details)

  <dialog.Dialog class="form-dialog" aria-label="Edit entry" on.close={on.close()}>
    <form
      edits={edit @draft}
      key={@record.id}
      on.submit={
        await Server.entries.change(@record.id, form)
        on.close()
      }
    >
      <h2>"Edit your entry with {listed.reviewer.name}"</h2>
      match @record.status {
        :confirmed if has_reviewer_left => <p class="alert warning">
          "{listed.reviewer.name} has left and can't confirm this again. If you change it, it stops counting for good."
        </p>
        :confirmed => <p class="alert warning">
          "If you change this, it stops counting until {listed.reviewer.name} confirms it again."
        </p>
        :questioned(reason) => <p class="alert warning">"{listed.reviewer.name}: “{reason}”"</p>
        :waiting => {}
      }
      <EntryFields kind={@record.kind} draft={edit @draft}/>
      <footer>
        <button type="button" on.click={on.close()}>"Cancel"</button>
        <button class="primary">"Save"</button>
      </footer>
    </form>
  </dialog.Dialog>
}

view EntryFields(kind: Kind, edit draft: Draft<Details>) {
  live suggestions = if kind is :help { usual_help } else { usual_topics }

  <div class="when">
    <Field label="Day" type="date" value={edit @draft.day} required/>
    <Field label="Hours" inputmode="numeric" placeholder="0" value={edit @draft.hours}/>
    <Field label="Minutes" inputmode="numeric" placeholder="0" value={edit @draft.minutes}/>
  </div>
  <Field
    label={if kind is :help { "What you did" } else { "What you taught" }}
    placeholder="Optional"
    value={edit @draft.note}
  />
  <div class="chips">
    for suggestion in @suggestions {
      <button type="button" class="small" on.click={@draft.note.set(suggestion)}>
        {suggestion}
      </button>
    }
  </div>
}
