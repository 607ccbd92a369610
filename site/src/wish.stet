// What an apprentice would like a stylist to teach them next.
import editing { Draft }
import icons { Icon }
import widgets/toasts
import ../../src/pairs { Summary }
import ./layout { Field }

pub view Wish(summary: Summary) {
  if not summary.wish.is_blank() {
    <p class="wish">
      <Icon name={icons.sparkles}/>
      <span>"{summary.apprentice.name} would like to learn: {summary.wish}"</span>
    </p>
  }
}

pub view WishForm(summary: Summary) {
  var draft = Draft.of(summary.wish)

  <form
    class="wish-form"
    edits={edit @draft}
    key={summary.stylist.id}
    on.submit={
      await Server.pairs.set_wish(summary.stylist.id, form)
      toasts.show("Saved for {summary.stylist.name} to see.", kind: :success)
    }
  >
    <Field label="What would you like to learn next?" value={edit @draft}/>
    <button class="tinted">"Save wish"</button>
  </form>
}
