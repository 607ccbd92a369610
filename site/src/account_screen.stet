// A user's own account.
import editing { Draft }
import widgets/toasts
import ../../src/account
import ./layout { Field, Shell }

view AccountScreen() at "/account" in Shell {
  live me = await Server.account.me()
  var name = Draft.of(@me.name)

  <title>"Your account"</title>
  <hgroup><h1>"Your account"</h1><p>{@me.role.title}</p></hgroup>
  <div class="with-aside">
    <form
      class="card"
      edits={edit @name}
      key={1}
      on.submit={
        await Server.account.rename(form)
        toasts.show("Your name has been saved.", kind: :success)
      }
    >
      <h2>"Name"</h2>
      <Field
        label="Your name"
        hint="This is how the rest of the salon sees you."
        value={edit @name}
        required
      />
      <footer><button class="primary">"Save name"</button></footer>
    </form>
    <PasswordForm/>
  </div>
}

view PasswordForm() {
  <form
    class="card"
    on.submit={
      await Server.account.change_password(form)
      form.reset()
      toasts.show("Your password has been changed.", kind: :success)
    }
  >
    <h2>"Password"</h2>
    <Field
      label="Current password"
      name="old_password"
      type="password"
      required
      autocomplete="current-password"
    />
    <Field
      label="New password"
      name="new_password"
      type="password"
      required
      autocomplete="new-password"
    />
    <footer><button>"Change password"</button></footer>
  </form>
}
