// The owner's list of accounts. For anyone else the query is refused, and they get the error page.
import avatar { Avatar }
import icons { Icon }
import widgets/menus
import widgets/toasts
import ../../src/people { Account }
import ../../src/roles { Role }
import ./layout { Field, Shell }

view PeopleScreen() at "/people" in Shell {
  live everyone = await Server.people.list()

  <title>"People"</title>
  <hgroup><h1>"People"</h1><p>"Only those you invite can sign in."</p></hgroup>
  <div class="with-aside">
    <ul class="list card">
      for person in @everyone { <AccountRow person={person}/> }
    </ul>
    <InvitationForm/>
  </div>
}

view InvitationForm() {
  <form
    class="card"
    on.submit={
      await Server.people.invite(form)
      form.reset()
      toasts.show("Their invitation is on its way.", kind: :success)
    }
  >
    <h2>"Invite someone"</h2>
    <Field label="Their name" name="name" required autocomplete="off"/>
    <Field label="Their email" name="email" type="email" required autocomplete="off"/>
    <label>
      "Their role"
      <select name="role">
        for role in Role.all key role { <option value={role}>{role.title}</option> }
      </select>
    </label>
    <small class="hint">
      "An owner teaches as a stylist does, and can change any other owner's role, including yours."
    </small>
    <button class="primary">"Invite"</button>
  </form>
}

view AccountRow(person: Account) {
  <li tabindex="-1">
    <Avatar name={person.name}/>
    <div>{person.name}<small>{person.email}</small></div>
    if person.is_invited { <span class="badge warning">"Invited"</span> }
    if person.is_disabled { <span class="badge">"Has left"</span> }
    <span class="badge" class.primary={person.role is :apprentice}>{person.role.title}</span>
    <menus.Menu
      class="ghost icon"
      aria-label="Change {person.email}"
      disabled={not person.may_change}
    >
      view label() { <Icon name={icons.ellipsis}/> }
      for role in Role.all.filter(it => it != person.role) key role {
        <menus.MenuItem on.click={await Server.people.set_role(person.id, role)}>
          "Make {role.name}"
        </menus.MenuItem>
      }
      <menus.MenuItem
        on.click={await Server.people.set_disabled(person.id, not person.is_disabled)}
      >
        if person.is_disabled { "Let back in" } else { "Mark as left" }
      </menus.MenuItem>
      if person.is_invited {
        <menus.MenuItem on.click={await Server.people.withdraw(person.id)}>
          "Withdraw invitation"
        </menus.MenuItem>
      }
    </menus.Menu>
  </li>
}
