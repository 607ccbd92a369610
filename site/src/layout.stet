// What the screens share.
import avatar { Avatar }
import icons { Icon }
import router
import widgets/dialog
import widgets/menus
import widgets/toasts
import ../../src/account
import ./entry_forms { Editor }
import ./sign_in { SignInAgain }

// Goes around every screen.
pub view Layout(children: view()) {
  <title>"Lessons Owed"</title>
  if Server.session_ended { <SignInAgain/> }

  // An invisible screen keeps its typing and its scroll position.
  <div class.signed-out={Server.session_ended}>children()</div>

  // The last title wins, and the screen's may be private.
  if Server.session_ended { <title>"Sign in again"</title> }
}

// Goes around the screens that need no account.
pub view Doorstep(children: view()) in Layout {
  <main class="flow narrow">children()</main>
}

// Goes around the screens that need an account.
pub view Shell(children: view()) in Layout {
  live me = await Server.account.me()

  task live { await Server.follow_changes() }

  <div class="shell">
    <header>
      <a class="brand" href="/"><Icon name={icons.scissors}/>"Lessons Owed"</a>
      <nav>
        <a href="/" aria-current={current("")}><Icon name={icons.house}/>"Today"</a>
        <a href="/overdue" aria-current={current("overdue")}>
          <Icon name={icons.alarm_clock}/>"Overdue"
        </a>
        if @me.role is :owner {
          <a href="/waits" aria-current={current("waits")}><Icon name={icons.hourglass}/>"Waits"</a>
        }
        <a href="/terms" aria-current={current("terms")}><Icon name={icons.handshake}/>"Terms"</a>
        if @me.role is :owner {
          <a href="/people" aria-current={current("people")}><Icon name={icons.users}/>"People"</a>
        }
      </nav>
      <menus.Menu class="ghost" aria-label="Your account">
        view label() {
          <Avatar name={@me.name}/>
          <span class="own-name">{@me.name}</span>
        }
        <menus.MenuLink href="/account">"Name and password"</menus.MenuLink>
        <menus.MenuItem on.click={Server.sign_out("/")}>"Sign out"</menus.MenuItem>
      </menus.Menu>
    </header>
    <main class="flow">children()</main>
  </div>
  <Editor/>
  <dialog.ConfirmDialog/>
  <toasts.ToastList/>
}

fn current(section: Str) -> Literal? {
  if (router.segments().first() else "") == section { "page" } else { none }
}

// An input and its label. If what's typed is refused, Stet puts the reason after the label, inside
// the div.
pub view Field(label: Str, hint: Str = "", ...input) {
  <div>
    <label>
      {label}
      <input .../>
    </label>
    if not hint.is_empty() { <small class="hint">{hint}</small> }
  </div>
}
