// The board of overdue lessons, which the whole salon sees, and below it the help that's held up.
import avatar { Avatar }
import icons { Icon }
import ../../src/waiting { Overdue }
import ./held_up_list { HeldUpList }
import ./layout { Shell }
import ./pair_links
import ./tally { Tickets }
import ./words

view OverdueScreen() at "/overdue" in Shell {
  live board = await Server.waiting.overdue()
  live held_up = await Server.waiting.held_up_help()

  <title>"Overdue lessons"</title>
  <hgroup>
    <h1>"Overdue lessons"</h1>
    <p>"Earned, and not taught in the time that was promised. Everyone at the salon sees this."</p>
  </hgroup>
  if @board.is_empty() {
    <div class="empty"><Icon name={icons.sparkles}/><p>"No lesson is overdue."</p></div>
  }
  <ul class="cards">
    for overdue in @board key pair_links.key_of(overdue.apprentice.id, overdue.stylist.id) {
      <OverdueCard overdue={overdue}/>
    }
  </ul>
  if not @held_up.is_empty() { <HeldUpList held_up={@held_up}/> }
}

view OverdueCard(overdue: Overdue) {
  live apprentice = overdue.apprentice
  live stylist = overdue.stylist

  <li class="card overdue">
    <div class="row">
      <Avatar name={@stylist.name}/>
      <Icon name={icons.arrow_right} class="muted"/>
      <Avatar name={@apprentice.name}/>
      if overdue.who_left is some(name) { <span class="badge">"{name} has left"</span> }
      if overdue.may_open {
        <a class="end" href={pair_links.address(@apprentice.id, @stylist.id)}>"Open the log"</a>
      }
    </div>
    <hgroup>
      <h2>"{@stylist.name} owes {@apprentice.name}"</h2>
      if overdue.waits.first() is some(oldest) { <p>{words.since(oldest)}</p> }
    </hgroup>
    <Tickets owed={overdue.waits}/>
  </li>
}
