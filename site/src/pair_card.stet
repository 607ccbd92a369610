// How things stand with one other person. The whole card is a link to the pair's screen.
import avatar { Avatar }
import icons { Icon }
import ../../src/pairs { Summary }
import ./pair_links
import ./tally { Comb, Tickets }
import ./wish { Wish }
import ./words

pub view PairCard(summary: Summary, own_id: Str) {
  live is_apprentice = summary.apprentice.id == own_id
  live other = if @is_apprentice { summary.stylist } else { summary.apprentice }

  <li class="card pair-card">
    <div class="row">
      <Avatar name={@other.name}/>
      <a href={pair_links.address(summary.apprentice.id, summary.stylist.id)}>{@other.name}</a>
      if summary.who_left is not none { <span class="badge">"Has left"</span> }
      <Icon name={icons.chevron_right} class="end muted"/>
    </div>
    if summary.owed.first() is some(oldest) {
      verb = if @is_apprentice { "Owes you" } else { "You owe" }
      <hgroup>
        <h3>"{verb} {words.lessons(summary.owed.size)}"</h3><p>{words.since(oldest)}</p>
      </hgroup>
      <Tickets owed={summary.owed}/>
    } else {
      <hgroup><h3>"No lessons owed"</h3><p>{words.nothing_owed(summary)}</p></hgroup>
    }
    <Wish summary={summary}/>
    <Comb summary={summary}/>
  </li>
}
