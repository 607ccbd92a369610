// The drawings of how a pair stands: a ticket for each lesson owed, and a comb that fills up.
import locale
import time { Date }
import ../../share/lengths
import ../../src/pairs { Summary }
import ../../src/standing { Wait }

const most_tickets = 6

pub view Tickets(owed: List<Wait>) {
  <ul class="tickets" aria-label="Lessons owed, oldest first">
    for i, wait in owed[..min(owed.size, most_tickets)] key i {
      <li class="ticket" class.late={wait.is_overdue}>
        <strong>{locale.date(wait.since, :month_and_day)}</strong>
        <small>
          if wait.is_overdue { "Overdue" } else { "Owed" }
        </small>
        if wait.is_taken_over { <small>"Taken over"</small> }
      </li>
    }
    if owed.size > most_tickets { <li class="muted">"and {owed.size - most_tickets} more"</li> }
  </ul>
}

// Every one is drawn, since someone is agreeing to them all.
pub view DateTickets(dates: List<Date>) {
  <ul class="tickets" aria-label="Lessons offered, oldest first">
    for i, day in dates key i {
      <li class="ticket">
        <strong>{locale.date(day, :month_and_day)}</strong><small>{day.year}</small>
      </li>
    }
  </ul>
}

pub view Comb(summary: Summary) {
  live to_go = summary.rate - summary.leftover

  <div class="toward">
    <div class="comb" aria-hidden="true">
      <div style.width="{min(100, summary.leftover * 100 / summary.rate)}%"></div>
    </div>
    <p>
      <span>"{lengths.in_words(summary.leftover)} toward the next"</span>
      // There can be minutes to spare if the owner has just lowered the rate.
      <span>
        if @to_go > 0 { "{lengths.in_words(@to_go)} to go" } else { "Any more help earns it" }
      </span>
    </p>
  </div>
}
