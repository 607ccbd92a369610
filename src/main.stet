// Starts the server, which embeds the built page. Its settings are HOST, PORT, HOSTS, DATA,
// STET_BEHIND_PROXY, OWNER_EMAIL, OWNER_PASSWORD and those in mail_settings.stet.

import cores
import settings
import system
import server/backend
import server/built_page
import server/compression
import server/config
import server/earlier_pages
import server/http
import server/private_rows
import server/saved_state
import ./access
import ./ledger
import ./people
import ./routes
import ./saved_ledger
import ./shared_board
import ./state { database }

// Nothing else can look inside a saved entry. Each of these has a reason to.
claim never uses private_rows.read_as except [
  // It gives an entry only to its pair and to owners.
  access.readable,
  // It dates a pair's handed lessons, for someone who may read that pair's log.
  access.handed_for,
  // It adds up the caller's own help for a day.
  access.own_help_on,
  // It tells an offer's taker only whether the giver's log has put that out of date.
  access.obstacle_to,
  // Everyone may see which lessons are overdue.
  shared_board.overdue,
  // The rules see every change, and only say whether it may be saved.
  state.State.rules,
]

// A ledger that was put together anywhere else could leave out the handovers. `handed` only makes
// one to date the lessons that were earned in it.
claim never uses ledger.Ledger.new except [
  access.ledger_of,
  saved_ledger.from_log,
  saved_ledger.handed,
]

fn main() {
  system.private_file_modes()  // so that this machine's other users can't read what it saves
  host = settings.host("HOST") else "127.0.0.1"
  port = settings.port("PORT") else 8080
  routes.config().validate(host)  // so that a bad setting stops it before it upgrades the data
  var page = built_page.load()
  with saved_state.Store = database.open(state.store_options) {
    // After a deploy, a returning visitor then downloads only what has changed in the scripts.
    earlier_pages.remember(edit page, database.upload_folder().path)
    people.add_first_owner()

    // Up to four cores serve requests. They share what's provided above, and each has its own
    // copy of anything that's created inside this call (stet doc SERVICE.cores).
    cores.each(config.core_count(port), _ => {
      http.serve(
        host,
        port,
        routes.config(),
        routes.identify,
        backend.error_response,
        store: database.upkeep(),
        router => {
          routes.add(edit router)

          router.public_page("GET /*", page)
          router.health("/healthz", () => true)
        },
        order: compression.Gzipped(),
      )
    })
  }
}
