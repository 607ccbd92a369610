// Who is still at the salon, and who can teach. Both the screens and the refusals go by this.
import server/members { Members }
import ./entry { Pair }
import ./roles
import ./state { State }

// Someone whose invitation was withdrawn has no account, and counts as having left.
pub fn has_left(accounts: Members, id: Str) -> Bool { accounts.get(id)?.disabled else true }

// Whether they're a stylist or an owner, and still at the salon.
pub fn can_teach(accounts: Members, id: Str) -> Bool {
  accounts.get(id) is some(it) and not it.disabled and roles.with_rank(it.role) is not :apprentice
}

// The name of someone in the pair who can no longer sign in.
pub fn who_left(db: State, accounts: Members, pair: Pair) -> Text? {
  for id in [pair.apprentice_id, pair.stylist_id] {
    if has_left(accounts, id) { return db.name_of(id) }
  }

  none
}
