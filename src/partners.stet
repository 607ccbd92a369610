// Whom a person can log an entry with.
import server/backend { User }
import server/members { Member }
import ./roles { Role }
import ./shown { Person }
import ./state { database, State }

export query list(user: User) -> List<Person> {
  (db, role) = (database.state(), roles.with_rank(user.role))
  database.members()
    .list().items
    .filter(other => is_partner(db, user.id, role, other))
    .map(other => Person(db, other.id))
    .sorted_by(person => person.name[..])
}

pub fn is_partner(db: State, own_id: Str, role: Role, other: Member) -> Bool {
  if other.disabled { return false }
  is_apprentice = roles.with_rank(other.role) is :apprentice
  if role is :apprentice { return not is_apprentice }

  // An apprentice who has become a stylist may still be owed lessons.
  is_apprentice or db.entries.count_by(it => it.pair, (other.id, Text(own_id))) > 0
}
