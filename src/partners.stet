// Whom a person can log an entry with.
import time { Date }
import server/backend { Now, User }
import server/members { Member }
import ./entry { Kind, Pair }
import ./roles { Role }
import ./shown { Person }
import ./state { database, State }

// What the form for a new entry offers this person.
pub data Choices { own_id: Text, kind: Kind, today: Date, partners: List<Person> }

// Nothing can be logged until there are terms, so this is none until then.
export query choices(user: User, now: Now) -> Choices? {
  (db, role) = (database.state(), roles.with_rank(user.role))
  everyone = database.members().list().items
  partners = everyone.filter(other => is_partner(db, user.id, role, other))
  Choices {
    own_id: user.id,
    kind: if role is :apprentice { :help } else { :lesson },
    today: try db.date_at(now),
    partners: partners.map(other => Person(db, other.id)).sorted_by(person => person.name[..]),
  }
}

pub fn is_partner(db: State, own_id: Str, role: Role, other: Member) -> Bool {
  if other.disabled { return false }
  is_apprentice = roles.with_rank(other.role) is :apprentice
  if role is :apprentice { return not is_apprentice }

  // An apprentice who has become a stylist may still be owed lessons.
  is_apprentice
    or db.entries.count_by(it => it.pair, (other.id, Text(own_id))) > 0
    or db.has_handover(Pair { apprentice_id: other.id, stylist_id: own_id })
}
