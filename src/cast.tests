// The people in the scenes, and shorthand for what they do.
import calls { Edit, ExportCall, Seen }
import time { Date }
import server/scenarios { TestClient }
import ./account { signed_in }
import ./entry { Kind, Note }
import ./people { id_of, invited }
import ./roles { Role }
import ./shown { Count, Details, Record }
import ./terms { terms_of }
import ./salon
import ./entries

pub data Actor { client: TestClient, id: Text, logs: Kind }

pub fn hired(name: Str, role: Role) -> Actor {
  (client, id) = invited(name, role)
  Actor { client, id, logs: if role is :apprentice { :help } else { :lesson } }
}

// Returns the owner, the apprentice Ann and the stylist Sam. Ten hours earn a lesson, which is
// overdue after 14 days. A scene starts on March 1, 2027.
pub fn open_salon() -> (Actor, Actor, Actor) {
  client = signed_in("owner")
  client.send(Server.salon.set_first_terms(terms_of(10.0)))
  owner = Actor { id: id_of(client, "owner"), client, logs: :lesson }
  (owner, hired("Ann", :apprentice), hired("Sam", :stylist))
}

pub fn lasting(minutes: Count, day: Date, note: Note = "") -> Details {
  Details { day, hours: none, minutes, note }
}

pub fn logging(author: Actor, partner: Actor, details: Details) -> ExportCall<Record> {
  Server.entries.log(author.logs, details, partner.id)
}

pub fn logged(author: Actor, partner: Actor, details: Details) -> Record {
  author.client.send(logging(author, partner, details))
}

pub fn records(reader: Actor, apprentice: Actor, stylist: Actor) -> List<Record> {
  reader.client.send(Server.entries.of_pair(apprentice.id, stylist.id)).map(it => it.record)
}

pub fn confirming(record: Record) -> ExportCall<()> { Server.entries.confirm(Seen.of(record)) }

pub fn confirming_all(batch: List<Record>) -> ExportCall<()> {
  Server.entries.confirm_all(Seen.of(batch))
}

// Logs an entry, and has the other person confirm it.
pub fn agreed(author: Actor, partner: Actor, details: Details) {
  partner.client.send(confirming(logged(author, partner, details)))
}

pub fn changing(record: Record, details: Details) -> ExportCall<Details> {
  Server.entries.change(record.id, Edit.of(record.details, details))
}
