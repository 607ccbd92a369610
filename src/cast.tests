// The people in the scenes, and shorthand for what they do.
import calls { Edit, ExportCall, Seen }
import test_tabs { BrowserTab }
import time { Date }
import server/scenarios {
  Checkpoint, TestClient, anonymous, as_user, becomes_true, checkpoint, last_as_reply,
}
import ./account
import ./entries
import ./entry { Kind, Note, Reason }
import ./home
import ./offers { OpenOffer, Proposal }
import ./pairs { Summary }
import ./people
import ./reset
import ./roles { Role }
import ./salon
import ./shown { Count, Details, Record }
import ./terms { HoursPerLesson, Terms, february, terms_of }

pub data Actor { client: TestClient, id: Text, logs: Kind }

pub fn email_of(name: Str) -> Text { "{name.lower_ascii()}@example.com" }

// The settings in `play` add an owner, who is `signed_in("owner")`.
pub fn signed_in(name: Str) -> TestClient {
  signing_in = Server.account.sign_in(email_of(name), "a-password")
  as_user(name).with_login(anonymous().post_call(signing_in))
}

pub fn sign_in_by_form(tab: BrowserTab, name: Str, password: Str) {
  tab.type("Email", email_of(name))
  tab.type("Password", password)
  tab.click("Sign in")
}

// Returns the code in the newest mail to them, which starts with that or with a link that ends in
// it.
pub fn mailed_code(name: Str, since: Checkpoint) -> Text {
  to_them: Text = "MAIL {email_of(name)}"
  expect becomes_true(20s, () => not since.outgoing_calls(to_them).is_empty())
  line = copy last_as_reply(since.outgoing_calls(to_them)).body.lines()[0]
  Text(line.cut('#').1 else line)
}

// Returns someone whom the owner has invited, and their account's id.
pub fn invited(name: Str, role: Role = :apprentice) -> (TestClient, Text) {
  (owner, since) = (signed_in("owner"), checkpoint())
  owner.send(Server.people.invite(name, email_of(name), role))
  anonymous().send(Server.reset.set_password(mailed_code(name, since), "a-password"))
  (signed_in(name), id_of(owner, name))
}

// The id of whoever has the address `email_of(name)`, however it was capitalized.
pub fn id_of(owner: TestClient, name: Str) -> Text {
  everyone = owner.send(Server.people.list())
  copy (everyone.first_where(it => it.email.lower_ascii() == email_of(name))
    else panic("not listed")).id
}

pub fn hired(name: Str, role: Role) -> Actor {
  (client, id) = invited(name, role)
  Actor { client, id, logs: if role is :apprentice { :help } else { :lesson } }
}

// Returns the owner, the apprentice Ann and the stylist Sam. That many hours earn a lesson, which
// is overdue after 14 days. A scene starts on March 1, 2027.
pub fn open_salon(hours: HoursPerLesson = 10.0) -> (Actor, Actor, Actor) {
  client = signed_in("owner")
  client.send(Server.salon.set_first_terms(terms_of(hours)))
  owner = Actor { id: id_of(client, "owner"), client, logs: :lesson }
  (owner, hired("Ann", :apprentice), hired("Sam", :stylist))
}

pub data Salon { owner: Actor, ann: Actor, bea: Actor, sam: Actor, tess: Actor, uma: Actor }

// As `open_salon`, with the apprentice Bea and the stylists Tess and Uma too.
pub fn full_salon() -> Salon {
  (owner, ann, sam) = open_salon()
  (bea, tess, uma) = (hired("Bea", :apprentice), hired("Tess", :stylist), hired("Uma", :stylist))
  Salon { owner, ann, bea, sam, tess, uma }
}

// Sam owes Ann up to three lessons, since February 1, 10 and 20. The third leaves two hours over.
pub fn sam_owes(count: Int) -> Salon {
  opened = full_salon()
  for (day, minutes) in [(1, 600), (10, 600), (20, 720)][..count] {
    agreed(opened.ann, opened.sam, lasting(minutes, february(day)))
  }

  opened
}

pub fn changing_terms(from: Terms, to: Terms) -> ExportCall<Terms> {
  Server.salon.change_terms(Edit.of(from, to))
}

// The owner changes the terms from whatever they are now.
pub fn set_terms(owner: Actor, chosen: Terms) {
  current = copy owner.client.send(Server.salon.history())[0].terms
  _ = owner.client.send(changing_terms(current, chosen))
}

pub fn lasting(minutes: Count, day: Date, note: Note = "") -> Details {
  Details { day, hours: none, minutes, note }
}

pub fn logging(author: Actor, partner: Actor, details: Details) -> ExportCall<Record> {
  Server.entries.log(author.logs, details, partner.id)
}

pub fn logged(author: Actor, partner: Actor, details: Details) -> Record {
  author.client.send(logging(author, partner, details))
}

pub fn records(reader: Actor, apprentice: Actor, stylist: Actor) -> List<Record> {
  reader.client.send(Server.entries.of_pair(apprentice.id, stylist.id)).map(it => it.record)
}

pub fn confirming(record: Record) -> ExportCall<()> { Server.entries.confirm(Seen.of(record)) }

pub fn confirming_all(batch: List<Record>) -> ExportCall<()> {
  Server.entries.confirm_all(Seen.of(batch))
}

// Logs an entry, and has the other person confirm it.
pub fn agreed(author: Actor, partner: Actor, details: Details) {
  partner.client.send(confirming(logged(author, partner, details)))
}

pub fn changing(record: Record, details: Details) -> ExportCall<Details> {
  Server.entries.change(record.id, Edit.of(record.details, details))
}

pub fn questioning(record: Record, reason: Reason = "Was it?") -> ExportCall<()> {
  Server.entries.question(Seen.of(record), reason)
}

pub fn deleting(record: Record) -> ExportCall<()> { Server.entries.delete(Seen.of(record)) }

pub fn summary(reader: Actor, apprentice: Actor, stylist: Actor) -> Summary {
  reader.client.send(Server.pairs.one(apprentice.id, stylist.id)).summary
}

// The day that each lesson has been owed since.
pub fn owes(stylist: Actor, apprentice: Actor) -> List<Date> {
  summary(apprentice, apprentice, stylist).owed.map(it => it.since)
}

pub fn open_pair(reader: Actor, apprentice: Actor, stylist: Actor) -> BrowserTab {
  reader.client.open_tab("/pairs/{apprentice.id}/{stylist.id}")
}

pub fn offering(apprentice: Actor, giver: Actor, count: Int, taker: Actor) -> ExportCall<Proposal> {
  Server.offers.make(apprentice.id, giver.id, count, taker.id)
}

pub fn agreeing(seen: Proposal) -> ExportCall<()> { Server.offers.agree(Seen.of(seen)) }
pub fn declining(seen: Proposal) -> ExportCall<()> { Server.offers.decline(Seen.of(seen)) }
pub fn withdrawing(seen: Proposal) -> ExportCall<()> { Server.offers.withdraw(Seen.of(seen)) }

// The giver offers that many lessons, and the apprentice and the taker agree.
pub fn hand_over(apprentice: Actor, giver: Actor, count: Int, taker: Actor) {
  made = giver.client.send(offering(apprentice, giver, count, taker))
  apprentice.client.send(agreeing(made))
  taker.client.send(agreeing(made))
}

pub fn open_offer(reader: Actor, apprentice: Actor, giver: Actor) -> OpenOffer? {
  reader.client.send(Server.offers.of_pair(apprentice.id, giver.id))
}

pub fn on_first_screen(reader: Actor) -> List<OpenOffer> {
  reader.client.send(Server.home.overview()).offers
}
