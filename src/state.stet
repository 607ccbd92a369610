// What the server saves. Rows are held in memory, and each change is synced to a log on disk before
// the reply is sent. rules.stet says which changes may be saved.
import time { Date }
import server/members
import server/private_rows { Private, Reader }
import server/saved_state
import server/store
import ./entry { Entry, Note, Pair }
import ./handover { Handover, History }
import ./offer { Offer }
import ./roles { Role }
import ./rules
import ./standing { Today }
import ./terms { DatedTerms, Terms }

// Any name that has ever been saved fits this. names.stet says what a new one has to pass.
pub type UserName = Text
  where not it.is_blank() and it.char_count() <= 100, "Enter a name of up to 100 characters."

// Entries are shared, so they're all private to this one made-up owner. access.stet decides who
// may look inside each.
pub const log_keeper = "the log"

pub data EntryIndexes {
  pair: store.Index<(Text, Text)>,
  person: store.Index<Text>,
  help: store.Index<(Text, Date)>,
}

pub EntryIndexes is store.Indexes<Text, Private<Entry>> {
  fn add_keys(edit self, _id: Text, stored: Private<Entry>) {
    saved = stored.read_for_index(@pair)
    Pair { apprentice_id, stylist_id } = saved.pair
    @pair.add((apprentice_id, stylist_id))
    @person.add(apprentice_id)
    @person.add(stylist_id)
    if saved.kind is :help { @help.add((apprentice_id, saved.facts.day)) }
  }
}

// A pair has one open offer at most.
pub data OfferIndexes { pair: store.Index<(Text, Text)> }

pub OfferIndexes is store.Indexes<Text, Offer> {
  fn add_keys(edit self, _id: Text, open: Offer) {
    @pair.add_unique((open.pair.apprentice_id, open.pair.stylist_id))
  }
}

pub data HandoverIndexes { apprentice: store.Index<Text> }

pub HandoverIndexes is store.Indexes<Text, Handover> {
  fn add_keys(edit self, _id: Text, done: Handover) { @apprentice.add(done.pair.apprentice_id) }
}

pub type State {
  // By user id. Show these to others, and not email addresses.
  pub names: store.Table<Text, UserName> = store.Table(),
  pub terms: store.Table<Text, DatedTerms> = store.Table(),  // oldest first
  pub entries: store.Table<Text, Private<Entry>, store.InMemory, EntryIndexes> = store.Table(),
  // What an apprentice would like to learn next, by their id and then the stylist's.
  pub wishes: store.Table<(Text, Text), Note> = store.Table(),
  pub offers: store.Table<Text, Offer, store.InMemory, OfferIndexes> = store.Table(),
  // A handover's id is made at the second agreement, so it has its place among the entries' ids.
  pub handovers: store.Table<Text, Handover, store.InMemory, HandoverIndexes> = store.Table(),
}

pub State is store.Tables

pub fn State.name_of(self, id: Str) -> UserName {
  @names.get(id) else panic("a name is saved with each account, and never removed")
}

pub fn State.current_terms(self) -> Terms? { @terms.all().values().last()?.terms }

// The date at the salon, which isn't known until there are terms.
pub fn State.date_at(self, now: Moment) -> Date? { (try @current_terms()).date_at(now) }

pub fn State.today(self, now: Moment) -> Today? {
  // Every count goes by the newest terms, and by the date in their time zone.
  spec newest = @terms.entries().last().map(row => row.1.terms)
  claim result?.date == newest?.date_at(now)
  claim if result is some(found) {
    newest?.rate() == found.rate and newest?.days_to_teach == found.days_to_teach
  }

  current = try @current_terms()
  Today {
    date: try current.date_at(now),
    rate: current.rate(),
    days_to_teach: current.days_to_teach,
  }
}

pub fn State.history_of(self, apprentice_id: Str) -> History {
  // These are all of theirs and nobody else's, oldest first.
  claim every row in result {
    @handovers.row(row.0) == row.1 and row.1.pair.apprentice_id == apprentice_id
  }

  claim every id: Text {
    if @handovers.row(id) is some(done) and done.pair.apprentice_id == apprentice_id {
      result.has((id, done))
    }
  }

  claim every i in 1..result.size { result[i - 1].0 < result[i].0 }

  @handovers.all_with_key(it => it.apprentice, Text(apprentice_id)).to_list()
}

// Whether this pair has ever given or taken lessons.
pub fn State.has_handover(self, pair: Pair) -> Bool {
  claim result == @handovers.entries().any(row => row.1.is_of(pair))

  @history_of(pair.apprentice_id).any(row => row.1.is_of(pair))
}

pub fn State.put_entry(edit self, id: Str, take saved: Entry) {
  @entries.put(id, Private(log_keeper, saved))
}

pub const database = saved_state.Database<State>.new()

// Users sign in with an email address that they've shown is theirs. Their session is in a cookie.
pub const store_options: saved_state.Options = saved_state.Options {
  members: members.Options {
    token_transport: :cookie,
    names: :confirmed_emails,
    // So that an owner who leaves can be removed by another.
    top_role: Role.owner.rank,
  },
}

pub State is saved_state.Stored {
  keeps_members = true
  keeps_jobs = true
  staff_role = Role.owner.rank  // The lowest rank for an export that takes `Staff`.

  // This runs after every change, whichever mutation, job or sign-up made it. If a rule is broken,
  // nothing is saved.
  fn rules(before: State, after: State, edit tx: saved_state.Tx) {
    // A new table won't compile until it's listed here. Give it its rules too.
    State { names: _, terms: _, wishes: _, entries, offers: _, handovers: _ } = after

    rules.for_names(before, after, edit tx)
    rules.for_terms(before, after, edit tx)
    rules.for_wishes(before, after, edit tx)

    // An entry under any other owner would escape the rules below, and be left out of every count.
    // This function needs a `proved require` of its own, to pass on those in rules.stet.
    can_open = entries.all_new_values(before.entries, row => row.owner, id => id == log_keeper)
    kept_keeper = tx.keeps_rule("every entry belongs to the log", can_open)
    proved require kept_keeper

    reader = private_rows.read_as(log_keeper)
    rules.for_authors(before, after, reader, edit tx)
    rules.for_days_and_rates(before, after, reader, edit tx)
    rules.for_reviews(before, after, reader, edit tx)

    rules.for_offers(before, after, edit tx)
    rules.for_handovers(before, after, edit tx)
  }
}

pub fn opened(row: Private<Entry>?, reader: Reader) -> Entry? {
  stored = try row
  copy (try stored.read(reader))
}

// The rules, and the claims about saved entries, see an entry only through `opened`.
pub proof fn opens_what_was_saved(saved: Entry) {
  claim opened(Private(log_keeper, saved), private_rows.read_as(log_keeper)) == saved
}
