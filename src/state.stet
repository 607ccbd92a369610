// What the server saves, and the rules that it follows. Rows are held in memory, and each change is
// synced to a log on disk before the reply is sent.
import time { Date }
import unicode
import server/members
import server/private_rows { Private, Reader }
import server/saved_state
import server/store
import ./day_total
import ./entry { Entry, Note, Pair }
import ./entry_rules { Change }
import ./handover { Handover, History }
import ./handover_rules
import ./logbook
import ./names { is_plain, is_taken }
import ./offer { Offer, OfferChange }
import ./roles { Role }
import ./standing { Today }
import ./terms { DatedTerms, Terms }

// Any name that has ever been saved fits this. names.stet says what a new one has to pass.
pub type UserName = Text
  where not it.is_blank() and it.char_count() <= 100, "Enter a name of up to 100 characters."

// Entries are shared, so they're all private to this one made-up owner. access.stet decides who
// may look inside each.
pub const log_keeper = "the log"

pub data EntryIndexes {
  pair: store.Index<(Text, Text)>,
  person: store.Index<Text>,
  help: store.Index<(Text, Date)>,
}

pub EntryIndexes is store.Indexes<Text, Private<Entry>> {
  fn add_keys(edit self, _id: Text, stored: Private<Entry>) {
    saved = stored.read_for_index(@pair)
    Pair { apprentice_id, stylist_id } = saved.pair
    @pair.add((apprentice_id, stylist_id))
    @person.add(apprentice_id)
    @person.add(stylist_id)
    if saved.kind is :help { @help.add((apprentice_id, saved.facts.day)) }
  }
}

// A pair has one open offer at most.
pub data OfferIndexes { pair: store.Index<(Text, Text)> }

pub OfferIndexes is store.Indexes<Text, Offer> {
  fn add_keys(edit self, _id: Text, open: Offer) {
    @pair.add_unique((open.pair.apprentice_id, open.pair.stylist_id))
  }
}

pub data HandoverIndexes { apprentice: store.Index<Text> }

pub HandoverIndexes is store.Indexes<Text, Handover> {
  fn add_keys(edit self, _id: Text, done: Handover) { @apprentice.add(done.pair.apprentice_id) }
}

pub type State {
  // By user id. Show these to others, and not email addresses.
  pub names: store.Table<Text, UserName> = store.Table(),
  pub terms: store.Table<Text, DatedTerms> = store.Table(),  // oldest first
  pub entries: store.Table<Text, Private<Entry>, store.InMemory, EntryIndexes> = store.Table(),
  // What an apprentice would like to learn next, by their id and then the stylist's.
  pub wishes: store.Table<(Text, Text), Note> = store.Table(),
  pub offers: store.Table<Text, Offer, store.InMemory, OfferIndexes> = store.Table(),
  // A handover's id is made at the second agreement, so it has its place among the entries' ids.
  pub handovers: store.Table<Text, Handover, store.InMemory, HandoverIndexes> = store.Table(),
}

pub State is store.Tables

pub fn State.name_of(self, id: Str) -> UserName {
  @names.get(id) else panic("a name is saved with each account, and never removed")
}

pub fn State.current_terms(self) -> Terms? { @terms.all().values().last()?.terms }

// The date at the salon, which isn't known until there are terms.
pub fn State.date_at(self, now: Moment) -> Date? { (try @current_terms()).date_at(now) }

pub fn State.today(self, now: Moment) -> Today? {
  // Every count goes by the newest terms, and by the date in their time zone.
  spec newest = @terms.entries().last().map(row => row.1.terms)
  claim result?.date == newest?.date_at(now)
  claim if result is some(found) {
    newest?.rate() == found.rate and newest?.days_to_teach == found.days_to_teach
  }

  current = try @current_terms()
  Today {
    date: try current.date_at(now),
    rate: current.rate(),
    days_to_teach: current.days_to_teach,
  }
}

pub fn State.history_of(self, apprentice_id: Str) -> History {
  // These are all of theirs and nobody else's, oldest first.
  claim every row in result {
    @handovers.row(row.0) == row.1 and row.1.pair.apprentice_id == apprentice_id
  }

  claim every id: Text {
    if @handovers.row(id) is some(done) and done.pair.apprentice_id == apprentice_id {
      result.has((id, done))
    }
  }

  claim every i in 1..result.size { result[i - 1].0 < result[i].0 }

  @handovers.all_with_key(it => it.apprentice, Text(apprentice_id)).to_list()
}

// Whether this pair has ever given or taken lessons.
pub fn State.has_handover(self, pair: Pair) -> Bool {
  claim result == @handovers.entries().any(row => row.1.is_of(pair))

  @history_of(pair.apprentice_id).any(row => row.1.is_of(pair))
}

pub fn State.put_entry(edit self, id: Str, take saved: Entry) {
  @entries.put(id, Private(log_keeper, saved))
}

pub const database = saved_state.Database<State>.new()

// Users sign in with an email address that they've shown is theirs. Their session is in a cookie.
pub const store_options: saved_state.Options = saved_state.Options {
  members: members.Options {
    token_transport: :cookie,
    names: :confirmed_emails,
    // So that an owner who leaves can be removed by another.
    top_role: Role.owner.rank,
  },
}

pub State is saved_state.Stored {
  keeps_members = true
  keeps_jobs = true
  staff_role = Role.owner.rank  // The lowest rank for an export that takes `Staff`.

  // This runs after every change, whichever mutation, job or sign-up made it. If a rule is broken,
  // nothing is saved. Each `proved require` shows that no mutation can break one.
  fn rules(before: State, after: State, edit tx: saved_state.Tx) {
    // A new table won't compile until it's listed here. Give it a rule, or write `name: _`.
    State { names, terms: history, entries, wishes, offers, handovers } = after

    only_own_name = names.all_changes(before.names, (member_id, _, _) => member_id == tx.user_id)
    tx.guard_rule(
      "only the owner can set someone else's name",
      only_own_name or tx.role >= Role.owner.rank,
    )

    stays_theirs = names.all_changes(before.names, (member_id, old_name, _) => {
      old_name is none or member_id == tx.user_id
    })

    kept_names = tx.keeps_rule("once someone has a name, only they change it", stays_theirs)
    proved require kept_names

    names_are_free = names.all_changes(before.names, (member_id, _, new_name) => {
      name = new_name else return true
      not is_taken(after, tx.members, member_id, name)
    })

    tx.guard_rule("nobody is given a name that someone at the salon has", names_are_free)

    are_plain = names.all_new_values(before.names, name => name, name => is_plain(name))
    tx.guard_rule("nobody is given a name that hides something", are_plain)

    only_owner_sets_terms = history.all_changes(before.terms, (_, old_terms, _) => {
      old_terms is none and tx.role >= Role.owner.rank
    })

    kept_terms =
      tx.keeps_rule("only the owner sets terms, and past ones stay", only_owner_sets_terms)
    proved require kept_terms

    begin_today = history.all_changes(before.terms, (_, _, new_terms) => {
      dated = new_terms else return true
      dated.terms.date_at(tx.now) == dated.since
    })

    kept_beginning = tx.keeps_rule("terms begin on the day that they're set", begin_today)
    proved require kept_beginning

    only_own_wishes = wishes.all_changes(before.wishes, (ids, _, _) => ids.0 == tx.user_id)
    kept_wishes =
      tx.keeps_rule("only the apprentice says what they'd like to learn", only_own_wishes)
    proved require kept_wishes

    // An entry under any other owner would escape the rules below, and be left out of every count.
    can_open = entries.all_new_values(before.entries, row => row.owner, id => id == log_keeper)
    kept_keeper = tx.keeps_rule("every entry belongs to the log", can_open)
    proved require kept_keeper

    reader = private_rows.read_as(log_keeper)
    role = roles.with_rank(tx.role)

    by_author = all_changes(before, after, reader, it => it.is_written_by_author(tx.user_id))
    kept_author = tx.keeps_rule("only its author logs, edits or deletes an entry", by_author)
    proved require kept_author

    fits_role = all_changes(before, after, reader, it => it.fits_role(role))
    kept_role = tx.keeps_rule("apprentices log help to others, and stylists lessons", fits_role)
    proved require kept_role

    has_come = all_changes(before, after, reader, it => it.is_not_ahead_of(before.date_at(tx.now)))
    kept_day = tx.keeps_rule("nothing is logged for a day that hasn't come", has_come)
    proved require kept_day

    is_recent =
      all_changes(before, after, reader, it => it.is_not_long_before(before.date_at(tx.now)))
    kept_year = tx.keeps_rule("nothing is logged for a day more than 364 days back", is_recent)
    proved require kept_year

    fits_day = all_changes(before, after, reader, it => {
      (apprentice_id, day) = it.day_of_written_help() else return true
      total = day_total.help_on(after, apprentice_id, day)
      total <= 24 * 60 or total <= day_total.help_on(before, apprentice_id, day)
    })

    kept_hours = tx.keeps_rule("no change adds to a day's help and leaves over 24 hours", fits_day)
    proved require kept_hours

    past_terms = before.terms.all().values()
    takes_rate = all_changes(before, after, reader, it => it.takes_rate_of_new_day(past_terms))
    kept_new_rate = tx.keeps_rule("a new or moved entry takes the rate of its day", takes_rate)
    proved require kept_new_rate

    keeps_rate = all_changes(before, after, reader, it => it.keeps_rate_of_same_day())
    kept_old_rate = tx.keeps_rule("an entry that keeps its day keeps its rate", keeps_rate)
    proved require kept_old_rate

    by_other = all_changes(before, after, reader, it => it.is_reviewed_by_other(tx.user_id))
    kept_review = tx.keeps_rule("only the other person confirms or questions an entry", by_other)
    proved require kept_review

    is_waiting = all_changes(before, after, reader, it => it.waits_if_written())
    kept_waiting = tx.keeps_rule("a new or edited entry is unconfirmed", is_waiting)
    proved require kept_waiting

    stands = all_changes(before, after, reader, it => it.keeps_confirmation(tx.user_id))
    kept_confirmation = tx.keeps_rule("a confirmation can't be taken back", stands)
    proved require kept_confirmation

    is_owner = tx.role >= Role.owner.rank
    by_giver = all_offers(before, after, it => it.is_made_by_giver_or_owner(tx.user_id, is_owner))
    kept_maker = tx.keeps_rule("only the giver or an owner offers lessons, to another", by_giver)
    proved require kept_maker

    is_own_answer = all_offers(before, after, it => it.only_adds_own_agreement(tx.user_id))
    kept_offer = tx.keeps_rule("an offer only changes by one's own agreement", is_own_answer)
    proved require kept_offer

    by_right = all_offers(before, after, it => it.is_ended_by_right(tx.user_id, is_owner))
    kept_ending = tx.keeps_rule("only those asked, its maker or an owner end an offer", by_right)
    proved require kept_ending

    is_final = handovers.all_old_rows(before.handovers, _ => false)
    kept_handovers = tx.keeps_rule("a handover is final", is_final)
    proved require kept_handovers

    both_agreed = handovers.all_changes(before.handovers, (_, _, added) => {
      done = added else return true
      open = before.offers.get(done.offer_id) else return false
      open.is_completed_by(tx.user_id) and done.carries_out(open) and not offers.has(done.offer_id)
    })

    kept_agreement = tx.keeps_rule("lessons change hands only as both have agreed", both_agreed)
    proved require kept_agreement

    none_waiting = handovers.all_changes(before.handovers, (_, _, added) => {
      done = added else return true
      not logbook.has_waiting_lesson(after, done.pair)
    })

    kept_taught = tx.keeps_rule("a handover waits for the giver's waiting lesson", none_waiting)
    proved require kept_taught

    owed_the_same = handovers.all_changes(before.handovers, (_, _, added) => {
      done = added else return true
      handover_rules.keeps_what_is_owed(before, after, done)
    })

    tx.guard_rule("a handover never makes, loses or redates a lesson", owed_the_same)
  }
}

// Whether every entry that was logged, changed or deleted passes a test.
fn all_changes(before: State, after: State, reader: Reader, is_fine: fn(Change) -> Bool) -> Bool {
  after.entries.all_changes(before.entries, (_, old_row, new_row) => {
    is_fine(Change { before: opened(old_row, reader), after: opened(new_row, reader) })
  })
}

// Whether every offer that was made, changed or ended passes a test.
fn all_offers(before: State, after: State, is_fine: fn(OfferChange) -> Bool) -> Bool {
  after.offers.all_changes(before.offers, (_, was, now) => {
    is_fine(OfferChange { before: was, after: now })
  })
}

pub fn opened(row: Private<Entry>?, reader: Reader) -> Entry? {
  stored = try row
  copy (try stored.read(reader))
}

// The rules, and the claims about saved entries, see an entry only through `opened`.
pub proof fn opens_what_was_saved(saved: Entry) {
  claim opened(Private(log_keeper, saved), private_rows.read_as(log_keeper)) == saved
}
