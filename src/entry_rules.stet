// How an entry may change. rules.stet holds every mutation to each of these.
import time { Date }
import ./day_total
import ./entry { Entry }
import ./roles { Role }
import ./state { State }
import ./terms { DatedTerms }

// `before` is none for an entry that's being logged, and `after` for one that's being deleted.
pub data Change { before: Entry?, after: Entry? }

// Whether this leaves what the entry says alone, as confirming or questioning it does.
fn Change.is_review(self) -> Bool {
  @before is some(was) and @after is some(now) and was.says_the_same(now)
}

pub fn Change.is_written_by_author(self, user_id: Str) -> Bool {
  if @is_review() { return true }
  if @before is some(was) and was.author_id() != user_id { return false }
  now = @after else return true
  now.author_id() == user_id
}

pub fn Change.fits_role(self, role: Role) -> Bool {
  now = @after else return true
  if @before is some(was) { return now.pair == was.pair and now.kind == was.kind }
  now.pair.apprentice_id != now.pair.stylist_id and (now.kind is :help) == (role is :apprentice)
}

pub fn Change.is_not_ahead_of(self, today: Date?) -> Bool {
  now = @after else return true
  if @before is some(was) and was.facts.day == now.facts.day { return true }
  today is some(latest) and now.facts.day <= latest
}

pub fn Change.is_not_long_before(self, today: Date?) -> Bool {
  now = @after else return true
  if @before is some(was) and was.facts.day == now.facts.day { return true }
  today is some(latest) and now.facts.day.day_number() + 364 >= latest.day_number()
}

// Only the day of help that's being logged or edited can gain. It may stay above 24 hours, as an
// earlier version could leave it, so long as nothing is added.
pub fn Change.keeps_day_within_24_hours(self, before: State, after: State) -> Bool {
  now = @after else return true
  if now.kind is :lesson or @is_review() { return true }
  (apprentice_id, day) = (now.pair.apprentice_id, now.facts.day)
  total = day_total.help_on(after, apprentice_id, day)
  total <= 24 * 60 or total <= day_total.help_on(before, apprentice_id, day)
}

pub fn Change.takes_rate_of_new_day(self, history: [DatedTerms]) -> Bool {
  now = @after else return true
  if @before is some(was) and was.facts.day == now.facts.day { return true }
  terms.in_force(history, now.facts.day) is some(that_day) and now.facts.rate == that_day.rate()
}

// Without this, a change of terms or a corrected note could change what old help has earned.
pub fn Change.keeps_rate_of_same_day(self) -> Bool {
  (some(was), some(now)) = (@before, @after) else return true
  now.facts.day != was.facts.day or now.facts.rate == was.facts.rate
}

pub fn Change.is_reviewed_by_other(self, user_id: Str) -> Bool {
  (some(was), some(now)) = (@before, @after) else return true
  if not @is_review() or now.status == was.status { return true }
  user_id == now.reviewer_id() and user_id != now.author_id()
}

pub fn Change.waits_if_written(self) -> Bool {
  now = @after else return true
  @is_review() or now.status is :waiting
}

// Without this, a stylist could wipe out what they owe by taking a confirmation back.
pub fn Change.keeps_confirmation(self, user_id: Str) -> Bool {
  was = @before else return true
  was.status is not :confirmed or was.author_id() == user_id or @after == @before
}
