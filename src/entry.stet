// One line of the log: some help that an apprentice gave, or a lesson that a stylist taught.
import time { Date }
import ./terms { Rate }

pub const longest_hours = 16

pub type Minutes = Int where 1 <= it <= longest_hours * 60
pub type Note = Text where it.char_count() <= 200, "Keep it to 200 characters."

pub type Reason = Text
  where not it.is_blank() and it.char_count() <= 200, "Say what's wrong, in up to 200 characters."

pub data Pair { apprentice_id: Text, stylist_id: Text }

pub type Kind = help | lesson
pub type Status = waiting | questioned(Reason) | confirmed

// What its author says happened. `rate` is copied from that day's terms, so that later terms can't
// change what help has earned.
pub data Facts { day: Date, minutes: Minutes, note: Note, rate: Rate }

pub data Entry { pair: Pair, kind: Kind, facts: Facts, status: Status = :waiting }

pub fn Pair.has(self, id: Str) -> Bool { @apprentice_id == id or @stylist_id == id }

pub fn Entry.author_id(self) -> Text {
  if @kind is :help { @pair.apprentice_id } else { @pair.stylist_id }
}

// The other person, who confirms it.
pub fn Entry.reviewer_id(self) -> Text {
  if @kind is :help { @pair.stylist_id } else { @pair.apprentice_id }
}

pub fn Entry.is_waiting_lesson(self) -> Bool { @kind is :lesson and @status is :waiting }

// Whether two versions of an entry differ in nothing but their status.
pub fn Entry.says_the_same(self, other: Entry) -> Bool {
  @pair == other.pair and @kind == other.kind and @facts == other.facts
}
