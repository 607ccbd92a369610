// What a name may hold, and when two count as the same.
import calls
import unicode
import server/members { Members }
import ./state { State }

// People pick each other by name, so with two alike, help would be logged to the wrong stylist.
pub fn check(db: State, accounts: Members, id: Str, name: Str) {
  if is_taken(db, accounts, id, name) {
    fail calls.invalid("Someone at the salon has that name. Add an initial or a surname.")
  }

  if not is_plain(name) {
    fail calls.invalid("A name needs a letter, and can't have symbols or hidden characters.")
  }
}

// Whether anyone but `id` has this name, not counting those who have left.
pub fn is_taken(db: State, accounts: Members, id: Str, name: Str) -> Bool {
  wanted = key_of(name)
  accounts.list().items.any(other => {
    other.id != id and not other.disabled and key_of(db.name_of(other.id)) == wanted
  })
}

// Names are compared as a page shows them, without invisible characters or runs of spaces.
pub fn key_of(name: Str) -> Text {
  visible = Text.from_chars(name.char_list().filter(it => not unicode.is_default_ignorable(it)))
  unicode.name_key(unicode.words(visible).join(" "))
}

// Whether a name shows just what it holds. This isn't part of UserName, since names that an earlier
// version saved have to open.
pub fn is_plain(name: Str) -> Bool {
  chars = name.char_list()
  chars.any(unicode.is_letter) and chars.all(may_be_in_name)
}

// Symbols are left out because some are blank, and thin spaces because they'd hide inside a word.
fn may_be_in_name(c: Char) -> Bool {
  if c is ' ' | '\u{a0}' | '\u{3000}' { return true }

  // Persian, Sinhala, Mongolian and others spell with these joiners and selectors, which have no
  // width, and which `key_of` leaves out.
  if unicode.is_default_ignorable(c) {
    return c is '\u{200c}' | '\u{200d}' | '\u{180e}' or unicode.mark_category(c) is not none
  }

  category = unicode.category(c)
  unicode.is_word_char(c) or category.label.starts_with("P") or category is :modifier_symbol
}
