// What people type, and how it's read. A name that's pasted often has more in it than shows.
import calls
import time { Date }
import unicode

fn is_hidden(char: Char) -> Bool {
  unicode.is_default_ignorable(char)
    or (unicode.category(char) is :control and not char.is_space())
    or draws_nothing(char)
}

// Unicode doesn't call these ignorable.
table draws_nothing(char: Char) -> Bool {
  '\u{2800}'                => true  // the blank Braille cell
  '\u{fff9}'..='\u{fffc}'   => true  // the marks for an annotation or a missing object
  '\u{13430}'..='\u{13442}' => true  // the controls and blanks among hieroglyphs
  '\u{16fe4}'               => true  // the Khitan filler
  '\u{1d159}'               => true  // the musical note with no head
  else                      => false
}

// A hidden character can leave a name invisible, or reverse the figures that are drawn after it.
pub fn is_all_visible(text: Str) -> Bool {
  for char in text.chars {
    if is_hidden(char) { return false }
  }

  true
}

pub fn check_all_visible(text: Str, field: Str) {
  if not is_all_visible(text) {
    fail calls.invalid(
      "That has a hidden character, perhaps from pasting. Type it afresh.",
      field: field,
    )
  }
}

pub fn looks_blank(text: Str) -> Bool {
  for char in text.chars {
    if not is_hidden(char) and not char.is_space() { return false }
  }

  true
}

// A `Reason` may look blank, since an earlier release saved some that do.
pub fn check_reason(reason: Str) {
  if looks_blank(reason) {
    fail calls.invalid("Say why, in up to 1,000 characters.", field: "reason")
  }
}

// Two spellings have the same key if they differ only in capitals, the spaces around their words,
// hidden characters, and the shape of an apostrophe or a hyphen.
pub fn name_key(name: Str) -> Text {
  var visible = "", key = ""
  for char in name.chars {
    if not is_hidden(char) { visible.push_char(char) }
  }

  // Normalizing can turn another character into one of the apostrophes, so it comes first.
  for char in unicode.name_key(unicode.words(visible).join(" ")).chars {
    key.push_char(plain_form(char))
  }

  key
}

fn plain_form(char: Char) -> Char {
  match char {
    '`' | '´' | '\u{2b9}' | '\u{2bc}' | '‘' | '’' | '\u{201b}' | '\u{2032}' | '\u{ff07}' => '\''
    '\u{2010}'..='\u{2015}' | '\u{2212}' => '-'
    else => char
  }
}

// A year that's typed with two digits would put a race ahead of every real one.
pub fn check_year(day: Date, field: Str) {
  if day.year < 1900 {
    fail calls.invalid("Enter the year in full. It can't be before 1900.", field: field)
  }
}
