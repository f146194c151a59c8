// Names as people read them. One that's pasted often has more in it than shows.
import calls
import unicode

fn is_hidden(char: Char) -> Bool {
  unicode.is_default_ignorable(char) or (unicode.category(char) is :control and not char.is_space())
}

// A hidden character can leave a name invisible, or reverse the figures that are drawn after it.
pub fn is_all_visible(text: Str) -> Bool {
  for char in text.chars {
    if is_hidden(char) { return false }
  }

  true
}

pub fn check_all_visible(text: Str, field: Str) {
  if not is_all_visible(text) {
    fail calls.invalid(
      "That has a hidden character, perhaps from pasting. Type it afresh.",
      field: field,
    )
  }
}

// Two spellings have the same key if they differ only in capitals, spacing, hidden characters and
// the shape of an apostrophe.
pub fn name_key(name: Str) -> Text {
  var visible = ""
  for char in name.chars {
    if not is_hidden(char) {
      visible.push_char(if char is '‘' | '’' { '\'' } else { char })
    }
  }

  unicode.name_key(unicode.words(visible).join(" "))
}
