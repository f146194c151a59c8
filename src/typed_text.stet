// Names as people read them. One that's pasted often has more in it than shows.
import unicode

fn is_hidden(char: Char) -> Bool {
  unicode.is_default_ignorable(char) or (unicode.category(char) is :control and not char.is_space())
}

// A hidden character can leave a name invisible, or reverse the figures that are drawn after it.
pub fn is_all_visible(text: Str) -> Bool {
  for char in text.chars {
    if is_hidden(char) { return false }
  }

  true
}

// Two spellings have the same key if they differ only in capitals, spacing, hidden characters and
// the shape of an apostrophe.
pub fn name_key(name: Str) -> Text {
  var visible = ""
  for char in name.chars {
    if not is_hidden(char) {
      visible.push_char(if char is '‘' | '’' { '\'' } else { char })
    }
  }

  unicode.name_key(unicode.words(visible).join(" "))
}
