table Gap  | text: Str {
  space    | " "
  tab      | "\t"
  no_break | "\u{a0}"
  thin     | "\u{2009}"
  mixed    | " \u{202f}\n"
}

table Unseen  | text: Str {
  nothing     | ""
  null        | "\u{0}"
  soft_hyphen | "\u{ad}"
  zero_width  | "\u{200b}"
  direction   | "\u{202c}"
  order_mark  | "\u{feff}"
}

test "no two runners have names that read the same" (
  gap: Gap,
  unseen: Unseen,
  at: u8,
  is_curly: Bool,
  is_composed: Bool,
  is_upper: Bool,
) {
  (accented, apostrophe) =
    (if is_composed { "é" } else { "e\u{301}" }, if is_curly { "’" } else { "'" })
  var parts: List<Text> = ["Ren", accented, "e", gap.text, "O", apostrophe, "Neil"]
  parts.insert(at % (parts.size + 1), unseen.text)
  typed = if is_upper { unicode.upper(parts.join("")) } else { parts.join("") }
  expect name_key(typed) == name_key("Renée O'Neil")
  for other in ["Renee O'Neil", "Renée O'Neill", "Ren ée O'Neil"] {
    expect name_key(typed) != name_key(other)
  }
}

expect is_all_visible(each("Renée O’Neil", "Rene\u{301}e\u{a0}Brown\t", "Boys & Girls Champs 🇯🇲"))

expect not is_all_visible(
  "Tia" + each("\u{202e}", "\u{2067}", "\u{200f}", "\u{ad}", "\u{3164}", "\u{0}")
)
