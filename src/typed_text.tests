pub table Gap | text: Str {
  space       | " "
  tab         | "\t"
  no_break    | "\u{a0}"
  thin        | "\u{2009}"
  mixed       | " \u{202f}\n"
}

pub table Unseen   | text: Str {
  nothing          | ""
  null             | "\u{0}"
  soft_hyphen      | "\u{ad}"
  zero_width       | "\u{200b}"
  direction        | "\u{202c}"
  order_mark       | "\u{feff}"
  filler           | "\u{3164}"
  braille          | "\u{2800}"
  anchor           | "\u{fff9}"
  separator        | "\u{fffa}"
  terminator       | "\u{fffb}"
  object           | "\u{fffc}"
  blank_hieroglyph | "\u{13441}"
  khitan_filler    | "\u{16fe4}"
  null_note        | "\u{1d159}"
}

// The last is Greek's numeral sign, which Unicode counts as U+02B9.
const apostrophes: [Str] = [
  "'",
  "`",
  "´",
  "\u{2b9}",
  "\u{2bc}",
  "‘",
  "’",
  "\u{201b}",
  "\u{2032}",
  "\u{ff07}",
  "\u{374}",
]

const hyphens: [Str] = [
  "-",
  "\u{2010}",
  "\u{2011}",
  "\u{2012}",
  "\u{2013}",
  "\u{2014}",
  "\u{2015}",
  "\u{2212}",
]

test "no two runners have names that read the same" (
  gap: Gap,
  unseen: Unseen,
  at: u8,
  apostrophe: u8,
  hyphen: u8,
  is_composed: Bool,
  is_upper: Bool,
) {
  accented = if is_composed { "é" } else { "e\u{301}" }
  var parts: List<Text> = [
    "Ren",
    accented,
    "e",
    hyphens[hyphen % hyphens.size],
    "Ann",
    gap.text,
    "O",
    apostrophes[apostrophe % apostrophes.size],
    "Neil",
  ]
  parts.insert(at % (parts.size + 1), unseen.text)
  typed = if is_upper { unicode.upper(parts.join("")) } else { parts.join("") }
  expect name_key(typed) == name_key("Renée-Ann O'Neil")
  for other in [
    "Renee-Ann O'Neil", "Renée-Ann O'Neill", "Ren ée-Ann O'Neil", "Renée Ann O'Neil",
    "Renée-Ann ONeil", "Renée'Ann O-Neil",
  ] {
    expect name_key(typed) != name_key(other)
  }
}

expect is_all_visible(each("Renée O’Neil", "Rene\u{301}e\u{a0}Brown\t", "Boys & Girls Champs 🇯🇲"))

expect not is_all_visible(
  "Tia" + each("\u{202e}", "\u{2067}", "\u{200f}", "\u{ad}", "\u{3164}", "\u{0}")
)

test "whatever draws nothing is hidden, and text that has only that and spaces is blank" {
  (unseen, gap) = (each(Unseen.all), each(Gap.all))
  expect is_all_visible("Tia{unseen.text}") == (unseen is :nothing)
  expect looks_blank("{unseen.text}{gap.text}{unseen.text}")
  expect not looks_blank("{unseen.text}{gap.text}" + each("No", ".", "\u{2801}", "👎"))
}
