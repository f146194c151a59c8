test read_seconds {
  "11.42"    => some(11.42)
  " 12.4 "   => some(12.40)
  "62.35"    => some(62.35)
  "1:02.35"  => some(62.35)
  "1:00"     => some(60.00)
  "0:59.99"  => some(59.99)
  "16:39.99" => some(999.99)
}

test "a time that could be misread is refused" {
  typed = each(
    "",
    "0",
    "-12.40",
    "12.404",
    "1:62.35",
    "1:60",
    "1:2.35",
    "1:002.35",
    "1:02.355",
    ":12.35",
    "1:",
    "-1:02.35",
    "1:-2.35",
    "1:+2.35",
    "1:02.3e1",
    "1:02.00e-1",
    "1:02:35",
    "1.5:02",
    "16:40",
    "99999999999999999:00",
  )
  expect read_seconds(typed) is none
}

type Lap = Int where 1 <= it < 100_000

test "a time reads the same with its minutes as without" (units: Lap) {
  hundredths = (units % 100).zero_pad(2)
  expect read_seconds("{units / 100}.{hundredths}")?.units == units
  expect read_seconds("{units / 6000}:{(units / 100 % 60).zero_pad(2)}.{hundredths}")?.units
    == units
}
