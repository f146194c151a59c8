import ./dates { day }

test "a runner moves up on 1 September, and not on their birthday" {
  born = day("2012-03-15")
  expect class_on(day(each("2026-03-14", "2026-03-15", "2026-08-31")), :boys, born) == :boys_3
  expect class_on(day(each("2026-09-01", "2027-01-01")), :boys, born) == :boys_2
}

test "a birthday on 1 September counts, and one the day after doesn't" {
  expect class_on(day("2027-02-01"), :boys, day("2012-09-01")) == :boys_2
  expect class_on(day("2027-02-01"), :boys, day("2012-09-02")) == :boys_3
}

test "each age from 9 to 20 has the class that the school's rules give it" {
  expect class_numbers(:girls) == [0, 4, 4, 4, 3, 3, 2, 2, 1, 1, 1, 0]
  expect class_numbers(:boys) == [0, 3, 3, 3, 3, 2, 2, 1, 1, 1, 1, 0]
}

// These are for someone who was born on a leap day, with 0 for no class.
fn class_numbers(division: Division) -> List<Int> {
  List.filled_by(
    12,
    i => class_on(day("{2021 + i}-10-01"), division, day("2012-02-29"))?.number else 0,
  )
}

expect class_on(day("2001-01-01"), :girls, day("2012-01-01")) is none
