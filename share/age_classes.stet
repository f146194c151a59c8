// The age groups, which Jamaican schools call classes.
import time { Date }

pub table Division | title: Str {
  girls            | "Girls"
  boys             | "Boys"
}

pub table AgeClass | division: Division | number: Int | youngest: Int | oldest: Int {
  girls_1          | :girls             | 1           | 17            | 19
  girls_2          | :girls             | 2           | 15            | 16
  girls_3          | :girls             | 3           | 13            | 14
  girls_4          | :girls             | 4           | 10            | 12
  boys_1           | :boys              | 1           | 16            | 19
  boys_2           | :boys              | 2           | 14            | 15
  boys_3           | :boys              | 3           | 10            | 13
}

pub fn AgeClass.title(self) -> Text { "{@division.title} Class {@number}" }
pub fn AgeClass.ages(self) -> Text { "Ages {@youngest}–{@oldest}" }

pub fn Division.classes(self) -> List<AgeClass> { AgeClass.all.filter(it => it.division == self) }

// A runner's age on the 1 September that began the school year which `day` is in.
pub fn school_age(born: Date, day: Date) -> Int {
  // On that day, they had had that birthday and not the next.
  claim every year: Int {
    if september_1(year) <= parts(day) < september_1(year + 1) {
      birthday(born, result) <= september_1(year) < birthday(born, result + 1)
    }
  }

  year_began = if day.month >= 9 { Int(day.year) } else { Int(day.year) - 1 }
  has_had_birthday = born.month < 9 or (born.month == 9 and born.day == 1)
  year_began - born.year - if has_had_birthday { 0 } else { 1 }
}

pub fn class_on(day: Date, division: Division, born: Date) -> AgeClass? {
  // Everyone from 10 to 19 has a class, and it's the only one that fits them.
  claim (result is not none) == (10 <= school_age(born, day) <= 19)
  claim result?.number == class_number(division, school_age(born, day))
  claim every age_class: AgeClass {
    (result == age_class)
      == (age_class.division == division
        and age_class.youngest <= school_age(born, day) <= age_class.oldest)
  }

  age = school_age(born, day)
  AgeClass.all.first_where(it => it.division == division and it.youngest <= age <= it.oldest)
}

// A later race never puts a runner among younger children.
pub proof fn nobody_moves_down(division: Division, born: Date, earlier: Date, later: Date) {
  require (earlier.year, earlier.month, earlier.day) <= (later.year, later.month, later.day)
  claim if class_on(earlier, division, born) is some(first)
      and class_on(later, division, born) is some(second) {
    first.youngest <= second.youngest
  }
}

// Children who were born in one school year always run together, so a class tells no more of a
// birth date than that year.
pub proof fn a_year_group_stays_together(division: Division, one: Date, other: Date, day: Date) {
  claim every year: Int {
    if september_1(year) < parts(one) <= parts(other) <= september_1(year + 1) {
      class_on(day, division, one) == class_on(day, division, other)
    }
  }
}

// ## The rules, as the school would state them

spec fn parts(day: Date) -> (Int, Int, Int) { (day.year, day.month, day.day) }

spec fn september_1(year: Int) -> (Int, Int, Int) { (year, 9, 1) }

spec fn birthday(born: Date, age: Int) -> (Int, Int, Int) {
  (born.year + age, born.month, born.day)
}

spec fn class_number(division: Division, age: Int) -> Int? {
  match (division, age) {
    (:girls, 10..=12) => 4
    (:girls, 13..=14) | (:boys, 10..=13) => 3
    (:girls, 15..=16) | (:boys, 14..=15) => 2
    (:girls, 17..=19) | (:boys, 16..=19) => 1
    else => none
  }
}
