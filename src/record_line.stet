// The line of record holders in one class and event. It's never saved, but worked out from the
// marks whenever it's wanted, so it can't fall behind a confirmation or a striking out.
import ./marks { Mark }

pub fn counts(mark: Mark) -> Bool {
  mark.status() is :confirmed and not mark.run.is_wind_assisted()
}

// Numbers sort faster than dates do.
fn day_of(mark: Mark) -> Int { mark.run.date.day_number() }

// Returns each mark that set or equalled the record, oldest first.
pub fn line_of(marks: [Mark]) -> List<Mark> {
  claim is_permutation(result, marks.filter(mark => was_a_record(mark, marks)))
  claim is_oldest_first(result) and never_slows(result)

  by_date = marks.filter(counts).sorted_by(mark => (day_of(mark), mark.run.seconds.units))
  proof days_follow_dates(by_date)
  prove every mark in by_date { led(mark, by_date) == was_a_record(mark, marks) }
  proof permutation_filter(by_date, marks.filter(counts), mark => was_a_record(mark, marks))
  fastest_so_far(by_date)
}

// Each day's marks have to come fastest first, so that a slower one on that day is passed over.
fn fastest_so_far(by_date: [Mark]) -> List<Mark> {
  proved require every j in 0..by_date.size {
    every i in 0..j { is_in_order(by_date[i], by_date[j]) }
  }

  claim result == by_date.filter(mark => led(mark, by_date))
  claim is_oldest_first(result) and never_slows(result)

  var line = List<Mark>(), record_at = 0
  for at, mark in by_date {
    invariant 0 <= record_at and (record_at < at or record_at == 0)
    invariant every i in 0..at { by_date[record_at].run.seconds <= by_date[i].run.seconds }
    invariant line == by_date[..at].filter(it => led(it, by_date))
    invariant every kept in line {
      kept.run.date <= by_date[record_at].run.date
        and kept.run.seconds >= by_date[record_at].run.seconds
    }

    if mark.run.seconds <= by_date[record_at].run.seconds {
      line.push(mark)
      record_at = at
    }
  }

  line
}

// Returns the marks that share the record today, oldest first.
pub fn holders_of(marks: [Mark]) -> List<Mark> {
  // Nobody is on the board who has been beaten, and nobody who hasn't is left off.
  claim is_permutation(result, marks.filter(mark => is_unbeaten(mark, marks)))
  claim is_oldest_first(result)
  claim result.is_empty() == every mark in marks { not is_legal(mark) }

  counted = marks.filter(counts)
  record = counted.min_by(mark => mark.run.seconds.units) else return []
  counted.filter(mark => mark.run.seconds == record.run.seconds).sorted_by(mark => mark.run.date)
}

// ## What mustn't happen

pub proof fn no_time_is_listed_twice(marks: [Mark]) {
  require marks.all_distinct(mark => mark.id)
  claim line_of(marks).all_distinct(mark => mark.id)
  claim holders_of(marks).all_distinct(mark => mark.id)
}

// The board and a record's history are worked out apart, and never name different holders.
pub proof fn the_line_ends_in_the_holders(marks: [Mark], mark: Mark) {
  claim holders_of(marks).has(mark)
    == (line_of(marks).has(mark) and line_of(marks).last()?.run.seconds == mark.run.seconds)

  prove if holders_of(marks).has(mark) { line_of(marks).has(mark) }
  prove if holders_of(marks).first() is some(first) {
    line_of(marks).has(first) and is_unbeaten(first, marks)
  }

  prove if line_of(marks).last() is some(latest) { marks.has(latest) and is_legal(latest) }
}

// ## The rules, as the school would state them

spec fn is_legal(mark: Mark) -> Bool {
  mark.confirmed is not none and mark.struck is none and (mark.run.wind else 0.0) <= 2.0
}

spec fn beats(rival: Mark, mark: Mark) -> Bool {
  is_legal(rival) and rival.run.seconds < mark.run.seconds
}

pub spec fn was_a_record(mark: Mark, marks: [Mark]) -> Bool {
  is_legal(mark)
    and every rival in marks { not (beats(rival, mark) and rival.run.date <= mark.run.date) }
}

pub spec fn is_unbeaten(mark: Mark, marks: [Mark]) -> Bool {
  is_legal(mark) and every rival in marks { not beats(rival, mark) }
}

pub spec fn is_oldest_first(marks: [Mark]) -> Bool {
  every j in 0..marks.size {
    every i in 0..j { marks[i].run.date <= marks[j].run.date }
  }
}

spec fn never_slows(marks: [Mark]) -> Bool {
  every j in 0..marks.size {
    every i in 0..j { marks[i].run.seconds >= marks[j].run.seconds }
  }
}

// ## For the proof

proof fn days_follow_dates(marks: [Mark]) {
  claim every first in marks {
    every second in marks {
      if (day_of(first), first.run.seconds.units) <= (day_of(second), second.run.seconds.units) {
        is_in_order(first, second)
      }
    }
  }
}

spec fn is_in_order(first: Mark, second: Mark) -> Bool {
  first.run.date < second.run.date
    or (first.run.date == second.run.date and first.run.seconds <= second.run.seconds)
}

spec fn led(mark: Mark, rivals: [Mark]) -> Bool {
  every rival in rivals {
    mark.run.seconds <= rival.run.seconds or mark.run.date < rival.run.date
  }
}
