// The line of record holders in one class and event. It's never saved, but worked out from the
// marks whenever it's wanted, so it can't fall behind a confirmation or a striking out.
import ./marks { Mark }

pub fn counts(mark: Mark) -> Bool {
  mark.status() is :confirmed and not mark.run.is_wind_assisted()
}

fn day_of(mark: Mark) -> Int { mark.run.date.day_number() }

// Returns each mark that set or equalled the record, oldest first.
pub fn line_of(marks: [Mark]) -> List<Mark> {
  claim every mark in result { marks.has(mark) and was_a_record(mark, marks) }
  claim every mark in marks {
    if was_a_record(mark, marks) { result.has(mark) }
  }

  claim every i in 1..result.size { day_of(result[i - 1]) <= day_of(result[i]) }

  by_date = marks.filter(counts).sorted_by(mark => (day_of(mark), mark.run.seconds.units))
  fastest_so_far(by_date)
}

// Each day's marks have to come fastest first, so that a slower one on that day is passed over.
fn fastest_so_far(by_date: [Mark]) -> List<Mark> {
  proved require every j in 0..by_date.size {
    every i in 0..j { is_in_order(by_date[i], by_date[j]) }
  }

  claim every mark in result { by_date.has(mark) and led(mark, by_date) }
  claim every mark in by_date {
    if led(mark, by_date) { result.has(mark) }
  }

  claim every i in 1..result.size { day_of(result[i - 1]) <= day_of(result[i]) }

  var line = List<Mark>(), record_at = 0
  for at, mark in by_date {
    invariant 0 <= record_at and (record_at < at or record_at == 0)
    invariant every i in 0..at { by_date[record_at].run.seconds <= by_date[i].run.seconds }
    invariant every kept in line {
      by_date.has(kept) and led(kept, by_date) and day_of(kept) <= day_of(by_date[record_at])
    }

    if mark.run.seconds <= by_date[record_at].run.seconds {
      line.push(mark)
      record_at = at
    }
  }

  line
}

// Returns the marks that share the record today, oldest first.
pub fn holders_of(marks: [Mark]) -> List<Mark> {
  // Nobody is on the board who has been beaten, and nobody who hasn't is left off.
  claim every mark in result { marks.has(mark) and is_unbeaten(mark, marks) }
  claim every mark in marks {
    if is_unbeaten(mark, marks) { result.has(mark) }
  }

  counted = marks.filter(counts)
  record = counted.min_by(mark => mark.run.seconds.units) else return []
  counted.filter(mark => mark.run.seconds == record.run.seconds).sorted_by(day_of)
}

// ## The rules, as the school would state them

spec fn is_legal(mark: Mark) -> Bool {
  mark.confirmed is not none and mark.struck is none and (mark.run.wind else 0.0) <= 2.0
}

spec fn beats(rival: Mark, mark: Mark) -> Bool {
  is_legal(rival) and rival.run.seconds < mark.run.seconds
}

spec fn was_a_record(mark: Mark, marks: [Mark]) -> Bool {
  is_legal(mark)
    and every rival in marks { not (beats(rival, mark) and day_of(rival) <= day_of(mark)) }
}

spec fn is_unbeaten(mark: Mark, marks: [Mark]) -> Bool {
  is_legal(mark) and every rival in marks { not beats(rival, mark) }
}

// ## For the proof

spec fn is_in_order(first: Mark, second: Mark) -> Bool {
  day_of(first) < day_of(second)
    or (day_of(first) == day_of(second) and first.run.seconds <= second.run.seconds)
}

spec fn led(mark: Mark, rivals: [Mark]) -> Bool {
  every rival in rivals {
    mark.run.seconds <= rival.run.seconds or day_of(mark) < day_of(rival)
  }
}
