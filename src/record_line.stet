// The line of record holders in one class and event. It's never saved, but worked out from the
// marks whenever it's wanted, so it can't fall behind a confirmation or a striking out.
import ../share/dates
import ../share/sprints { Run }
import ./marks { Mark, Race }

pub fn counts(mark: Mark) -> Bool {
  mark.status() is :confirmed and not mark.run.is_wind_assisted()
}

fn first_minute(mark: Mark) -> Int { dates.first_minute(mark.run.date, mark.race?.start) }

pub fn last_minute(mark: Mark) -> Int { dates.last_minute(mark.run.date, mark.race?.start) }

// Returns each mark that set or equalled the record, oldest first.
pub fn line_of(marks: [Mark]) -> List<Mark> {
  claim is_permutation(result, marks.filter(mark => was_a_record(mark, marks)))
  claim is_oldest_first(result) and never_slows(result) and has_ties_by_start(result)

  records = fast_enough(marks).filter(counts)
  line = records.sorted_by(mark => (-mark.run.seconds.units, last_minute(mark)))
  proof minutes_follow_the_clock(line)
  prove every mark in line { marks.has(mark) and was_a_record(mark, marks) }
  prove every j in 0..line.size {
    every i in 0..j { last_minute(line[i]) <= last_minute(line[j]) }
  }

  line
}

// Returns the marks that would be in the line if they counted, fastest first. One that isn't in the
// line can still keep another out, so each is compared with all that count.
pub fn fast_enough(marks: [Mark]) -> List<Mark> {
  claim is_permutation(result, marks.filter(mark => was_fast_enough(mark, marks)))

  by_speed = marks.sorted_by(mark => mark.run.seconds.units)
  proof minutes_follow_the_clock(by_speed)
  prove every mark in by_speed { led(mark, by_speed) == was_fast_enough(mark, marks) }
  proof permutation_filter(by_speed, marks, mark => was_fast_enough(mark, marks))
  ahead_of_all_faster(by_speed)
}

fn ahead_of_all_faster(by_speed: [Mark]) -> List<Mark> {
  proved require every j in 0..by_speed.size {
    every i in 0..j { by_speed[i].run.seconds <= by_speed[j].run.seconds }
  }

  claim result == by_speed.filter(mark => led(mark, by_speed))

  // The earliest of the marks so far that count, and of those that are faster than this one.
  var first_so_far = Int.max_value(), first_faster = Int.max_value()
  var found = List<Mark>()
  for at, mark in by_speed {
    invariant every minute: Int {
      (minute < first_so_far)
        == (minute < Int.max_value() and every i in 0..at {
          not counts(by_speed[i]) or minute < first_minute(by_speed[i])
        })
    }

    invariant every minute: Int {
      (minute < first_faster)
        == (minute < Int.max_value() and every i in 0..at {
          not beats(by_speed[i], by_speed[at - 1]) or minute < first_minute(by_speed[i])
        })
    }

    invariant found == by_speed[..at].filter(it => led(it, by_speed))

    if at > 0 and by_speed[at - 1].run.seconds < mark.run.seconds { first_faster = first_so_far }
    prove (last_minute(mark) < first_faster) == led(mark, by_speed)
    if last_minute(mark) < first_faster { found.push(mark) }
    if counts(mark) { first_so_far = min(first_so_far, first_minute(mark)) }
  }

  found
}

// Returns the marks that share the record today, oldest first.
pub fn holders_of(marks: [Mark]) -> List<Mark> {
  // Nobody is on the board who has been beaten, and nobody who hasn't is left off.
  claim is_permutation(result, marks.filter(mark => is_unbeaten(mark, marks)))
  claim is_oldest_first(result) and has_ties_by_start(result)
  claim result.is_empty() == every mark in marks { not is_legal(mark) }

  counted = marks.filter(counts)
  record = counted.min_by(mark => mark.run.seconds.units) else return []
  counted.filter(mark => mark.run.seconds == record.run.seconds).sorted_by(last_minute)
}

// ## What mustn't happen

pub proof fn no_time_is_listed_twice(marks: [Mark]) {
  require marks.all_distinct(mark => mark.id)
  claim line_of(marks).all_distinct(mark => mark.id)
  claim holders_of(marks).all_distinct(mark => mark.id)
}

// The board and a record's history are worked out apart, and never name different holders.
pub proof fn the_line_ends_in_the_holders(marks: [Mark], mark: Mark) {
  claim holders_of(marks).has(mark)
    == (line_of(marks).has(mark) and line_of(marks).last()?.run.seconds == mark.run.seconds)

  prove if holders_of(marks).has(mark) { line_of(marks).has(mark) }
  prove if holders_of(marks).first() is some(first) {
    line_of(marks).has(first) and is_unbeaten(first, marks)
  }

  prove if line_of(marks).last() is some(last) { marks.has(last) and is_legal(last) }
}

// Among single times, as all were before there were races, only a day's fastest joins the line.
pub proof fn single_times_go_by_date(marks: [Mark], mark: Mark) {
  require every it in marks { it.race is none }
  claim line_of(marks).has(mark)
    == (marks.has(mark)
      and is_legal(mark)
      and every rival in marks { not (beats(rival, mark) and rival.run.date <= mark.run.date) })
}

// ## The rules, as the school would state them

spec fn is_legal(mark: Mark) -> Bool {
  mark.confirmed is not none and mark.closed is none and (mark.run.wind else 0.0) <= 2.0
}

spec fn beats(rival: Mark, mark: Mark) -> Bool {
  is_legal(rival) and rival.run.seconds < mark.run.seconds
}

pub spec fn was_a_record(mark: Mark, marks: [Mark]) -> Bool {
  is_legal(mark) and was_fast_enough(mark, marks)
}

spec fn was_fast_enough(mark: Mark, marks: [Mark]) -> Bool {
  every rival in marks {
    if beats(rival, mark) { is_known_to_follow(rival, mark) }
  }
}

spec fn is_known_to_follow(later: Mark, mark: Mark) -> Bool {
  later.run.date > mark.run.date
    or (later.run.date == mark.run.date
      and later.race is some(later_race)
      and mark.race is some(race)
      and later_race.start > race.start)
}

pub spec fn is_unbeaten(mark: Mark, marks: [Mark]) -> Bool {
  is_legal(mark) and every rival in marks { not beats(rival, mark) }
}

pub spec fn is_oldest_first(marks: [Mark]) -> Bool {
  every j in 0..marks.size {
    every i in 0..j { marks[i].run.date <= marks[j].run.date }
  }
}

pub spec fn never_slows(marks: [Mark]) -> Bool {
  every j in 0..marks.size {
    every i in 0..j { marks[i].run.seconds >= marks[j].run.seconds }
  }
}

pub spec fn has_ties_by_start(marks: [Mark]) -> Bool {
  every i in 1..marks.size {
    (first, second) = (marks[i - 1], marks[i])
    are_in_order_if_tied(first.run, first.race, second.run, second.race)
  }
}

// A day's equal times go by start time, with those that have none last.
pub spec fn are_in_order_if_tied(run: Run, race: Race?, next_run: Run, next_race: Race?) -> Bool {
  if (run.date, run.seconds) == (next_run.date, next_run.seconds) and next_race is some(next) {
    race is some(its_race) and its_race.start <= next.start
  }
}

// ## For the proof

proof fn minutes_follow_the_clock(marks: [Mark]) {
  claim every first in marks {
    every second in marks {
      (last_minute(first) < first_minute(second)) == is_known_to_follow(second, first)
        and if last_minute(first) <= last_minute(second) { first.run.date <= second.run.date }
    }
  }
}

spec fn led(mark: Mark, rivals: [Mark]) -> Bool {
  every rival in rivals {
    not beats(rival, mark) or last_minute(mark) < first_minute(rival)
  }
}
