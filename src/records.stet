// The public board, and the history of each record on it.
import time { Date }
import server/backend { Now }
import ../share/age_classes { AgeClass }
import ../share/dates
import ../share/sprints { Event, Hundredths, Seconds }
import ./access
import ./marks { Mark }
import ./record_line { counts, fast_enough, holders_of, is_unbeaten, line_of, was_a_record }
import ./shown_times { ShownTime, shown }
import ./state { State }
import ./validity { has_marks_by_id }

// `holders` is empty if nobody has set the record yet.
pub data Record { age_class: AgeClass, event: Event, holders: List<ShownTime> }

export query board(db: State) -> List<Record> by anyone {
  claim succeeds and every age_class: AgeClass {
    every event: Event {
      result.count(it => it.age_class == age_class and it.event == event) == 1
    }
  }

  claim succeeds and every record in result { has_the_holders(record, db) }

  var records = List<Record>()
  for age_class in AgeClass.all {
    for event in Event.all { records.push(record_in(db, age_class, event)) }
  }

  records
}

fn record_in(db: State, age_class: AgeClass, event: Event) -> Record {
  claim result.age_class == age_class and result.event == event and has_the_holders(result, db)

  marks = access.public_marks_in(db, age_class, event)
  holders = holders_of(marks)
  listed = holders.map(it => shown(db, it))

  spec saved = db.saved_marks_in(age_class, event)
  proof only_public_marks_matter(marks, saved)
  proof if has_marks_by_id(db) { record_line.no_time_is_listed_twice(marks) }
  proof showing_lists(listed, holders, saved.filter(it => is_unbeaten(it, saved)), db)
  Record { age_class, event, holders: listed }
}

// The stretch for which one time was the record. The first of its `holders` set it, and the rest
// equalled it. `margin` is how much it took off the one before.
pub data Reign {
  seconds: Seconds,
  holders: List<ShownTime>,
  began: Date,
  ended: Date? = none,
  margin: Hundredths? = none,
}

// `reigns` has the oldest first.
pub data History { reigns: List<Reign>, discounted: List<ShownTime>, today: Date }

export query history(now: Now, db: State, age_class: AgeClass, event: Event) -> History by anyone {
  spec saved = db.saved_marks_in(age_class, event)
  claim succeeds
    and lists(
      result.reigns.flat_map(reign => reign.holders),
      saved.filter(it => was_a_record(it, saved)),
      db,
    )
  claim succeeds and is_succession(result.reigns)

  marks = access.public_marks_in(db, age_class, event)
  line = line_of(marks)
  listed = line.map(it => shown(db, it))
  proof only_public_marks_matter(marks, saved)
  proof if has_marks_by_id(db) { record_line.no_time_is_listed_twice(marks) }
  prove every mark in line { marks.filter(it => was_a_record(it, marks)).has(mark) }
  proof showing_lists(listed, line, saved.filter(it => was_a_record(it, saved)), db)

  History {
    reigns: reigns_of(listed),
    discounted: fast_enough(marks).filter(it => not counts(it)).map(it => shown(db, it)),
    today: dates.in_jamaica(now),
  }
}

fn reigns_of(line: [ShownTime]) -> List<Reign> {
  claim result.flat_map(reign => reign.holders) == line
  claim is_succession(result)

  var reigns = List<Reign>()
  for at, holder in line {
    invariant reigns.flat_map(reign => reign.holders) == line[..at]

    var next = Reign { seconds: holder.run.seconds, holders: [holder], began: holder.run.date }
    if not reigns.is_empty() {
      edit current = reigns[reigns.size - 1]
      if current.seconds == next.seconds {
        current.holders.push(holder)
        continue
      }

      current.ended = next.began
      next.margin = current.seconds - next.seconds
    }

    reigns.push(next)
  }

  reigns
}

// ## What a visitor has to be sent

spec fn has_the_holders(record: Record, db: State) -> Bool {
  saved = db.saved_marks_in(record.age_class, record.event)
  lists(record.holders, saved.filter(it => is_unbeaten(it, saved)), db)
}

// Whether `listed` has each of `marks` once, oldest first, and nothing else.
spec fn lists(listed: [ShownTime], marks: [Mark], db: State) -> Bool {
  every holder in listed {
    any mark in marks { holder.shows(mark, db) }
  }
    and every mark in marks {
      any holder in listed { holder.shows(mark, db) }
    }
    and if has_marks_by_id(db) { listed.all_distinct(it => it.id) }
    and every i in 1..listed.size { is_in_order(listed[i - 1], listed[i]) }
}

spec fn is_in_order(first: ShownTime, second: ShownTime) -> Bool {
  first.run.date <= second.run.date
    and first.run.seconds >= second.run.seconds
    and record_line.are_in_order_if_tied(first.run, first.race, second.run, second.race)
}

// Each reign has one time, begins with its first holder's race, and lasts until the next begins.
spec fn is_succession(reigns: [Reign]) -> Bool {
  reigns.first()?.margin is none
    and reigns.last()?.ended is none
    and every reign in reigns { is_one_record(reign) }
    and every i in 1..reigns.size { follows(reigns[i], reigns[i - 1]) }
}

spec fn is_one_record(reign: Reign) -> Bool {
  reign.holders.first()?.run.date == reign.began
    and every holder in reign.holders { holder.run.seconds == reign.seconds }
}

spec fn follows(later: Reign, earlier: Reign) -> Bool {
  earlier.ended == later.began
    and later.seconds != earlier.seconds
    and later.margin?.units == earlier.seconds.units - later.seconds.units
}

// ## For the proof

proof fn only_public_marks_matter(public: [Mark], saved: [Mark]) {
  require every mark: Mark {
    public.has(mark) == (saved.has(mark) and mark.confirmed is not none)
  }

  claim every mark: Mark {
    public.filter(it => is_unbeaten(it, public)).has(mark)
      == saved.filter(it => is_unbeaten(it, saved)).has(mark)
  }

  claim every mark: Mark {
    public.filter(it => was_a_record(it, public)).has(mark)
      == saved.filter(it => was_a_record(it, saved)).has(mark)
  }

  prove every mark in public { was_a_record(mark, public) == was_a_record(mark, saved) }
}

proof fn showing_lists(listed: [ShownTime], found: [Mark], wanted: [Mark], db: State) {
  require listed.size == found.size and every i, mark in found { listed[i].shows(mark, db) }
  require every mark in found { wanted.has(mark) }
  require every mark in wanted { found.has(mark) }
  require if has_marks_by_id(db) { found.all_distinct(it => it.id) }
  require record_line.is_oldest_first(found) and record_line.never_slows(found)
  require record_line.has_ties_by_start(found)
  claim lists(listed, wanted, db)
}
