// The public board, and the history of each record on it.
import time { Date }
import server/backend { Now }
import ../share/age_classes { AgeClass }
import ../share/dates
import ../share/sprints { Event, Hundredths, Seconds }
import ./access
import ./marks { Mark }
import ./record_line { counts, holders_of, line_of }
import ./state { State }
import ./times { ShownTime, shown }

// `holders` is empty if nobody has set the record yet.
pub data Record { age_class: AgeClass, event: Event, holders: List<ShownTime> }

export query board(db: State) -> List<Record> by anyone {
  var records = List<Record>()
  for age_class in AgeClass.all {
    for event in Event.all {
      holders = holders_of(access.public_marks_in(db, age_class, event))
      records.push(Record { age_class, event, holders: holders.map(it => shown(db, it)) })
    }
  }

  records
}

// The stretch for which one time was the record. The first of its `holders` set it, and the rest
// equalled it. `margin` is how much it took off the one before.
pub data Reign {
  seconds: Seconds,
  holders: List<ShownTime>,
  began: Date,
  ended: Date? = none,
  margin: Hundredths? = none,
}

// `reigns` has the oldest first.
pub data History { reigns: List<Reign>, discounted: List<ShownTime>, today: Date }

export query history(now: Now, db: State, age_class: AgeClass, event: Event) -> History by anyone {
  marks = access.public_marks_in(db, age_class, event)
  line = line_of(marks)
  discounted = marks.filter(it => not counts(it) and was_fast_enough(it, line))
  History {
    reigns: reigns_of(line.map(it => shown(db, it))),
    discounted: discounted.sorted_by(it => it.run.seconds).map(it => shown(db, it)),
    today: dates.in_jamaica(now),
  }
}

fn was_fast_enough(mark: Mark, line: [Mark]) -> Bool {
  not line.any(it => it.run.date <= mark.run.date and it.run.seconds < mark.run.seconds)
}

fn reigns_of(line: [ShownTime]) -> List<Reign> {
  var reigns = List<Reign>()
  for holder in line {
    var next = Reign { seconds: holder.run.seconds, holders: [holder], began: holder.run.date }
    if not reigns.is_empty() {
      edit standing = reigns[reigns.size - 1]
      if standing.seconds == next.seconds {
        standing.holders.push(holder)
        continue
      }

      standing.ended = next.began
      next.margin = standing.seconds - next.seconds
    }

    reigns.push(next)
  }

  reigns
}
