// Whose time it is. A time can be amended, or turned down and submitted afresh, any number of
// times, so it may have had many submitters.
import ../share/sprints { Run }
import ./marks { Mark, Marks }

// ## The rule, as the school would state it

// An amendment is submitted in its official's name. A withdrawn time isn't saved, so it's in no
// chain.
pub spec fn belongs_to(marks: Marks, user_id: Text, mark: Mark) -> Bool {
  opaque

  any chain: Chain { leads_to(marks, user_id, mark, chain.length) }
}

// A plain Int would only cover chains whose length fits in 64 bits.
spec data Chain { length: Int }

// Whether a chain of up to `length` links leads from `mark` to a time that they submitted.
spec fn leads_to(marks: Marks, user_id: Text, mark: Mark, length: Int) -> Bool {
  decreases max(length, 0)

  mark.submitted.user_id == user_id
    or (length > 0 and any id: Text {
      marks.row(id) is some(next)
        and are_linked(mark, next)
        and leads_to(marks, user_id, next, length - 1)
    })
}

spec fn are_linked(mark: Mark, other: Mark) -> Bool {
  Run { runner_id, event, seconds, wind, date, meet: _ } = other.run
  mark.run.runner_id == runner_id
    and (mark.first_id() == other.first_id()
      or (mark.run.event, mark.run.seconds, mark.run.wind, mark.run.date)
        == (event, seconds, wind, date))
}
