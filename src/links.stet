// Whose time it is. A time can be amended, or turned down and submitted afresh, any number of
// times, so it may have had many submitters.
import ../share/sprints { Run }
import ./marks { Figures, Mark, Marks, Origin }

// Whether they submitted or amended this time, or any that a chain of links leads to.
pub fn is_theirs(marks: Marks, user_id: Str, mark: Mark) -> Bool {
  claim result == belongs_to(marks, user_id, mark)

  if mark.submitted.user_id == user_id { return true }

  // The desk asks about every waiting time, and an official has seldom submitted for its runner.
  if marks.count_by(it => it.submitter_and_runner, (user_id, mark.run.runner_id)) == 0 {
    prove every chain: Chain { not leads_to(marks, user_id, mark, chain.length) } by {
      a_chain_has_one_runner(marks, user_id, mark, chain.length)
    }

    return false
  }

  var followed = Followed {}, pending: List<Mark> = [mark]
  while not pending.is_empty() {
    invariant every linked in pending {
      if belongs_to(marks, user_id, linked) { belongs_to(marks, user_id, mark) }
    }

    invariant pending.has(mark) or followed.clears(user_id, mark)
    invariant every id: Text {
      if marks.row(id) is some(saved) and followed.reaches(saved) {
        pending.has(saved) or followed.clears(user_id, saved)
      }
    }

    next = pending.pop() else panic("it isn't empty")
    proof a_link_leads_on(marks, user_id, next)
    if next.submitted.user_id == user_id { return true }

    if followed.figures.add(next.figures()) {
      pending.append(marks.all_with_key(it => it.figures, next.figures()).values())
    }

    if followed.origins.add(next.origin()) {
      pending.append(marks.all_with_key(it => it.origin, next.origin()).values())
    }
  }

  prove every chain: Chain { not leads_to(marks, user_id, mark, chain.length) } by {
    no_chain_leads_out(marks, user_id, followed, mark, chain.length)
  }

  false
}

// Each link is followed once, so the work only grows with the number of linked times.
data Followed { figures: Set<Figures> = Set(), origins: Set<Origin> = Set() }

// ## The rule, as the school would state it

// An amendment is submitted in its official's name. A withdrawn time isn't saved, so it's in no
// chain.
pub spec fn belongs_to(marks: Marks, user_id: Text, mark: Mark) -> Bool {
  opaque

  claim if mark.submitted.user_id == user_id { result } by {
    prove leads_to(marks, user_id, mark, Chain { length: 0 }.length)
      == (mark.submitted.user_id == user_id)
  }

  any chain: Chain { leads_to(marks, user_id, mark, chain.length) }
}

// A plain Int would only cover chains whose length fits in 64 bits.
spec data Chain { length: Int }

// Whether a chain of up to `length` links leads from `mark` to a time that they submitted.
spec fn leads_to(marks: Marks, user_id: Text, mark: Mark, length: Int) -> Bool {
  decreases max(length, 0)

  mark.submitted.user_id == user_id
    or (length > 0 and any id: Text {
      marks.row(id) is some(next)
        and are_linked(mark, next)
        and leads_to(marks, user_id, next, length - 1)
    })
}

spec fn are_linked(mark: Mark, other: Mark) -> Bool {
  Run { runner_id, event, seconds, wind, date, meet: _ } = other.run
  mark.run.runner_id == runner_id
    and (mark.first_id() == other.first_id()
      or (mark.run.event, mark.run.seconds, mark.run.wind, mark.run.date)
        == (event, seconds, wind, date))
}

// ## For the proof

spec fn Followed.reaches(self, mark: Mark) -> Bool {
  @figures.has(mark.figures()) or @origins.has(mark.origin())
}

// Someone else submitted it, and both of its links have been followed.
spec fn Followed.clears(self, user_id: Text, mark: Mark) -> Bool {
  mark.submitted.user_id != user_id and @figures.has(mark.figures()) and @origins.has(mark.origin())
}

proof fn a_link_leads_on(marks: Marks, user_id: Text, mark: Mark) {
  claim every id: Text {
    if marks.row(id) is some(next) and are_linked(mark, next) and belongs_to(marks, user_id, next) {
      belongs_to(marks, user_id, mark)
    }
  }

  prove every chain: Chain {
    if leads_to(marks, user_id, mark, max(chain.length, 0) + 1) { belongs_to(marks, user_id, mark) }
  } by {
    a_chain_will_do(marks, user_id, mark, max(chain.length, 0) + 1)
  }
}

proof fn a_chain_will_do(marks: Marks, user_id: Text, mark: Mark, length: Int) {
  claim if leads_to(marks, user_id, mark, Chain { length }.length) {
    belongs_to(marks, user_id, mark)
  }
}

proof fn no_chain_leads_out(
  marks: Marks,
  user_id: Text,
  followed: Followed,
  mark: Mark,
  length: Int,
) {
  require followed.clears(user_id, mark)
  require every id: Text {
    if marks.row(id) is some(saved) and followed.reaches(saved) { followed.clears(user_id, saved) }
  }

  claim not leads_to(marks, user_id, mark, length)
  decreases max(length, 0)

  if length > 0 {
    prove every id: Text {
      if marks.row(id) is some(next) and are_linked(mark, next) {
        not leads_to(marks, user_id, next, length - 1)
      }
    } by {
      if marks.row(id) is some(next) {
        no_chain_leads_out(marks, user_id, followed, next, length - 1)
      }
    }
  }
}

proof fn a_chain_has_one_runner(marks: Marks, user_id: Text, mark: Mark, length: Int) {
  require mark.submitted.user_id != user_id
  require every id: Text {
    if marks.row(id) is some(saved) and saved.run.runner_id == mark.run.runner_id {
      saved.submitted.user_id != user_id
    }
  }

  claim not leads_to(marks, user_id, mark, length)
  decreases max(length, 0)

  if length > 0 {
    prove every id: Text {
      if marks.row(id) is some(next) and are_linked(mark, next) {
        not leads_to(marks, user_id, next, length - 1)
      }
    } by {
      if marks.row(id) is some(next) { a_chain_has_one_runner(marks, user_id, next, length - 1) }
    }
  }
}
