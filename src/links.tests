// Times that have been both amended and submitted afresh. The admin is the third official.
import test_tabs { css }
import server/scenarios { TestClient }
import ../share/sprints { Hundredths, Seconds, Wind }
import ./decisions
import ./helpers {
  act, amended, confirm, entered, invited, involved, line_in_class_2, look_at_race, on_the_desk,
  protested, refreshed, reject, results_of, signed_in, slip_by, sports_day, strike_out, submitted,
  withdraw,
}
import ./main { play }
import ./protests
import ./shown_times { ShownTime }
import ./time_files

with scenarios, test_tabs

fn sent(person: TestClient, name: Str, seconds: Seconds, wind: Wind = 1.0) -> ShownTime {
  submitted(person, name, seconds, "2026-03-07", wind)
}

test "an official decides nothing about their time that was amended and then submitted afresh" {
  play(() => {
    (us, admin) = (sports_day(), signed_in("admin"))
    reject(admin, amended(us.omar, slip_by(us.olga), 12.50))
    afresh = sent(us.ann, "Bea", 12.50)
    desk = us.olga.open_tab("/desk")
    expect desk.count(css(".docket button, nav .count")) == 0
    expect desk.is_visible("You're involved, so another official has to decide.")
    expect confirm(us.olga, afresh) fails e and e.message == involved
    expect reject(us.olga, afresh) fails e and e.message == involved
    expect amended(us.olga, afresh, 12.55) fails e and e.message == involved

    confirm(admin, afresh)
    expect strike_out(us.olga, refreshed(afresh)) fails e and e.message == involved
    seen = protested(us.ann, afresh)
    ruling = each(Server.protests.uphold(seen, "Yes."), Server.protests.dismiss(seen, "No."))
    expect us.olga.send(ruling) fails e and e.message == involved
    confirm(us.olga, sent(us.ann, "Bea", 12.70))
  })
}

test "a time that was submitted afresh and then amended can leave every official involved" {
  play(() => {
    (us, admin) = (sports_day(), signed_in("admin"))
    reject(us.omar, sent(us.olga, "Cai", 12.05))
    headwind = amended(us.omar, sent(us.ann, "Cai", 12.05), 12.05, -1.0)
    expect confirm(us.olga, headwind) fails e and e.message == involved

    reject(admin, headwind)
    last = amended(admin, sent(us.ann, "Cai", 12.05, -1.0), 12.06, -1.0)
    for official in [copy us.olga, copy us.omar, copy admin] {
      expect confirm(official, last) fails e and e.message == involved
      expect official.open_tab("/desk").texts(css(".decide > .muted"))
        == ["Every official is involved. An admin has to appoint another."]
    }
  })
}

test "confirming all leaves an official's time that was amended and then entered afresh" {
  play(() => {
    us = sports_day()
    first = entered(us.olga, us.sheet("Eve 11.05, Fay 12.70"))
    _ = amended(us.omar, first[0], 11.50)
    admin = signed_in("admin")
    admin.send(Server.decisions.strike_out_race(look_at_race(admin, first), "It was at 11:00."))
    again = entered(us.ann, us.sheet("Eve 11.50, Fay 12.70, Cai 12.90", "11:00"))
    desk = us.olga.open_tab("/desk")
    expect desk.texts(css(".left"))
      == ["“Confirm all” will leave Eve's 11.50 and Fay's 12.70 for another official."]

    act(desk, "Confirm all", "100 m · Sports Day · 7 Mar 2026 · 11:00 · +1.0 m/s")
    expect results_of(on_the_desk(us)) == "Eve 11.50, Fay 12.70"
    expect line_in_class_2() == "Ava 12.60"
    expect us.olga.send(
      Server.decisions.strike_out_race(look_at_race(us.olga, again), "No.")
    ) fails e and e.message.contains("Eve's 11.50: {involved}")
  })
}

test "a slip that's sent again belongs to the official who amended it the first time" {
  play(() => {
    us = sports_day()
    _ = amended(us.omar, slip_by(us.ann), 12.50)
    again = slip_by(us.ann)
    expect amended(us.omar, again, 12.55) fails e and e.message == involved
    _ = amended(us.olga, again, 12.55)
  })
}

test "a time is still yours at the end of a long chain" {
  play(() => {
    (us, admin) = (sports_day(), signed_in("admin"))
    reject(admin, sent(us.olga, "Bea", 13.00))
    for i in 1300..1360 {
      reject(
        admin,
        amended(us.omar, sent(us.ann, "Bea", Hundredths.units(i + 1)), Hundredths.units(i)),
      )
    }

    last = sent(us.ann, "Bea", 13.60)
    expect confirm(us.olga, last) fails e and e.message == involved
    confirm(admin, last)
  })
}

test "a withdrawn time or amendment is nobody's, and links nothing" {
  play(() => {
    us = sports_day()
    withdraw(us.olga, sent(us.olga, "Bea", 12.50))
    withdraw(us.omar, amended(us.omar, slip_by(us.olga), 12.50))
    confirm(each(copy us.olga, copy us.omar), sent(us.ann, "Bea", 12.50))
    confirm(us.omar, slip_by(us.ann))
  })
}

// ## Against a plain model

type Person = ann | olga | omar | admin

// There are few figures, so that they often come back.
type Choice = Int where 0 <= it <= 5

fn seconds_of(figures: Choice) -> Seconds { Hundredths.units(1250 + figures / 2) }

fn wind_of(figures: Choice) -> Wind {
  if figures % 2 == 0 { 1.0 } else { -1.0 }
}

data Hand { person: Person, figures: Choice }
type Amendments = List<Hand> where it.size <= 2

// A time for Bea, which ends up withdrawn, or else rejected by someone with no part in it.
data Attempt { submission: Hand, amendments: Amendments, is_withdrawn: Bool }
type Attempts = List<Attempt> where it.size <= 8

// `amends` is a position in the list of all that's on file.
data Filed { hand: Hand, amends: Int? = none }

// Whether a chain of links leads from the last time on file to one of theirs.
fn is_last_theirs(file: [Filed], person: Person) -> Bool {
  var reached = Set.of([file.size - 1])
  for _ in file {
    for i, one in file {
      for j, other in file {
        is_linked = one.hand.figures == other.hand.figures or one.amends == j or other.amends == i
        if is_linked and reached.has(i) { reached.add(j) }
      }
    }
  }

  any i in 0..file.size { reached.has(i) and file[i].hand.person == person }
}

test "whatever has been amended or submitted afresh, officials decide just what isn't theirs" (
  attempts: Attempts,
) {
  set_time_limit(5m)
  play(() => {
    (us, rex) = (sports_day(), invited("rex", :official).0)
    people = [copy us.ann, copy us.olga, copy us.omar, signed_in("admin")]
    var file = List<Filed>()
    for attempt in attempts {
      var last = attempt.submission
      var shown =
        sent(people[Int(last.person)], "Bea", seconds_of(last.figures), wind_of(last.figures))
      file.push(Filed { hand: last })
      for hand in attempt.amendments {
        if hand.person is :ann or hand.figures == last.figures { continue }

        (official, seconds, wind) =
          (people[Int(hand.person)], seconds_of(hand.figures), wind_of(hand.figures))
        if is_last_theirs(file, hand.person) {
          expect amended(official, shown, seconds, wind) fails e and e.message == involved
        } else {
          shown = amended(official, shown, seconds, wind)
          last = hand
          file.push(Filed { hand, amends: file.size - 1 })
        }
      }

      for person in Person.all[1..] {
        offered = people[Int(person)].send(Server.time_files.open(shown.id)).actions
        expect offered.has(:confirm) != is_last_theirs(file, person)
      }

      if attempt.is_withdrawn {
        withdraw(people[Int(last.person)], shown)
        _ = file.pop()
      } else {
        reject(rex, shown)
      }
    }
  })
}
