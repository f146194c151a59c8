import calls { Edit, Seen }
import server/access_test { Customer }
import server/scenarios { TestClient, anonymous }
import server/two_worlds
import ./careers
import ./helpers {
  School, amended, confirm, entered, girl, hundred, invited, protested, refreshed, reject,
  runner_id, school, sheet_of, signed_in, strike_out, submitted,
}
import ./main { play }
import ./people
import ./protests
import ./races
import ./runners
import ./sheets
import ./shown_times { ShownTime }
import ./time_files
import ./times

// This finds each export by itself, and fails if a coach can see or change what's another's, or if
// anyone can use what's above their role. The list has what the school is meant to share.
test "each route keeps users apart" with scenarios {
  set_time_limit(5m)
  access_test.run(play, set_up_users, [
    :shared("/_calls/careers/open"),
    :shared("/_calls/protests/raise"),
    :shared("/_calls/races/open"),
    :shared("/_calls/records/*"),
    :shared("/_calls/reset/*"),
    :shared("/_calls/results/search"),
    :shared("/_calls/runners/list"),
    :shared("/_calls/sheets/enter"),
    :shared("/_calls/time_files/open"),
    :shared("/_calls/times/submit"),
  ])
}

// The test above lets a `:shared` route send anything. The next ones play a scene twice, changing
// only a secret, and fail if any route then sends an outsider something different.
test "only an admin can tell what a member's email address is" with scenarios {
  set_time_limit(5m)
  two_worlds.run(play, worlds => {
    (admin, (bo, _)) = (signed_in("admin"), invited("bo"))
    _ = worlds.secretly_either(
      owner: admin,
      outsiders: [bo, anonymous()],
      () => admin.post_call(Server.people.invite("Ann", "ann@example.com", :coach)),
      () => admin.post_call(Server.people.invite("Ann", "amy@example.com", :coach)),
    )
    try_to_amend(bo, submitted(bo, "Tia", 12.50))
    _ = entered(bo, sheet_of(bo, "Tia 12.70"))
  })
}

test "beyond their class, other coaches and visitors learn nothing of a birth date" with scenarios {
  set_time_limit(5m)
  two_worlds.run(play, worlds => {
    (bo, ours) = (invited("bo").0, school())
    _ = worlds.secretly_either(
      owner: bo,
      outsiders: [copy ours.coach, anonymous()],
      // These are in one year group, and differ in their day, month and year.
      () => bo.post_call(Server.runners.add(girl("Tia", born: "2009-09-02"))),
      () => bo.post_call(Server.runners.add(girl("Tia", born: "2010-08-31"))),
    )
    try_to_amend(ours.coach, submitted(ours.coach, "Tia", 12.50))
    _ = entered(ours.coach, sheet_of(ours.coach, "Tia 12.70"))
    visit(ours.confirmed("Tia", 12.60))
  })
}

test "a visitor can't tell that a time is waiting" with scenarios {
  set_time_limit(5m)
  two_worlds.run(play, worlds => {
    ann = invited("ann").0
    submitting = Server.times.submit(hundred(runner_id(ann, "Tia"), 12.50))
    _ = worlds.secretly(owner: ann, outsiders: [anonymous()], () => ann.post_call(submitting))
  })
}

// The hidden time would be a record and a personal best, so it would show wherever it was counted.
test "a visitor can't tell that a record holder has a waiting or rejected time" with scenarios {
  set_time_limit(5m)
  is_rejected = each(false, true)
  two_worlds.run(play, worlds => {
    ours = school()
    run = hundred(ours.confirmed("Tia", 12.60).run.runner_id, 12.10)
    _ = worlds.secretly(owner: ours.coach, outsiders: [anonymous()], () => {
      reply = ours.coach.post_call(Server.times.submit(run))
      secret = ours.coach.send(Server.times.my_latest())[0]
      if is_rejected { reject(ours.official, secret, "There's no sheet.") }

      reply
    })

    visit(ours.confirmed("Tia", 12.50))
  })
}

test "a visitor can't tell that a runner with no confirmed time exists" with scenarios {
  set_time_limit(5m)
  has_times = each(false, true)
  two_worlds.run(play, worlds => {
    ours = school()
    _ = worlds.secretly(owner: ours.coach, outsiders: [anonymous()], () => {
      reply = ours.coach.post_call(Server.runners.add(girl("Kim")))
      if not has_times { return reply }

      _ = submitted(ours.coach, "Kim", 12.10)
      secret = submitted(ours.coach, "Kim", 12.20)
      reject(ours.official, secret, "There's no sheet.")
      reply
    })

    visit(ours.confirmed("Tia", 12.50))
  })
}

// The hidden time would be a record.
test "a visitor can't tell that a race has a waiting or rejected time" with scenarios {
  set_time_limit(5m)
  is_rejected = each(false, true)
  two_worlds.run(play, worlds => {
    ours = school()
    hidden = sheet_of(ours.coach, "Kim 12.10")
    tia = entered(ours.coach, sheet_of(ours.coach, "Tia 12.50"))
    _ = worlds.secretly(owner: ours.coach, outsiders: [anonymous()], () => {
      reply = ours.coach.post_call(Server.sheets.enter(hidden))
      secret = ours.coach.send(Server.times.my_latest())[0]
      if is_rejected { reject(ours.official, secret, "There's no sheet.") }

      reply
    })

    confirm(ours.official, tia[0])
    visit(tia[0])
  })
}

test "a visitor can't tell what a confirmed time's figures were before it was amended"
    with scenarios {
  set_time_limit(5m)
  two_worlds.run(play, worlds => {
    (ours, omar) = (school(), invited("omar", :official).0)
    (one, other) = (sheet_of(ours.coach, "Tia 12.05"), sheet_of(ours.coach, "Tia 12.95", wind: 2.4))
    _ = worlds.secretly_either(
      owner: ours.coach,
      outsiders: [anonymous()],
      () => ours.coach.post_call(Server.sheets.enter(one)),
      () => ours.coach.post_call(Server.sheets.enter(other)),
    )
    right = amended(ours.official, ours.coach.send(Server.times.my_latest())[0], 12.50, -1.0)
    confirm(omar, right)
    visit(right)
  })
}

type Outcome = open | dismissed | upheld

test "a visitor can't tell what a protest's grounds are, before or after its ruling"
    with scenarios {
  set_time_limit(5m)
  outcome = each(Outcome.open, :dismissed, :upheld)
  two_worlds.run(play, worlds => {
    ours = school()
    seen = Seen.of(ours.confirmed("Tia", 12.50))
    _ = worlds.secretly_either(
      owner: ours.coach,
      outsiders: [anonymous()],
      () => ours.coach.post_call(Server.protests.raise(seen, "She is too old.")),
      () => ours.coach.post_call(Server.protests.raise(seen, "She jumped the gun.")),
    )
    current = Seen.of(refreshed(seen.value))
    match outcome {
      :open => {}
      :dismissed => ours.official.send(Server.protests.dismiss(current, "It was fair."))
      :upheld => ours.official.send(Server.protests.uphold(current, "It wasn't fair."))
    }

    visit(seen.value)
  })
}

fn try_to_amend(coach: TestClient, shown: ShownTime) {
  expect amended(coach, shown, 12.55) fails e and e.kind is :forbidden
  expect amended(anonymous(), shown, 12.55) fails e and e.kind is :signed_out
}

// A visitor who is refused everything learns nothing either, so make sure that they get this far.
fn visit(shown: ShownTime) {
  expect anonymous().send(Server.time_files.open(shown.id)).shown.run == shown.run
  expect anonymous().send(Server.careers.open(shown.run.runner_id)).name == shown.runner
  race = shown.race else return
  expect anonymous().send(Server.races.open(race.id)).shown.times.any(it => it.id == shown.id)
}

// This is called for each of two users, on one server. If the test can't make an export work, it
// prints a line to add here, and a release waits for that.
fn set_up_users(name: Str) -> Customer {
  (coach, signed_out, admin) = (invited(name).0, invited("old-{name}").0, signed_in("admin"))
  expect signed_out.post("/_calls/sign_out", "").status() == 204
  official = invited("official-{name}", :official).0
  (leaver, leaver_id) = invited("left-{name}", :official)
  ours = School { coach: copy coach, official: copy official }
  _ = entered(coach, sheet_of(coach, "Racer-{name} 12.80"))
  _ = submitted(coach, "Runner {name}", 12.50)
  _ = amended(official, submitted(coach, "Runner {name}", 12.04), 12.40)
  _ = protested(coach, ours.confirmed("Runner {name}", 12.60))
  _ = ours.confirmed("Runner {name}", 12.70)
  strike_out(official, ours.confirmed("Runner {name}", 12.90))
  newcomer = girl("Newcomer {name}")
  correction = Edit.of(newcomer, girl(newcomer.name, born: "2010-04-05"))
  _ = coach.send(Server.runners.correct(coach.send(Server.runners.add(newcomer)), correction))
  Customer {
    people: [coach],
    staff: [copy admin, copy official],  // They may see every user's data.
    staff_only: [
      "/_calls/people/*", "/_calls/decisions/*", "/_calls/desk/*", "/_calls/protests/uphold",
      "/_calls/protests/dismiss", "/_calls/amendments/*",
    ],
    refused: [(signed_out, "/_calls/runners/list"), (official, "/_calls/people/*")],
    leavers: [(leaver, admin.new_call(Server.people.set_disabled(leaver_id, true)))],
  }
}
