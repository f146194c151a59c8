import calls { Edit }
import server/scenarios { TestClient }
import ./main { Delays, at_once, play }
import ./times
import ./time_files
import ./desk
import ./helpers { girl, invited, involved, refreshed, school, sports_day, submitted, withdraw }
import ./protests
import ./runners

with scenarios

fn statuses(coach: TestClient) -> List<marks.Status> {
  coach.send(Server.times.my_latest()).map(it => it.status)
}

test "nobody decides on a time that they submitted, whatever their role" {
  play(() => {
    (ann, olga) = (invited("ann", each(:official, :admin)).0, invited("olga", :official).0)
    tia = submitted(ann, "Tia", 12.50)
    expect helpers.confirm(ann, tia) fails e and e.message == involved
    expect helpers.reject(ann, tia) fails e and e.message == involved
    helpers.confirm(olga, tia)
    expect helpers.strike_out(ann, tia) fails e and e.message == involved
    expect statuses(ann) == [:confirmed]
  })
}

test "an official whose time was turned down can't decide on it when a coach submits it afresh" {
  play(() => {
    (ours, omar) = (school(), invited("omar", :official).0)
    helpers.reject(omar, submitted(ours.official, "Tia", 12.50))
    again = submitted(ours.coach, "Tia", 12.50)
    expect helpers.confirm(ours.official, again) fails e and e.message == involved
    expect ours.official.send(Server.time_files.open(again.id)).actions.is_empty()
    expect ours.official.send(Server.desk.count()) == 0

    helpers.confirm(omar, again)
    _ = ours.confirmed("Tia", 12.60)
  })
}

test "another coach can't confirm, reject, strike out or withdraw a time" {
  play(() => {
    (ours, bo) = (school(), invited("bo").0)
    (waiting, confirmed) = (submitted(ours.coach, "Tia", 12.50), ours.confirmed("Kim", 12.60))
    expect helpers.confirm(bo, waiting) fails e and e.kind is :forbidden
    expect helpers.reject(bo, waiting) fails e and e.kind is :forbidden
    expect helpers.strike_out(bo, confirmed) fails e and e.kind is :forbidden
    expect withdraw(bo, waiting) fails e and e.kind is :forbidden
    expect withdraw(ours.coach, confirmed) fails e
      and e.message == "This time has already been confirmed."
    withdraw(ours.coach, waiting)
    expect statuses(ours.coach) == [:confirmed]
  })
}

test "a withdrawal, a ruling and a correction that aren't allowed each say why" {
  play(() => {
    us = sports_day()
    bea = submitted(us.ann, "Bea", 12.05, "2026-03-07")
    expect withdraw(us.olga, bea) fails e
      and e.message == "Only the person who submitted a time can withdraw it."

    helpers.confirm(us.olga, bea)
    expect us.omar.send(Server.protests.uphold(Seen.of(refreshed(bea)), "It was.")) fails e
      and e.message == "No protest against this time is waiting for a ruling."

    renaming = Edit.of(girl("Bea", "2010-03-15"), girl("Bee", "2010-03-15"))
    expect us.ann.send(Server.runners.correct(bea.run.runner_id, renaming)) fails e
      and e.message
        == "After a confirmed time, only an official who didn't enter a runner can correct them."
  })
}

test "a rejected time can't be confirmed, but can be submitted afresh" {
  play(() => {
    ours = school()
    tia = submitted(ours.coach, "Tia", 12.50)
    helpers.reject(ours.official, tia, "There's no results sheet.")
    expect helpers.confirm(ours.official, tia) fails e
      and e.message == "This time has already been rejected."
    _ = submitted(ours.coach, "Tia", 12.50)
    expect statuses(ours.coach) == [:waiting, :rejected]
  })
}

test "of a confirmation, a rejection and a withdrawal at once, just one takes effect" (
  delays: Delays,
) {
  set_time_limit(5m)
  play(() => {
    (ours, omar) = (school(), invited("omar", :official).0)
    seen = Seen.of(submitted(ours.coach, "Tia", 12.50))
    replies = at_once(3, delays, i => match i {
      0 => ours.official.post_call(Server.decisions.confirm(seen))
      1 => omar.post_call(Server.decisions.reject(seen, "No."))
      else => ours.coach.post_call(Server.times.withdraw(seen))
    })

    left = statuses(ours.coach)
    expect replies.map(it => it == 200)
      == [left == [:confirmed], left == [:rejected], left.is_empty()]
    expect left != [:waiting]
    expect replies.count(it => it == if left.is_empty() { 404 } else { 403 }) == 2
  })
}
