import server/scenarios { TestClient }
import ./main { Delays, at_once, play }
import ./times
import ./time_files
import ./desk
import ./helpers { invited, school, submitted }

with scenarios

fn statuses(coach: TestClient) -> List<marks.Status> {
  coach.send(Server.times.my_latest()).map(it => it.status)
}

test "nobody decides on a time that they submitted, whatever their role" {
  play(() => {
    (ann, olga) = (invited("ann", each(:official, :admin)).0, invited("olga", :official).0)
    seen = Seen.of(submitted(ann, "Tia", 12.50))
    refusal = "You submitted this time, so another official has to decide on it."
    expect ann.send(Server.decisions.confirm(seen)) fails e and e.message == refusal
    expect ann.send(Server.decisions.reject(seen, "No.")) fails e and e.message == refusal
    olga.send(Server.decisions.confirm(seen))
    expect ann.send(Server.decisions.strike_out(seen, "No.")) fails e and e.message == refusal
    expect statuses(ann) == [:confirmed]
  })
}

test "an official whose time was turned down can't decide on it when a coach submits it afresh" {
  play(() => {
    (ours, omar) = (school(), invited("omar", :official).0)
    omar.send(Server.decisions.reject(Seen.of(submitted(ours.official, "Tia", 12.50)), "No."))
    again = submitted(ours.coach, "Tia", 12.50)
    refusal = "You submitted this time, so another official has to decide on it."
    expect ours.official.send(Server.decisions.confirm(Seen.of(again))) fails e
      and e.message == refusal
    expect ours.official.send(Server.time_files.open(again.id)).actions.is_empty()
    expect ours.official.send(Server.desk.count()) == 0

    omar.send(Server.decisions.confirm(Seen.of(again)))
    _ = ours.confirmed("Tia", 12.60)
  })
}

test "another coach can't confirm, reject, strike out or withdraw a time" {
  play(() => {
    (ours, bo) = (school(), invited("bo").0)
    (waiting, confirmed) =
      (Seen.of(submitted(ours.coach, "Tia", 12.50)), Seen.of(ours.confirmed("Kim", 12.60)))
    expect bo.send(Server.decisions.confirm(waiting)) fails e and e.kind is :forbidden
    expect bo.send(Server.decisions.reject(waiting, "No.")) fails e and e.kind is :forbidden
    expect bo.send(Server.decisions.strike_out(confirmed, "No.")) fails e and e.kind is :forbidden
    expect bo.send(Server.times.withdraw(waiting)) fails e and e.kind is :forbidden
    expect ours.coach.send(Server.times.withdraw(confirmed)) fails e
      and e.message == "This time has already been confirmed."
    ours.coach.send(Server.times.withdraw(waiting))
    expect statuses(ours.coach) == [:confirmed]
  })
}

test "a rejected time can't be confirmed, but can be submitted afresh" {
  play(() => {
    ours = school()
    seen = Seen.of(submitted(ours.coach, "Tia", 12.50))
    ours.official.send(Server.decisions.reject(seen, "There's no results sheet."))
    expect ours.official.send(Server.decisions.confirm(seen)) fails e
      and e.message == "This time has already been rejected."
    _ = submitted(ours.coach, "Tia", 12.50)
    expect statuses(ours.coach) == [:waiting, :rejected]
  })
}

test "of a confirmation, a rejection and a withdrawal at once, just one takes effect" (
  delays: Delays,
) {
  set_time_limit(5m)
  play(() => {
    (ours, omar) = (school(), invited("omar", :official).0)
    seen = Seen.of(submitted(ours.coach, "Tia", 12.50))
    replies = at_once(3, delays, i => match i {
      0 => ours.official.post_call(Server.decisions.confirm(seen))
      1 => omar.post_call(Server.decisions.reject(seen, "No."))
      else => ours.coach.post_call(Server.times.withdraw(seen))
    })

    left = statuses(ours.coach)
    expect replies.map(it => it == 200)
      == [left == [:confirmed], left == [:rejected], left.is_empty()]
    expect left != [:waiting]
    expect replies.count(it => it == if left.is_empty() { 404 } else { 403 }) == 2
  })
}
