import server/scenarios { TestClient, anonymous, wait }
import ../share/dates { day }
import ./helpers { girl, has_hidden_character, hundred, invited, runner_id, submitted }
import ./main { Delays, at_once, play }
import ./runners

with scenarios

fn refusal_of(coach: TestClient, run: Run) -> Text {
  _ = coach.send(Server.times.submit(run)) catch error { return error.message }
  "It was accepted."
}

test "a time goes in the runner's class on the day of the race" {
  play(() => {
    ann = invited("ann").0
    expect submitted(ann, "Tia", 12.50, "2025-08-31").age_class is :girls_3
    expect submitted(ann, "Tia", 12.50, "2025-09-01").age_class is :girls_2
  })
}

test "the records go back to a runner who was born on 1 January 1900" {
  play(() => {
    ann = invited("ann").0
    _ = ann.send(Server.runners.add(girl("Una", born: "1900-01-01")))
    expect submitted(ann, "Una", 13.50, "1915-10-02", 1.0).age_class is :girls_2
  })
}

test "a time that can't be right is refused, with the reason" {
  play(() => {
    ann = invited("ann").0
    run = submitted(ann, "Tia", 12.50).run
    expect refusal_of(ann, Run { ..run, meet: "sports day" })
      == "That time has already been submitted."
    expect refusal_of(ann, Run { ..run, wind: none }) == "A 100 m time needs its wind reading."
    expect refusal_of(ann, Run { ..run, event: :m200 })
      == "That's well under the world record for 200 m."
    expect refusal_of(ann, Run { ..run, event: :m400, seconds: 61.00 })
      == "Wind isn't measured for 400 m."
    expect refusal_of(ann, Run { ..run, runner_id: "nobody" }) == "Choose a runner from the list."
    expect refusal_of(ann, Run { ..run, date: day("2020-08-31") })
      == "Tia was too young or too old for any class then."
    expect anonymous().send(Server.times.submit(run)) fails e and e.kind is :signed_out
    expect ann.send(Server.times.my_latest()).size == 1
  })
}

test "a meet's name can't turn round the date and the wind that are shown after it" {
  play(() => {
    ann = invited("ann").0
    run = Run { ..hundred(runner_id(ann, "Tia"), 12.50), meet: "Sports Day\u{202e}" }
    expect refusal_of(ann, run) == has_hidden_character
  })
}

test "tomorrow's race is refused until it's tomorrow in Jamaica" {
  play(() => {
    ann = invited("ann").0
    run = hundred(runner_id(ann, "Tia"), 12.50, "2027-03-02")
    wait(19h)  // It's now 23:00 in Jamaica, and already 2 March in UTC.
    expect refusal_of(ann, run) == "That date hasn't come yet."
    wait(1h)
    expect refusal_of(ann, run) == "It was accepted."
  })
}

test "when two coaches submit the same time at once, it's saved once" (delays: Delays) {
  set_time_limit(5m)
  play(() => {
    coaches = [invited("ann").0, invited("bo").0]
    run = hundred(runner_id(coaches[0], "Tia"), 12.50)
    replies = at_once(2, delays, i => coaches[i].post_call(Server.times.submit(run)))
    expect replies.sorted() == [200, 400]
    expect coaches.map(it => it.send(Server.times.my_latest()).size)
      == replies.map(it => Int(it == 200))
  })
}
