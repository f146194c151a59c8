import calls { Edit }
import test_tabs { BrowserTab, css, open_tab }
import server/scenarios { TestClient, anonymous, kill, start, wait }
import ./decisions
import ./desk
import ./helpers {
  SportsDay, amended, confirm, confirm_all, entered, girl, involved, line_in_class_2, look_at_race,
  on_the_desk, reject, results_of, signed_in, slip_by, sports_day, submitted, withdraw,
}
import ./main { Delays, at_once, play }
import ./runners
import ./time_files
import ./times

with scenarios, test_tabs

// Also checks that the desk is left as it was.
fn refusal(
  us: SportsDay,
  person: TestClient,
  shown: ShownTime,
  seconds: Seconds,
  wind: Wind? = 1.0,
) -> Text {
  before = on_the_desk(us)
  _ = amended(person, shown, seconds, wind) catch error {
    expect on_the_desk(us) == before
    return error.message
  }

  "It was accepted."
}

test "the right figures wait in place of the wrong ones, and change no record until confirmed" {
  play(() => {
    us = sports_day()
    slip = slip_by(us.ann)
    right = amended(us.olga, slip, 12.50)
    kill()
    start([])
    expect on_the_desk(us)
      == [ShownTime { ..slip, id: right.id, run: Run { ..slip.run, seconds: 12.50 } }]
    expect line_in_class_2() == "Ava 12.60"
    expect confirm(us.omar, slip) fails e and e.message == "This time has already been amended."

    confirm(us.omar, right)
    expect line_in_class_2() == "Ava 12.60, Bea 12.50"
  })
}

test "figures that couldn't be submitted, or that change nothing, are refused" {
  play(() => {
    us = sports_day()
    (slip, other) = (slip_by(us.ann), submitted(us.ann, "Bea", 12.70, "2026-03-07"))
    lap = us.ann.send(Server.times.submit(Run {
      ..slip.run,
      event: :m400,
      seconds: 52.35,
      wind: none,
    }))

    expect refusal(us, us.olga, slip, 8.90) == "That's well under the world record for 100 m."
    expect refusal(us, us.olga, slip, 12.50, none) == "A 100 m time needs its wind reading."
    expect refusal(us, us.olga, slip, 12.05) == "Nothing has been changed."
    expect refusal(us, us.olga, slip, other.run.seconds) == "That time has already been submitted."
    expect refusal(us, us.olga, lap, 62.35) == "Wind isn't measured for 400 m."
  })
}

test "a coach amends nothing, and nobody amends their own time or one that isn't waiting" {
  play(() => {
    us = sports_day()
    (ava, slip) = (us.ann.send(Server.times.my_latest())[0], slip_by(us.ann))
    for coach in [copy us.ann, copy us.bo] {
      expect refusal(us, coach, slip, 12.50) == "Only an official can decide that."
    }

    expect amended(anonymous(), slip, 12.50) fails e and e.kind is :signed_out
    expect refusal(us, us.olga, submitted(us.olga, "Cai", 12.05), 12.50) == involved
    expect refusal(us, us.omar, ava, 12.50) == "This time has already been confirmed."
    reject(us.omar, slip)
    expect refusal(us, us.olga, slip, 12.50) == "This time has already been rejected."
  })
}

test "an amendment is refused if the runner has been corrected since the official saw the time" {
  play(() => {
    us = sports_day()
    slip = slip_by(us.ann)
    renaming = Edit.of(girl("Bea", "2010-03-15"), girl("Bee", "2010-03-15"))
    _ = us.ann.send(Server.runners.correct(slip.run.runner_id, renaming))
    expect refusal(us, us.olga, slip, 12.50).contains("has changed since")
  })
}

test "a time can be amended again, and is confirmed by nobody who had a hand in it" {
  play(() => {
    (us, admin) = (sports_day(), signed_in("admin"))
    first = amended(us.olga, slip_by(us.ann), 12.50)
    expect refusal(us, us.olga, first, 12.55) == involved
    second = amended(us.omar, first, each(12.55, 12.05))
    expect on_the_desk(us) == [second]
    for official in [copy us.olga, copy us.omar] {
      expect confirm(official, second) fails e and e.message == involved
    }

    confirm(admin, second)
    expect line_in_class_2() == "Ava 12.60, Bea {second.run.seconds}"
  })
}

test "an official can't confirm their own time once someone else has amended it" {
  play(() => {
    us = sports_day()
    right = amended(us.olga, slip_by(us.omar), 12.05, -1.0)
    expect confirm(us.omar, right) fails e and e.message == involved
    expect us.omar.send(Server.desk.stuck()).is_empty()
    _ = amended(signed_in("admin"), right, 12.50)
    expect us.omar.send(Server.desk.stuck()).size == 1
  })
}

test "of two amendments and a confirmation at once, just one takes effect" (delays: Delays) {
  set_time_limit(5m)
  play(() => {
    (us, admin) = (sports_day(), signed_in("admin"))
    seen = Seen.of(slip_by(us.ann))
    replies = at_once(3, delays, i => match i {
      0 => us.olga.post_call(Server.amendments.amend(seen, 12.50, 1.0))
      1 => us.omar.post_call(Server.amendments.amend(seen, 12.55, 1.0))
      else => admin.post_call(Server.decisions.confirm(seen))
    })

    waiting = results_of(on_the_desk(us))
    expect replies.sorted() == [200, 403, 403]
    expect waiting == ["Bea 12.50", "Bea 12.55", ""][replies.find(200) else 0]
    expect line_in_class_2() == if waiting == "" { "Ava 12.60, Bea 12.05" } else { "Ava 12.60" }
  })
}

// ## What's shown afterwards

fn history_on(tab: BrowserTab) -> List<Text> { tab.texts(css(".entry, .reason")) }

test "the coach finds what they sent, and who amended it, from their latest times" {
  play(() => {
    us = sports_day()
    slip = slip_by(us.ann)
    wait(24h)
    right = amended(us.olga, slip, 12.50)
    tab = us.ann.open_tab("/submit")
    expect tab.texts(css("aside li :is(.clock, .badge)"))
      == ["12.05", "Amended", "12.60", "Confirmed"]
    tab.click("Bea")
    story: List<Text> = [
      "Submitted by ann on 1 Mar 2027",
      "Amended by olga on 2 Mar 2027",
      "From 12.05 at +1.0 m/s to 12.50 at +1.0 m/s.",
    ]
    expect history_on(tab) == story and tab.count(css(".actions")) == 0
    expect tab.texts(css(".alert"))
      == ["These figures were amended. The time is now 12.50 (waiting)."]
    tab.click("12.50")
    expect tab.address() == "/times/{right.id}" and history_on(tab) == story
  })
}

test "staff see every amendment of a confirmed time, and a visitor sees none" {
  play(() => {
    us = sports_day()
    slip = slip_by(us.ann)
    _ = amended(us.olga, submitted(us.ann, "Bea", 13.07, "2026-03-07"), 13.70)
    right = amended(us.omar, amended(us.olga, slip, 12.50), 12.50, -1.0)
    confirm(signed_in("admin"), right)
    expect history_on(us.bo.open_tab("/times/{right.id}")) == [
      "Submitted by ann on 1 Mar 2027",
      "Amended by olga on 1 Mar 2027",
      "From 12.05 at +1.0 m/s to 12.50 at +1.0 m/s.",
      "Amended by omar on 1 Mar 2027",
      "From 12.50 at +1.0 m/s to 12.50 at −1.0 m/s.",
      "Confirmed by Mrs Grant on 1 Mar 2027",
    ]
    expect us.ann.send(Server.time_files.open(slip.id)).latest?.id == right.id
    expect history_on(open_tab("/times/{right.id}", browser: "visitor"))
      == ["Submitted by omar on 1 Mar 2027", "Confirmed by Mrs Grant on 1 Mar 2027"]
    expect anonymous().send(Server.time_files.open(slip.id)) fails e and e.kind is :not_found
  })
}

test "what the coach sent is still on file once the amendment is withdrawn" {
  play(() => {
    us = sports_day()
    slip = slip_by(us.ann)
    right = amended(us.olga, slip, 12.50)
    for shown in [slip, right] {
      expect withdraw(us.ann, shown) fails e and e.kind is :forbidden
    }

    withdraw(us.olga, right)
    tab = us.ann.open_tab("/times/{slip.id}")
    expect history_on(tab)[2] == "From 12.05 at +1.0 m/s to 12.50 at +1.0 m/s."
    expect tab.is_visible("These figures were amended, and the official then withdrew the time.")
    expect on_the_desk(us).is_empty()
  })
}

test "amended figures cause no warning on the desk, until they're sent again" {
  play(() => {
    us = sports_day()
    _ = amended(us.olga, slip_by(us.ann), 12.50, each(1.0, 2.4))
    expect us.omar.open_tab("/desk").count(css(".alert")) == 0
    expect us.ann.open_tab("/times/{slip_by(us.ann).id}")
      .has_text(css("main"), "turned down before")
  })
}

// ## In a race

test "a time in a full race is amended, and the others stay as they were" {
  play(() => {
    us = sports_day()
    others = List.filled_by(8, i => "Girl{i} 13.1{i}").join(", ")
    heat = entered(us.ann, us.sheet("Bea 12.05, Cai 12.55, {others}"))
    seen_before = look_at_race(us.omar, heat)
    right = amended(us.olga, heat[0], 12.58)
    expect us.omar.send(Server.desk.open()).waiting.cards.size == 1
    expect on_the_desk(us) == [heat[1], right] + heat[2..] and right.race == heat[0].race
    expect us.omar.send(Server.decisions.confirm_all(seen_before)) fails e
      and e.message.starts_with("This race has changed since")

    confirm_all(us.omar, heat)
    expect on_the_desk(us).is_empty() and line_in_class_2() == "Ava 12.60, Cai 12.55"
  })
}

test "confirming all leaves the time that this official amended" {
  play(() => {
    us = sports_day()
    heat = entered(us.ann, us.heat())
    right = amended(us.olga, heat[1], 12.45)
    confirm_all(us.olga, heat)
    expect on_the_desk(us) == [right]
  })
}

test "one runner's wind can't be amended in a race that has another's time" {
  play(() => {
    us = sports_day()
    heat = entered(us.ann, us.sheet("Bea 12.05, Cai 12.55"))
    match each("waiting", "confirmed", "rejected") {
      "confirmed" => confirm(us.omar, heat[1])
      "rejected" => reject(us.omar, heat[1])
      else => {}
    }

    expect refusal(us, us.olga, heat[0], 12.05, -1.0)
      .starts_with("This race's other times have a wind reading of +1.0 m/s.")
  })
}

test "a race's only time can have its wind amended, and a later sheet has to agree" {
  play(() => {
    us = sports_day()
    slip = entered(us.ann, us.sheet("Bea 12.05"))[0]
    right = amended(us.omar, amended(us.olga, slip, 12.50), 12.50, -1.0)
    expect on_the_desk(us) == [right] and right.race?.start == slip.race?.start
    expect entered(us.bo, us.sheet("Cai 12.55")) fails e
      and e.message == "This race already has a wind reading of −1.0 m/s."
    expect entered(us.bo, us.sheet("Cai 12.55", wind: -1.0))[0].race == right.race
  })
}
