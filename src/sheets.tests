import server/scenarios { TestClient, anonymous, wait }
import ../share/dates { clock, day }
import ./helpers {
  confirm, entered, girl, has_hidden_character, hundred, race_id, refreshed, reject, results_of,
  sports_day, strike_out, withdraw, year_in_full,
}
import ./main { Delays, at_once, play }
import ./runners
import ./times

with scenarios

// Returns each problem, after the name of its field.
fn problems_with(person: TestClient, sheet: Sheet) -> List<Text> {
  before = person.send(Server.times.my_latest())
  _ = entered(person, sheet) catch error {
    expect person.send(Server.times.my_latest()) == before
    others = (error.others else []).map(it => "{it.field else "sheet"}: {it.message}")
    return ["{error.field else "sheet"}: {error.message}"] + others
  }

  []
}

test "each row of a sheet becomes a waiting time in its runner's class, all in one race" {
  play(() => {
    us = sports_day()
    heat = entered(us.ann, us.heat())
    expect results_of(heat) == "Cai 12.55, Bea 12.50, Dee 13.10"
    expect heat.map(it => it.age_class) == [:girls_2, :girls_2, :girls_3]
    for shown in heat {
      expect shown.race == Race { id: race_id(heat), start: clock("10:00") }
      expect shown.run == hundred(shown.run.runner_id, shown.run.seconds, "2026-03-07")
      expect shown.status is :waiting and us.ann.send(Server.times.my_latest()).has(shown)
    }

    expect entered(anonymous(), us.sheet("Ava 12.70")) fails e and e.kind is :signed_out
  })
}

test "every bad row says why, even if the heading is wrong too, and nothing is saved" {
  play(() => {
    us = sports_day()
    _ = us.ann.send(Server.runners.add(girl("Tot", "2020-01-01")))
    var sheet = us.sheet("Bea 12.50, Cai 8.90, Bea 12.70, Dee 1:62.35, Tot 14.00, Ava 12.70")
    sheet.rows.push(Row { runner_id: "nobody", seconds: "12.00" })
    rows: List<Text> = [
      "rows[1].seconds: That's well under the world record for 100 m.",
      "rows[2].runner_id: Bea is already on this sheet.",
      "rows[3].seconds: Enter the time to the hundredth, such as 11.42 or 1:02.35.",
      "rows[4].runner_id: Tot was too young or too old for any class then.",
      "rows[6].runner_id: Choose a runner from the list.",
    ]
    expect problems_with(us.ann, sheet) == rows
    expect problems_with(us.ann, Sheet { ..sheet, wind: none })
      == ["wind: A 100 m time needs its wind reading."] + rows
  })
}

test "a sheet's heading is held to the rules for a single time" {
  play(() => {
    us = sports_day()
    sheet = us.sheet("Dee 1:02.35")
    expect problems_with(us.ann, Sheet { ..sheet, event: :m400 })
      == ["wind: Wind isn't measured for 400 m."]
    expect problems_with(us.ann, Sheet { ..sheet, meet: "Sports Day\u{202e}" })
      == ["meet: {has_hidden_character}"]
    expect problems_with(us.ann, Sheet { ..sheet, date: day("2027-03-02") })
      == ["date: That date hasn't come yet."]
    expect problems_with(us.ann, Sheet { ..sheet, date: day("1899-12-31") })[0]
      == "date: {year_in_full}"
    expect results_of(entered(us.ann, Sheet { ..sheet, event: :m400, wind: none })) == "Dee 62.35"
  })
}

test "a race that starts a minute from now in Jamaica is refused until it has" {
  play(() => {
    us = sports_day()  // It's just after 04:00 there.
    sheet = Sheet { ..us.sheet("Bea 12.50", "04:01"), date: day("2027-03-01") }
    expect problems_with(us.ann, sheet) == ["start: That start time hasn't come yet."]
    wait(1m)
    expect problems_with(us.ann, sheet).is_empty()
  })
}

test "a sheet joins its race under the race's name, with its wind and with new runners" {
  play(() => {
    us = sports_day()
    heat = entered(us.ann, us.heat())
    sheet = Sheet { ..us.sheet("Ava 12.70"), meet: "sports  DAY" }
    expect problems_with(us.olga, Sheet { ..sheet, wind: 1.2 })
      == ["wind: This race already has a wind reading of +1.0 m/s."]
    ava = entered(us.olga, sheet)[0]
    expect ava.race == heat[0].race and ava.run.meet == "Sports Day"

    expect problems_with(us.bo, us.sheet("Bea 12.52"))
      == ["rows[0].runner_id: Bea already has a time in this race."]
    expect problems_with(us.bo, us.sheet("Bea 12.50", "11:00"))
      == ["rows[0].seconds: That time has already been submitted."]
    expect us.bo.send(Server.times.submit(ava.run)) fails e
      and e.message == "That time has already been submitted."
  })
}

test "a sheet with another meet, date, event or start time makes a new race" {
  play(() => {
    us = sports_day()
    (heat, sheet) = (entered(us.ann, us.heat()), us.sheet("Bea 25.00", wind: 0.5))
    other = each(
      Sheet { ..sheet, meet: "Champs" },
      Sheet { ..sheet, date: day("2026-03-08") },
      Sheet { ..sheet, event: :m200 },
      Sheet { ..sheet, start: clock("10:01") },
    )
    expect race_id(entered(us.bo, other)) != race_id(heat)
  })
}

test "a race whose times have all been turned down or withdrawn isn't joined" {
  play(() => {
    us = sports_day()
    heat = entered(us.ann, us.heat())
    withdraw(us.ann, heat[0])
    reject(us.olga, heat[1])
    confirm(us.olga, heat[2])
    sheet = us.sheet("Bea 12.50", wind: 2.4)
    expect problems_with(us.ann, sheet).size == 1

    strike_out(us.olga, refreshed(heat[2]))
    expect race_id(entered(us.ann, sheet)) != race_id(heat)
  })
}

fn field_of(count: Int) -> Text { List.filled_by(count, i => "R{i} 13.00").join(", ") }

test "a race has ten times at most, and a rejected one gives up its place and its runner" {
  play(() => {
    us = sports_day()
    nine = entered(us.ann, us.sheet(field_of(9)))
    expect problems_with(us.bo, us.sheet("Ava 12.70, Bea 12.50"))
      == ["sheet: This race already has 9 times, and can't have more than 10."]
    reject(us.olga, nine[0], "The sheet says 13.10.")
    expect race_id(entered(us.bo, us.sheet("Ava 12.70, R0 13.10"))) == race_id(nine)
    expect entered(us.bo, us.sheet(field_of(10), "11:00", 0.5)).size == 10
  })
}

test "ids don't show a time's place on its sheet, or when its race was first entered" {
  play(() => {
    us = sports_day()
    heat = entered(us.ann, us.heat())
    expect heat.all(it => it.id.size == 32 and it.id[..14] == heat[0].id[..14])
    expect race_id(heat).size == 18 and not race_id(heat).contains(heat[0].id[..8])
  })
}

type Clash = nothing | wind | runner | places

test "sheets for one race that arrive at once make one race, or just one is saved" (
  clash: Clash,
  delays: Delays,
) {
  set_time_limit(5m)
  play(() => {
    us = sports_day()
    second = match clash {
      :nothing => us.sheet(field_of(7))
      :wind => us.sheet("Ava 12.70", wind: 1.2)
      :runner => us.sheet("Ava 12.70, Bea 12.52")
      :places => us.sheet(field_of(8))
    }

    (people, sheets) = ([copy us.bo, copy us.omar], [us.heat(), second])
    replies = at_once(2, delays, i => people[i].post_call(Server.sheets.enter(sheets[i])))
    expect replies.sorted() == [200, if clash is :nothing { 200 } else { 400 }]

    saved = people.map(it => it.send(Server.times.my_latest()))
    for i, its in saved {
      expect its.size == Int(replies[i] == 200) * sheets[i].rows.size
    }

    expect Set.of(saved.flat_map(its => its.map(it => it.race))).size == 1
  })
}
