import calls { Edit, Seen }
import test_tabs { BrowserTab, css, open_tab }
import server/scenarios { anonymous, becomes_true }
import ../share/dates { day }
import ../share/sprints { Event, Wind }
import ./main { Delays, at_once, play }
import ./protests
import ./runners
import ./sheets { Sheet }
import ./decisions
import ./helpers {
  SportsDay, act, amended, confirm, confirm_all, entered, girl, hundred, last_steps,
  line_in_class_2, look_at_race, on_the_desk, protested, race_id, refreshed, reject, runner_id,
  sports_day, strike_out, submitted, withdraw,
}
import ./records
import ./times

with scenarios, test_tabs

fn rows_of(race_page: BrowserTab) -> List<Text> {
  race_page.texts(css("tbody td")).chunks(4).map(cells => cells.join(" · "))
}

test "a time links to its race, which has its details and its times, fastest first" {
  play(() => {
    us = sports_day()
    heat = entered(us.ann, us.heat())
    tab = us.bo.open_tab("/times/{heat[2].id}")
    tab.click("The 10:00 race")
    expect tab.texts(css("h1, dd")) == ["Sports Day, 100 m", "7 Mar 2026", "10:00", "+1.0 m/s"]
    expect rows_of(tab) == [
      "Bea · 12.50 · Girls Class 2 · Waiting",
      "Cai · 12.55 · Girls Class 2 · Waiting",
      "Dee · 13.10 · Girls Class 3 · Waiting",
    ]
  })
}

test "a visitor sees just a race's times that were ever confirmed, and no race until there's one" {
  play(() => {
    us = sports_day()
    heat = entered(us.ann, us.heat())
    (id, cai, bea) = (race_id(heat), heat[0], heat[1])
    (hidden, missing) = (Server.races.open(id), Server.races.open("0123456789abcdef01"))
    expect anonymous().send(hidden) fails e and e.kind is :not_found
    expect anonymous().post_call(hidden).body == anonymous().post_call(missing).body

    confirm(us.olga, bea)
    reject(us.olga, cai, "She ran out of her lane.")
    visitor = open_tab("/races/{id}", browser: "visitor")
    expect rows_of(visitor) == ["Bea · 12.50 · Girls Class 2 · Confirmed"]
    expect rows_of(us.bo.open_tab("/races/{id}")) == [
      "Bea · 12.50 · Girls Class 2 · Confirmed",
      "Cai · 12.55 · Girls Class 2 · Rejected",
      "Dee · 13.10 · Girls Class 3 · Waiting",
    ]

    strike_out(us.olga, refreshed(bea), "So did she.")
    expect becomes_true(15s, () => rows_of(visitor) == ["Bea · 12.50 · Girls Class 2 · Struck out"])
  })
}

test "a race goes when its last time is withdrawn" {
  play(() => {
    us = sports_day()
    heat = entered(us.ann, us.heat())
    for shown in heat { withdraw(us.ann, shown) }
    expect us.ann.open_tab("/races/{race_id(heat)}").is_visible("That race isn't here.")
  })
}

// ## Deciding

test "confirming all leaves the official's own times, and those already decided" {
  play(() => {
    us = sports_day()
    heat = entered(us.ann, us.heat())
    _ = entered(us.olga, us.sheet("Ava 12.70"))
    reject(us.omar, heat[2])
    expect confirm_all(us.bo, heat) fails e and e.kind is :forbidden
    confirm_all(us.olga, heat)
    expect confirm_all(us.olga, heat) fails e
      and e.message == "This race has no time that you may confirm."
    expect last_steps(us, heat) == [
      "Bea: Confirmed by olga.",
      "Cai: Confirmed by olga.",
      "Ava: Submitted by olga.",
      "Dee: Rejected by omar. No.",
    ]
  })
}

test "confirming all leaves a time that the official once submitted singly" {
  play(() => {
    us = sports_day()
    single = submitted(us.olga, "Bea", 12.50, "2026-03-07")
    reject(us.omar, single)
    heat = entered(us.ann, us.heat())
    confirm_all(us.olga, heat)
    expect last_steps(us, heat)
      == ["Bea: Submitted by ann.", "Cai: Confirmed by olga.", "Dee: Confirmed by olga."]
  })
}

type Change = added | withdrawn | swapped | renamed | redated | confirmed | rejected | protested

fn make(change: Change, us: SportsDay, heat: [ShownTime], eve: ShownTime) {
  (cai, dee) = (girl("Cai", "2010-03-15"), heat[2])
  correction =
    Edit.of(cai, if change is :renamed { girl("Kai", "2010-03-15") } else { girl("Cai") })
  if change is :withdrawn | :swapped { withdraw(us.ann, dee) }
  match change {
    :withdrawn => {}
    :added => _ = entered(us.bo, us.sheet("Ava 12.70"))
    :swapped => _ = entered(us.bo, us.sheet("Dee 13.10"))
    :renamed | :redated =>
      _ = us.ann.send(Server.runners.correct(heat[0].run.runner_id, correction))
    :confirmed => confirm(us.omar, dee)
    :rejected => reject(us.omar, dee)
    :protested => us.omar.send(Server.protests.dismiss(protested(us.bo, eve), "No."))
  }
}

test "a decision on a race that has changed in any way is refused, and changes nothing" {
  play(() => {
    us = sports_day()
    (heat, eve) = (entered(us.ann, us.heat()), entered(us.ann, us.sheet("Eve 13.00"))[0])
    confirm(us.omar, eve)
    seen = look_at_race(us.olga, heat)
    make(each(Change.all), us, heat, eve)
    changed = look_at_race(us.olga, heat)

    decision =
      each(Server.decisions.confirm_all(seen), Server.decisions.strike_out_race(seen, "No."))
    expect us.olga.send(decision) fails e and e.message.starts_with("This race has changed since")
    expect look_at_race(us.olga, heat).value == changed.value
  })
}

test "of two officials who confirm a race as a time joins it, one at most succeeds" (
  delays: Delays,
) {
  set_time_limit(5m)
  play(() => {
    us = sports_day()
    (heat, late) = (entered(us.ann, us.heat()), us.sheet("Ava 12.70"))
    seen = look_at_race(us.olga, heat)
    replies = at_once(3, delays, i => match i {
      0 => us.olga.post_call(Server.decisions.confirm_all(seen))
      1 => us.omar.post_call(Server.decisions.confirm_all(seen))
      else => us.bo.post_call(Server.sheets.enter(late))
    })

    step = match replies {
      [200, 400, 200] => "Confirmed by olga."
      [400, 200, 200] => "Confirmed by omar."
      [400, 400, 200] => "Submitted by ann."
      else => panic("the sheet has to be saved, and a stale decision refused")
    }

    expect last_steps(us, heat)
      == ["Bea: {step}", "Cai: {step}", "Ava: Submitted by bo.", "Dee: {step}"]
  })
}

// ## Striking out

const faulty = "The gauge was faulty."

fn strike_out_on(race_page: BrowserTab) {
  race_page.click("Strike out the race")
  race_page.type("Reason", faulty)
  race_page.click(css("dialog button", text: "Strike out"))
}

test "a race is struck out whole once its protest is dismissed, and can then be entered afresh" {
  play(() => {
    us = sports_day()
    heat = entered(us.ann, us.heat())
    confirm_all(us.olga, heat)
    _ = entered(us.bo, us.sheet("Ava 12.70"))
    cai = protested(us.bo, heat[0])

    (before, tab) = (last_steps(us, heat), us.omar.open_tab("/races/{race_id(heat)}"))
    obstacle = "Cai's 12.55: This time is under protest, which needs a ruling first."
    expect tab.texts(css("aside .alert")) == [obstacle]
    strike_out_on(tab)
    expect tab.is_visible("Nothing was struck out. {obstacle}") and last_steps(us, heat) == before
    tab.click("Cancel")

    us.omar.send(Server.protests.dismiss(cai, "She ran fairly."))
    tab.reload()
    expect tab.texts(css("aside :is(.effect, .alert)")) == [
      "Girls Class 2: Striking it out would leave the record with Ava (12.60). Bea (12.50) would leave the line of holders.",
      "Girls Class 3: Striking it out would leave the record vacant. Dee (13.10) would leave the line of holders.",
    ]
    strike_out_on(tab)
    expect tab.is_visible("The race is struck out.") and not tab.is_visible("Strike out the race")
    expect last_steps(us, heat) == [
      "Bea: Struck out by omar. {faulty}", "Cai: Struck out by omar. {faulty}",
      "Ava: Rejected by omar. {faulty}", "Dee: Struck out by omar. {faulty}",
    ]
    expect line_in_class_2() == "Ava 12.60"
    expect anonymous().send(Server.records.history(:girls_3, :m100)).reigns.is_empty()
    expect race_id(entered(us.ann, Sheet { ..us.heat(), wind: 2.4 })) != race_id(heat)
  })
}

test "before a race is struck out, the official is told of a single time that would be left" {
  play(() => {
    us = sports_day()
    run = hundred(runner_id(us.ann, "Bea"), 12.05, "2026-03-07")
    bea = us.ann.send(Server.times.submit(Run { ..run, meet: "School Sports" }))
    dee = submitted(us.ann, "Dee", 12.80, "2026-03-07", 0.5)
    heat = entered(us.ann, us.sheet("Cai 12.50"))
    for shown in [bea, dee, heat[0]] { confirm(us.olga, shown) }

    tab = us.omar.open_tab("/races/{race_id(heat)}")
    expect tab.texts(css(".singles li :is(.clock, a, small, .badge)"))
      == ["12.05", "Bea", "Girls Class 2 · School Sports", "Confirmed"]
    expect tab.has_text(css(".singles p"), "They'll be left, and have to be decided singly.")
    expect tab.attribute(css(".singles a"), "href") == "/times/{bea.id}"
    strike_out_on(tab)
    expect line_in_class_2() == "Ava 12.60, Bea 12.05"

    tab.visit("/times/{bea.id}")
    act(tab, "Strike out", "Bea's 12.05", faulty)
    expect line_in_class_2() == "Ava 12.60"
  })
}

test "just the waiting and confirmed single times with a race's date, event and wind are listed" {
  play(() => {
    us = sports_day()
    (event, wind) = each<(Event, Wind?)>((:m200, 1.0), (:m400, none))
    race = entered(us.ann, Sheet { ..us.sheet("Cai 60.00"), event, wind })
    tab = us.omar.open_tab("/races/{race_id(race)}")
    expect tab.count(css(".singles")) == 0

    run = Run { ..race[0].run, runner_id: runner_id(us.ann, "Dee") }
    singles = [
      Run { ..run, seconds: 59.00 },
      Run { ..run, seconds: 58.00 },
      Run { ..run, seconds: 57.00 },
      Run { ..run, seconds: 56.00 },
      Run { ..run, date: day("2026-03-08") },
      Run { ..run, event: :m100, wind: 1.0 },
    ].map(it => us.ann.send(Server.times.submit(it)))
    reject(us.olga, singles[2])
    _ = amended(us.olga, singles[3], 56.50, wind)
    _ = entered(us.ann, Sheet { ..us.sheet("Bea 55.00", "11:00"), event, wind })
    tab.reload()
    expect tab.texts(css(".singles .clock")) == ["56.50", "58.00", "59.00"]

    before = on_the_desk(us)
    strike_out_on(tab)
    expect on_the_desk(us) == before.filter(it => it.id != race[0].id)
  })
}

test "an official can't strike out a race with a time that they submitted or protested" {
  play(() => {
    us = sports_day()
    heat = entered(us.ann, us.heat())
    confirm_all(us.omar, heat)
    us.omar.send(Server.protests.dismiss(protested(us.olga, heat[2]), "No."))
    ava = entered(us.olga, us.sheet("Ava 12.70"))[0]
    (seen, before) = (look_at_race(us.olga, heat), last_steps(us, heat))

    expect us.olga.send(Server.decisions.strike_out_race(seen, faulty)) fails e
      and e.message.contains("Ava's 12.70: You submitted this time")
      and e.message.contains("Dee's 13.10: You protested this time")
      and not e.message.contains("Bea")
    expect us.bo.send(Server.decisions.strike_out_race(seen, faulty)) fails e
      and e.message == "Only an official can decide that."
    expect last_steps(us, heat) == before

    // Once those two are out of the race, they're neither in her way nor rewritten.
    reject(us.omar, ava)
    strike_out(us.omar, refreshed(heat[2]))
    us.olga.send(Server.decisions.strike_out_race(look_at_race(us.olga, heat), faulty))
    expect last_steps(us, heat) == [
      "Bea: Struck out by olga. {faulty}", "Cai: Struck out by olga. {faulty}",
      "Ava: Rejected by omar. No.", "Dee: Struck out by omar. No.",
    ]
    expect us.olga.send(
      Server.decisions.strike_out_race(look_at_race(us.olga, heat), faulty)
    ) fails e and e.message == "This race has no time left to strike out."
  })
}

test "only an official is offered to strike out a race, and is told who would come back" {
  play(() => {
    us = sports_day()
    (heat, final) = (entered(us.ann, us.heat()), entered(us.ann, us.sheet("Eve 12.58", "15:00")))
    for race in [heat, final] { confirm_all(us.olga, race) }
    path = "/races/{race_id(heat)}"
    expect us.omar.open_tab(path).texts(css(".effect"))[0]
      == "Girls Class 2: Striking it out would leave the record with Eve (12.58). Bea (12.50) would leave the line of holders. Eve (12.58) would join the line of holders."
    expect us.omar.open_tab("/races/{race_id(final)}").texts(css(".effect"))
      == ["Girls Class 2: Striking it out wouldn't change the records."]
    for tab in [us.bo.open_tab(path), open_tab(path, browser: "visitor")] {
      expect rows_of(tab).size == 3 and tab.count(css("aside")) == 0
    }
  })
}

test "of confirming a race, striking it out and withdrawing from it at once, one takes effect" (
  delays: Delays,
) {
  set_time_limit(5m)
  play(() => {
    us = sports_day()
    heat = entered(us.ann, us.heat())
    seen = look_at_race(us.olga, heat)
    replies = at_once(3, delays, i => match i {
      0 => us.olga.post_call(Server.decisions.confirm_all(seen))
      1 => us.omar.post_call(Server.decisions.strike_out_race(seen, faulty))
      else => us.ann.post_call(Server.times.withdraw(Seen.of(heat[2])))
    })

    statuses = look_at_race(us.bo, heat).value.times.map(it => it.status)
    match replies {
      [200, 400, 403] => expect statuses == [:confirmed, :confirmed, :confirmed]
      [400, 200, 403] => expect statuses == [:rejected, :rejected, :rejected]
      else => expect replies == [400, 400, 200] and statuses == [:waiting, :waiting]
    }
  })
}
