// The board's "Latest record".
import test_tabs { css, open_tab }
import server/scenarios
import ../share/dates { day }
import ../share/sprints { Event, Run, Wind }
import ./helpers {
  SportsDay, confirm, confirm_all, entered, hundred, protested, runner_id, sports_day,
}
import ./main { play }
import ./sheets { Sheet }
import ./times

with scenarios, test_tabs

fn latest_record() -> List<Text> {
  open_tab("/").texts(css(".newest :is(.clock, strong, small)"))
}

fn run_race(us: SportsDay, event: Event, results: Str, start: Str) {
  sheet = Sheet { ..us.sheet(results, start), event, wind: if event is :m400 { none } else { 1.0 } }
  confirm_all(us.olga, entered(us.ann, sheet))
}

test "the latest record goes by start time, and names both runners of a dead heat" {
  play(() => {
    us = sports_day()
    run_race(us, :m200, "Eve 25.00", "09:00")
    run_race(us, :m100, "Bea 11.50", "12:00")
    run_race(us, :m400, "Cai 56.00", "16:00")
    expect latest_record()
      == ["56.00", "Latest record · Girls Class 2, 400 m", "Cai", "Sports Day · 7 Mar 2026 · 16:00"]

    run_race(us, :m100, "Eve 11.40, Fay 11.40, Bea 11.41", "17:00")
    shown = latest_record()
    expect shown[..2] == ["11.40", "Latest record · Girls Class 2, 100 m"]
    expect shown[2..4].sorted() == ["Eve", "Fay"]
    expect shown[4..] == ["Shared · Sports Day · 7 Mar 2026 · 17:00 · +1.0 m/s"]
  })
}

test "a single time is later than its day's last race, and earlier than the next day's first" {
  play(() => {
    us = sports_day()
    run_race(us, :m100, "Bea 11.50", "23:59")
    single = Run { ..hundred(runner_id(us.ann, "Cai"), 25.00, "2026-03-07"), event: :m200 }
    confirm(us.olga, us.ann.send(Server.times.submit(single)))
    expect latest_record()[..3] == ["25.00", "Latest record · Girls Class 2, 200 m", "Cai"]

    midnight = Sheet {
      ..us.sheet("Ava 56.00", "00:00"),
      date: day("2026-03-08"),
      event: :m400,
      wind: none,
    }

    confirm_all(us.olga, entered(us.ann, midnight))
    expect latest_record()[..3] == ["56.00", "Latest record · Girls Class 2, 400 m", "Ava"]
  })
}

// ## Against a plain model

// Dee is in Class 3, and the others are in Class 2.
table Girl | title: Str {
  bea      | "Bea"
  cai      | "Cai"
  dee      | "Dee"
}

type Hour = Int where 10 <= it <= 11

// Everyone runs 50.00, so each time sets or equals a record. One with no `hour` is a single time.
data Outing { girl: Girl, is_lap: Bool, is_second_day: Bool, hour: Hour?, is_protested: Bool }
type Outings = List<Outing> where 1 <= it.size <= 8

fn Outing.contest(self) -> Text {
  "Girls Class {if @girl is :dee { 3 } else { 2 }}, {if @is_lap { 400 } else { 200 }} m"
}

fn Outing.when(self) -> (Bool, Int) { (@is_second_day, @hour else 24) }

fn confirm_outing(us: SportsDay, outing: Outing) {
  event: Event = if outing.is_lap { :m400 } else { :m200 }
  wind: Wind? = if outing.is_lap { none } else { 1.0 }
  date = day(if outing.is_second_day { "2026-03-08" } else { "2026-03-07" })
  shown = if outing.hour is some(hour) {
    entered(us.ann, Sheet {
      ..us.sheet("{outing.girl.title} 50.00", "{hour}:00"),
      event,
      wind,
      date,
    })[0]
  } else {
    id = runner_id(us.ann, outing.girl.title)
    us.ann.send(Server.times.submit(Run {
      runner_id: id,
      event,
      seconds: 50.00,
      wind,
      date,
      meet: "Sports Day",
    }))
  }

  confirm(us.olga, shown)
  if outing.is_protested { _ = protested(us.bo, shown) }
}

test "the latest record is the first on the board of those that were run last" (outings: Outings) {
  set_time_limit(5m)
  play(() => {
    us = sports_day()
    var run = List<Outing>()
    for outing in outings {
      if run.any(
        it => (it.girl, it.is_lap, it.is_second_day)
          == (outing.girl, outing.is_lap, outing.is_second_day)
      ) {
        continue
      }

      confirm_outing(us, outing)
      run.push(outing)
    }

    last = run.filter(one => run.all(other => other.when() <= one.when()))
    contest = last.map(it => it.contest()).sorted()[0]
    tab = open_tab("/")
    path = tab.attribute(css(".newest"), "href") else ""
    on_plaque = tab.texts(css(".plaque[href='{path}'] strong"))
    tied = last.filter(it => it.contest() == contest)
    names = on_plaque.filter(name => tied.any(it => it.girl.title == name))
    named: [Text] = if tied[0].hour is none { names[..1] } else { names }

    expect tab.has_text(css(".newest"), "Latest record · {contest}")
    expect tab.texts(css(".newest strong")) == named
    expect tab.has_text(css(".newest"), "Shared")
      == tab.has_text(css(".plaque[href='{path}']"), "Shared")
    expect tab.has_text(css(".newest"), "Under protest")
      == tied.any(it => it.is_protested and named.has(it.girl.title))
  })
}
