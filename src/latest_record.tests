// The board's "Latest record".
import calls { Seen }
import test_tabs { css, open_tab }
import server/scenarios
import ../share/sprints { Event }
import ./decisions
import ./main { play }
import ./races
import ./sheets { Sheet, SportsDay, entered, sports_day }

with scenarios, test_tabs

fn latest_record() -> List<Text> {
  open_tab("/").texts(css(".newest :is(.clock, strong, small)"))
}

fn run_race(us: SportsDay, event: Event, results: Str, start: Str) {
  sheet = Sheet { ..us.sheet(results, start), event, wind: if event is :m400 { none } else { 1.0 } }
  races.confirm_all(us.olga, entered(us.ann, sheet))
}

test "the latest record goes by start time, and names both runners of a dead heat" {
  play(() => {
    us = sports_day()
    run_race(us, :m200, "Eve 25.00", "09:00")
    run_race(us, :m100, "Bea 11.50", "12:00")
    run_race(us, :m400, "Cai 56.00", "16:00")
    expect latest_record()
      == ["56.00", "Latest record · Girls Class 2, 400 m", "Cai", "Sports Day · 7 Mar 2026 · 16:00"]

    run_race(us, :m100, "Eve 11.40, Fay 11.40, Bea 11.41", "17:00")
    shown = latest_record()
    expect shown[..2] == ["11.40", "Latest record · Girls Class 2, 100 m"]
    expect shown[2..4].sorted() == ["Eve", "Fay"]
    expect shown[4..] == ["Shared · Sports Day · 7 Mar 2026 · 17:00 · +1.0 m/s"]
  })
}
