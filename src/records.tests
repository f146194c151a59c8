import test_tabs { BrowserTab, css, open_tab }
import server/scenarios { becomes_true, kill, start }
import ../share/dates { day }
import ../share/sprints { Run }
import ./helpers { confirm, history_path, hundred, school, strike_out, submitted }
import ./main { play }
import ./runners { Details }
import ./times

with scenarios, test_tabs

fn plaque(tab: BrowserTab, path: Str) -> List<Text> {
  tab.texts(css(".plaque[href='{path}'] :is(.clock, strong, small)"))
}

test "a new board has a vacant place for every class and event" {
  play(() => {
    tab = open_tab("/")
    expect tab.texts(css(".plaque small")) == List.filled(21, "No record yet")
    tab.visit(history_path)
    expect tab.is_visible("Nobody holds this record yet.")
  })
}

test "each record is in its own place on the board, and is still there after a crash" {
  play(() => {
    ours = school()
    _ = ours.confirmed("Ava", 12.10, "2025-03-01")
    _ = ours.confirmed("Cam", 12.30, "2027-01-09")
    _ = ours.confirmed("Bea", 12.30, "2026-02-07")
    _ = ours.confirmed("Bea", 12.30, "2026-03-07")
    _ = ours.confirmed("Dee", 11.90, wind: 2.1)
    _ = submitted(ours.coach, "Eve", 11.80)
    boy = ours.coach.send(Server.runners.add(Details {
      name: "Kemar",
      division: :boys,
      born: day("2009-01-01"),
    }))

    lap = ours.coach.send(Server.times.submit(Run {
      ..hundred(boy, 48.05, "2026-12-05"),
      event: :m400,
      wind: none,
    }))

    confirm(ours.official, lap)
    kill()
    start([])

    tab = open_tab("/")
    expect plaque(tab, history_path) == ["12.30", "Bea", "Cam", "Shared · 7 Feb 2026"]
    expect plaque(tab, "/records/girls_3/m100") == ["12.10", "Ava", "1 Mar 2025"]
    expect plaque(tab, "/records/boys_1/m400") == ["48.05", "Kemar", "5 Dec 2026"]
    expect tab.texts(css("#boys strong")) == ["Kemar"] and tab.count(css(".vacant")) == 18
    expect tab.texts(css(".newest :is(.clock, strong)")) == ["12.30", "Cam"]
  })
}

test "a visitor watches the line being rebuilt as an old time is confirmed and struck out" {
  play(() => {
    ours = school()
    _ = ours.confirmed("Cam", 12.10, "2027-02-06")
    _ = ours.confirmed("Ava", 12.60, "2025-10-04")
    _ = ours.confirmed("Bea", 12.40, "2026-12-05")
    tab = open_tab(history_path)
    expect tab.texts(css(".reign strong")) == ["Cam", "Bea", "Ava"]

    found = ours.confirmed("Dee", 12.30, "2026-03-07")
    expect becomes_true(15s, () => tab.texts(css(".reign strong")) == ["Cam", "Dee", "Ava"])
    strike_out(ours.official, found, "The track was short.")
    expect becomes_true(15s, () => tab.texts(css(".reign strong")) == ["Cam", "Bea", "Ava"])
    expect tab.texts(css("aside :is(strong, .badge)")) == ["Dee", "Struck out"]
  })
}

test "a history gives each record's margin and how long it stood, and the times that don't count" {
  play(() => {
    ours = school()
    _ = ours.confirmed("Ava", 12.60, "2025-10-04")
    _ = ours.confirmed("Bea", 12.45, "2026-12-05", -0.4)
    _ = ours.confirmed("Cam", 12.45, "2027-02-06")
    _ = ours.confirmed("Dee", 12.50, "2026-03-07", 3.0)
    _ = ours.confirmed("Eve", 12.50, "2027-01-09", 3.0)
    _ = submitted(ours.coach, "Flo", 11.80)

    tab = open_tab(history_path)
    expect tab.texts(css(".banner p")) == ["School record", "12.45", "Bea and Cam"]
    expect tab.texts(css(".reign .clock")) == ["12.45", "12.60"]
    expect tab.texts(css(".margin")) == ["−0.15 s"]
      and tab.texts(css(".reign .badge")) == ["Equalled"]
    expect tab.texts(css(".span")) == ["Has stood 2 months", "Stood 1 year, 2 months"]
    expect tab.is_visible("Sports Day · 5 Dec 2026 · −0.4 m/s")
    expect tab.texts(css("aside :is(.clock, strong)")) == ["12.50w", "Dee"]
  })
}

test "a record isn't shared by equalling your own, or by a wind-assisted time" {
  play(() => {
    ours = school()
    for date in ["2026-03-07", "2026-12-05"] { _ = ours.confirmed("Ava", 12.30, date) }
    _ = ours.confirmed("Bea", 12.30, wind: 2.1)
    expect plaque(open_tab("/"), history_path) == ["12.30", "Ava", "7 Mar 2026"]
    tab = open_tab(history_path)
    expect tab.texts(css(".reign strong")) == ["Ava", "Ava"]
    expect tab.texts(css("aside strong")) == ["Bea"]
  })
}

test "the chart is to scale, in both days and hundredths" {
  play(() => {
    // These are 100, 75, 50 and 25 days ago. The plot is 520 wide and 140 high, from (70, 15).
    ours = school()
    _ = ours.confirmed("Ava", 12.60, "2026-11-21")
    _ = ours.confirmed("Bea", 12.50, "2026-12-16")
    _ = ours.confirmed("Cam", 12.20, "2027-01-10")
    _ = ours.confirmed("Dee", 12.20, "2027-02-04")
    tab = open_tab(history_path)
    expect tab.attribute(css(".banner path"), "d") == "M70 15 H70 V15 H200 V50 H330 V155 H590"
    expect tab.attribute(css("circle[cx='460'][cy='155']"), "data-tip") == "Dee, 12.20"
    expect tab.texts(css(".banner text")) == ["12.20", "12.60", "21 Nov 2026", "Today"]
  })
}

test "a first record that was set today has a flat chart" {
  play(() => {
    _ = school().confirmed("Ava", 12.60, "2027-03-01")
    expect open_tab(history_path).attribute(css(".banner path"), "d") == "M70 85 H70 V85 H590"
  })
}

test "a visitor can read the wind limit and the ages of each class" {
  play(() => {
    tab = open_tab("/")
    tab.click("Rules")
    expect tab.has_text(css("ol"), "a tailwind over +2.0 m/s")
    expect tab.texts(css("aside li:last-child > *"))
      == ["Girls Class 4", "Ages 10–12", "Boys Class 3", "Ages 10–13"]
  })
}
