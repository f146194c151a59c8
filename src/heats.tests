// Records that are set and beaten on one day.
import test_tabs { css, open_tab }
import server/scenarios
import ../share/sprints { Wind }
import ./helpers {
  SportsDay, act, confirm, confirm_all, entered, history_path, line_in_class_2, sports_day,
  submitted,
}
import ./main { play }
import ./shown_times { ShownTime }

with scenarios, test_tabs

// The final is entered and confirmed first. Returns the heat.
fn heat_and_final(
  us: SportsDay,
  results: Str = "Cai 12.40, Bea 12.45",
  wind: Wind = 0.5,
) -> List<ShownTime> {
  (final, heat) = (entered(us.ann, us.sheet(results, "15:00", wind)), entered(us.ann, us.heat()))
  for race in [final, heat] { confirm_all(us.olga, race) }
  heat
}

fn fast_but_not_records() -> List<Text> {
  open_tab(history_path).texts(css("aside :is(strong, .clock)"))
}

test "a record that's set in a heat and beaten in the final is in the line, with its start time" {
  play(() => {
    bea = heat_and_final(sports_day())[1]
    expect line_in_class_2() == "Ava 12.60, Bea 12.50, Cai 12.40"
    tab = open_tab(history_path)
    expect tab.texts(css(".reign .holders small")) == [
      "Sports Day · 7 Mar 2026 · 15:00 · +0.5 m/s",
      "Sports Day · 7 Mar 2026 · 10:00 · +1.0 m/s",
      "Sports Day · 4 Oct 2025 · +1.0 m/s",
    ]
    expect tab.texts(css(".span"))[1] == "Stood less than a day"
    tab.click("Sports Day · 7 Mar 2026 · 10:00 · +1.0 m/s")
    expect tab.address() == "/races/{bea.race?.id else ""}"

    tab.visit("/times/{bea.id}")
    expect tab.is_visible("Former school record")
    tab.click("Bea")
    expect tab.texts(css(".trophy, .former")) == ["Former Girls Class 2, 100 m record: 12.50"]
  })
}

test "a wind-assisted final leaves the record with the heat" {
  play(() => {
    _ = heat_and_final(sports_day(), wind: 2.1)
    expect line_in_class_2() == "Ava 12.60, Bea 12.50"
    expect fast_but_not_records() == ["12.40w", "Cai", "12.45w", "Bea"]
  })
}

test "only an equal time that's known to have started later is marked as equalling the record" {
  play(() => {
    us = sports_day()
    confirm(us.olga, submitted(us.ann, "Ava", 12.50, "2026-03-07"))
    _ = heat_and_final(us, "Cai 12.50")
    confirm(us.olga, entered(us.ann, us.sheet("Eve 12.50"))[0])
    tab = open_tab(history_path)
    expect tab.texts(css(".current :is(strong, .badge)"))
      == ["Bea", "Eve", "Cai", "Equalled", "Ava"]
    tab.visit("/")
    expect tab.texts(css(".plaque[href='{history_path}'] strong")) == ["Bea", "Eve", "Cai", "Ava"]
  })
}

test "a single time between a heat's and a final's takes the heat's out of the line" {
  play(() => {
    us = sports_day()
    _ = heat_and_final(us)
    ava = submitted(us.bo, "Ava", 12.48, "2026-03-07")
    tab = us.olga.open_tab("/desk")
    expect tab.texts(css(".effect"))
      == ["It wouldn't be a record, but Bea (12.50) would leave the line of holders."]
    act(tab, "Confirm", "Ava's 12.48")
    expect line_in_class_2() == "Ava 12.60, Cai 12.40"

    tab.visit("/times/{ava.id}")
    expect tab.texts(css(".banner .eyebrow, .effect")) == [
      "Not a record",
      "Striking it out would leave the record with Cai (12.40).",
      "Bea (12.50) would join the line of holders.",
    ]
    act(tab, "Strike out", "Ava's 12.48", "It was hand-timed.")
    expect line_in_class_2() == "Ava 12.60, Bea 12.50, Cai 12.40"
  })
}

test "a wind-assisted heat was fast enough, unless a faster time may have come before it" {
  play(() => {
    us = sports_day()
    confirm(us.olga, entered(us.ann, us.sheet("Cai 12.40", "15:00"))[0])
    confirm(us.olga, entered(us.ann, us.sheet("Bea 12.50", wind: 2.1))[0])
    expect fast_but_not_records() == ["12.50w", "Bea"]
    confirm(us.olga, submitted(us.bo, "Ava", 12.48, "2026-03-07"))
    expect fast_but_not_records().is_empty()
  })
}

test "the rules page says how one day's records are decided" {
  play(() => {
    expect open_tab("/rules").has_text(css("ol"), "unless it's known to have started later")
  })
}
