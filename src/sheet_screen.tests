import test_tabs { BrowserTab, css }
import server/scenarios { wait }
import ./helpers { SportsDay, entered, sports_day }
import ./main { play }

with scenarios, test_tabs

fn open_sheet(us: SportsDay) -> BrowserTab {
  tab = us.bo.open_tab("/submit")
  tab.click("A whole race")
  tab.type("Meet", "Sports Day")
  tab.type("Race date", "2026-03-07")
  tab.type("Start time in Jamaica", "10:00")
  tab.type("Wind in m/s", "+1.0")
  tab
}

fn fill_in(tab: BrowserTab, rows: [(Str, Str)]) {
  for at, (name, seconds) in rows {
    if at > 0 { tab.click("Add a runner") }
    tab.type("Runner {at + 1}", name)
    tab.type("Time {at + 1}", seconds)
  }
}

fn errors_by_row(tab: BrowserTab) -> List<Text> {
  tab.texts(css(".sheet-row :is(label, .field-error)")).filter(it => not it.starts_with("Time "))
}

fn latest(tab: BrowserTab) -> List<Text> { tab.texts(css("aside .clock")).sorted() }

test "a coach enters a race, and the form keeps the meet and date for the next" {
  play(() => {
    tab = open_sheet(sports_day())
    fill_in(tab, [("Cai", "12.55"), ("Ava", "12.70"), ("Bea", "12.5"), ("De", "13.10")])
    tab.type("Runner 4", "de")
    tab.click(css("[role=option]", text: "Dee"))
    tab.click("Remove runner 2")
    tab.click("Submit race")
    expect tab.is_visible("The sheet is saved, with 3 times.")
    expect latest(tab) == ["12.50", "12.55", "13.10"]
    expect tab.value("Meet") == "Sports Day" and tab.value("Race date") == "2026-03-07"
    for field in ["Start time in Jamaica", "Wind in m/s", "Runner 1", "Time 1"] {
      expect tab.value(field) == ""
    }

    expect tab.count(css(".sheet-row")) == 1 and tab.is_focused("Start time in Jamaica")
  })
}

test "every bad row says why at once, and what was typed stays" {
  play(() => {
    tab = open_sheet(sports_day())
    rows: [(Str, Str)] = [
      ("", ""), ("Bea", "12.50"), ("Cai", "8.90"), ("Bea", "12.70"), ("Zed", "13"), ("Dee", ""),
    ]
    fill_in(tab, rows)
    tab.click("Remove runner 1")
    tab.click("Submit race")
    expect errors_by_row(tab) == [
      "Runner 1",
      "Runner 2",
      "That's well under the world record for 100 m.",
      "Runner 3",
      "Bea is already on this sheet.",
      "Runner 4",
      "Choose a runner from the list.",
      "Runner 5",
      "Enter the time to the hundredth, such as 11.42 or 1:02.35.",
    ]
    for at in 1..rows.size {
      expect tab.value("Runner {at}") == rows[at].0 and tab.value("Time {at}") == rows[at].1
    }

    expect latest(tab).is_empty() and tab.value("Start time in Jamaica") == "10:00"

    tab.click("Remove runner 1")
    tab.type("Time 1", "12.90")
    tab.type("Runner 3", "Av")
    tab.click(css("[role=option]", text: "Ava"))
    tab.type("Time 4", "13.10")
    tab.click("Submit race")
    expect latest(tab) == ["12.70", "12.90", "13.00", "13.10"]
  })
}

test "a 400 m sheet has no wind, and takes a time with its minutes" {
  play(() => {
    tab = open_sheet(sports_day())
    tab.type("Event", "400 m")
    expect not tab.is_visible("Wind in m/s") and tab.attribute("Time 1", "inputmode") == "text"
    fill_in(tab, [("Dee", "1:62.35")])
    tab.click("Submit race")
    expect tab.count(css(".sheet-row .field-error")) == 1 and latest(tab).is_empty()

    tab.type("Time 1", "1:02.35")
    tab.click("Submit race")
    expect latest(tab) == ["62.35"]
  })
}

test "a second wind reading, or a start that hasn't come, is refused at its field" {
  play(() => {
    us = sports_day()
    _ = entered(us.ann, us.heat())
    tab = open_sheet(us)
    fill_in(tab, [("Ava", "12.70")])
    tab.type("Wind in m/s", "+1.2")
    tab.click("Submit race")
    expect tab.texts(css("div:has(> label > [name=wind]) > .field-error"))
      == ["This race already has a wind reading of +1.0 m/s."]

    tab.type("Race date", "2027-03-01")
    tab.type("Start time in Jamaica", "04:01")
    tab.click("Submit race")
    expect tab.texts(css("div:has(> label > [name=start]) > .field-error"))
      == ["That start time hasn't come yet."]
  })
}

test "a sheet offers one to ten rows" {
  play(() => {
    tab = open_sheet(sports_day())
    expect tab.is_disabled("Remove runner 1")
    for _ in 0..9 { tab.click("Add a runner") }
    expect tab.is_focused("Runner 10") and not tab.is_visible("Add a runner")
  })
}

test "a sheet is saved once, whatever the network does" {
  play(() => {
    tab = open_sheet(sports_day())
    fill_in(tab, [("Cai", "12.55"), ("Bea", "12.50")])
    tab.set_network(each(:lost_request(1), :lost_reply(1), :repeat(5s)))
    tab.click("Submit race")
    wait(45s)
    expect latest(tab) == ["12.50", "12.55"] and tab.count(css(".form-error, .field-error")) == 0
  })
}
