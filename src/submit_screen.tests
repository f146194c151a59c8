import test_tabs { BrowserTab, css }
import server/scenarios { wait }
import ../share/sprints { Hundredths }
import ./helpers { invited, runner_id, sports_day, submitted, year_in_full }
import ./main { play }

with scenarios, test_tabs

fn open_form() -> BrowserTab {
  ann = invited("ann").0
  for name in ["Tia Brown", "Kim Reid"] { _ = runner_id(ann, name) }
  tab = ann.open_tab("/submit")
  tab.type("Meet", "Sports Day")
  tab.type("Race date", "2027-02-06")
  tab
}

fn fill_in(tab: BrowserTab, seconds: Str, wind: Str?) {
  tab.type("Runner", "Tia")
  expect tab.texts(css("[role=option]")) == ["Tia Brown"]
  tab.click(css("[role=option]", text: "Tia Brown"))
  tab.type("Time in seconds", seconds)
  if wind is some(reading) { tab.type("Wind in m/s", reading) }
}

test "a coach enters a meet's times one after another" {
  play(() => {
    tab = open_form()
    fill_in(tab, "12.4", "+2.1")
    expect tab.has_text(css(".alert"), "it can't be a record")
    tab.click("Submit time")
    expect tab.value("Meet") == "Sports Day" and tab.value("Time in seconds") == ""
    expect tab.is_focused("Runner")

    fill_in(tab, "12.61", each("2.0", "-2.1"))
    expect tab.count(css(".alert")) == 0
    tab.click("Submit time")
    tab.type("Event", "400 m")
    fill_in(tab, "62.35", none)
    tab.click("Submit time")
    expect tab.is_visible("Tia Brown's 62.35 is submitted for Girls Class 2, 400 m.")
    expect tab.texts(css("aside .clock")) == ["62.35", "12.61", "12.40w"]
  })
}

test "a coach's latest times are the last ten, newest first" {
  play(() => {
    ann = sports_day().ann
    for units in 1300..=1310 {
      _ = submitted(ann, "Bea", Hundredths.units(units), "2026-03-07")
    }

    expect ann.open_tab("/submit").texts(css("aside .clock"))
      == ["13.10", "13.09", "13.08", "13.07", "13.06", "13.05", "13.04", "13.03", "13.02", "13.01"]
  })
}

test "the tailwind warning is about the wind that's in the field, after a change of event" {
  play(() => {
    tab = open_form()
    tab.type("Wind in m/s", "2.5")
    tab.type("Event", each("200 m", "400 m"))
    tab.type("Event", "100 m")
    expect (tab.count(css(".alert")) == 1) == (tab.value("Wind in m/s") == "2.5")
  })
}

test "a time or a wind with too many decimals is refused, and never rounded" {
  play(() => {
    tab = open_form()
    (seconds, wind, places) = each(("12.404", "1.0", 2), ("12.40", "2.04", 1))
    fill_in(tab, seconds, wind)
    tab.click("Submit time")
    expect tab.has_text(css(".field-error"), "at most {places} decimal place")
    expect tab.is_visible("You haven't submitted a time yet.")
  })
}

test "a time can be typed with its minutes" {
  play(() => {
    tab = open_form()
    tab.type("Event", "400 m")
    expect tab.attribute("Time in seconds", "inputmode") == "text"
    fill_in(tab, "1:62.35", none)
    tab.click("Submit time")
    expect tab.texts(css(".field-error"))
      == ["Enter the time to the hundredth, such as 11.42 or 1:02.35."]

    tab.type("Time in seconds", each("1:02.35", "62.35"))
    tab.click("Submit time")
    expect tab.texts(css("aside .clock")) == ["62.35"]
  })
}

test "a time is submitted once, whatever the network does" {
  play(() => {
    tab = open_form()
    fill_in(tab, "12.40", "0")
    tab.set_network(each(:lost_request(1), :lost_reply(1), :repeat(5s)))
    tab.click("Submit time")
    wait(45s)
    expect tab.texts(css("aside .clock")) == ["12.40"] and tab.count(css(".form-error")) == 0
  })
}

test "a refusal is shown at its field, and what was typed stays" {
  play(() => {
    tab = open_form()
    tab.type("Race date", "2027-06-02")
    fill_in(tab, "12.40", "0.3")
    tab.click("Submit time")
    expect tab.texts(css(".field-error")) == ["That date hasn't come yet."]
    expect tab.value("Time in seconds") == "12.40"
  })
}

test "a meet's name can have 100 letters, and no more" {
  play(() => {
    tab = open_form()
    tab.type("Meet", "a".repeat(101))
    fill_in(tab, "12.40", "+1.0")
    tab.click("Submit time")
    expect tab.texts(css(".field-error")) == ["Name the meet, in up to 100 characters."]
    tab.type("Meet", "a".repeat(100))
    tab.click("Submit time")
    tab.click(css("aside a"))
    expect tab.texts(css("dd"))[0] == "a".repeat(100)
  })
}

test "a race before 1900 is refused at its field" {
  play(() => {
    tab = open_form()

    // The form refuses the first by itself.
    (too_early, message) =
      each(("0026-05-09", "Enter the year in full."), ("1899-12-31", year_in_full))
    tab.type("Race date", too_early)
    fill_in(tab, "12.30", "0.3")
    tab.click("Submit time")
    expect tab.texts(css("div:has(> label > [type=date]) > .field-error")) == [message]
  })
}
