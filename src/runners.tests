import test_tabs { BrowserTab, css }
import server/scenarios
import ./helpers { girl, invited, runner_id, year_in_full }
import ./main { play }

with scenarios

fn enter(tab: BrowserTab, name: Str, born: Str) {
  tab.type("Full name", name)
  tab.type("Runs with the", "Boys")
  tab.type("Birth date", born)
  tab.click("Save runner")
}

test "a coach enters a runner, and is told of their mistakes" with test_tabs {
  play(() => {
    tab = invited("ann").0.open_tab("/runners")
    expect tab.is_visible("No runners have been entered yet.")
    tab.click("Enter a runner")
    enter(tab, "Kemar Reid", "2031-11-20")
    expect tab.is_visible("A birth date has to be in the past.")
    enter(tab, "Kemar Reid", "2012-11-20")
    expect tab.texts(css("tbody td")) == ["Kemar Reid", "Boys Class 3", "20 Nov 2012", "ann"]

    tab.click("Enter a runner")
    enter(tab, " kemar  REID", "2011-01-01")
    expect tab.has_text(css("dialog"), "Kemar Reid is already entered.")
  })
}

test "a name that's pasted with a no-break space isn't another runner's" {
  play(() => {
    ann = invited("ann").0
    _ = runner_id(ann, "Tia Brown")
    expect ann.send(Server.runners.add(girl("Tia\u{a0}Brown"))) fails e
      and e.message.starts_with("Tia Brown is already entered.")
  })
}

test "a name with a hidden character is refused at its field" with test_tabs {
  play(() => {
    tab = invited("ann").0.open_tab("/runners")
    tab.click("Enter a runner")
    enter(tab, each("Kemar\u{202e}", "\u{200e}"), "2012-11-20")
    expect tab.has_text(css(".field-error"), "That has a hidden character")
  })
}

test "a runner's name can have 80 letters, and no more" with test_tabs {
  play(() => {
    tab = invited("ann").0.open_tab("/runners")
    tab.click("Enter a runner")
    enter(tab, "a".repeat(81), "2010-03-15")
    expect tab.texts(css(".field-error")) == ["Enter a name of up to 80 characters."]
    enter(tab, "a".repeat(80), "2010-03-15")
    expect tab.texts(css("tbody td:first-child")) == ["a".repeat(80)]
  })
}

test "an official sees a birth date, and another coach doesn't" with test_tabs {
  play(() => {
    _ = runner_id(invited("ann").0, "Tia")
    (coach, official) =
      (invited("bo").0.open_tab("/runners"), invited("olga", :official).0.open_tab("/runners"))
    expect coach.texts(css("tbody td")) == ["Tia", "Girls Class 2", "Private", "ann"]
    expect official.texts(css("tbody td")) == ["Tia", "Girls Class 2", "4 May 2010", "ann"]
  })
}

test "a birth date before 1900 is refused, for a new runner or a correction" {
  play(() => {
    (ann, too_old) = (invited("ann").0, girl("Tia", born: each("0010-03-15", "1899-12-31")))
    expect ann.send(Server.runners.add(too_old)) fails e and e.message == year_in_full
    correcting = Server.runners.correct(runner_id(ann, "Tia"), Edit.of(girl("Tia"), too_old))
    expect ann.send(correcting) fails e and e.message == year_in_full
  })
}

test "a coach is asked for the year in full, beside the birth date" with test_tabs {
  play(() => {
    tab = invited("ann").0.open_tab("/runners")

    // The form refuses the first by itself.
    (too_early, message) =
      each(("0010-03-15", "Enter the year in full."), ("1899-12-31", year_in_full))
    tab.click("Enter a runner")
    enter(tab, "Kemar Reid", too_early)
    expect tab.texts(css("div:has(> label > [type=date]) > .field-error")) == [message]
    enter(tab, "Kemar Reid", "1900-01-01")

    tab.click("Kemar Reid")
    tab.click("Correct details")
    enter(tab, "Kemar Reid", too_early)
    expect tab.texts(css("div:has(> label > [type=date]) > .field-error")) == [message]
    tab.visit("/runners")
    expect tab.texts(css("tbody td")) == ["Kemar Reid", "No class this year", "1 Jan 1900", "ann"]
  })
}
