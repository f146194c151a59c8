// The form for amending a time.
import calls { Edit }
import test_tabs { BrowserTab, css, open_tab }
import server/scenarios { becomes_true, wait }
import ../share/sprints { Run }
import ./helpers {
  act, amended, confirm, entered, girl, hundred, line_in_class_2, on_the_desk, reject, results_of,
  runner_id, slip_by, sports_day, submitted, withdraw,
}
import ./main { play }
import ./runners
import ./times

with scenarios, test_tabs

fn save(tab: BrowserTab, seconds: Str, wind: Str? = none) {
  tab.type("Time in seconds", seconds)
  if wind is some(typed) { tab.type("Wind in m/s", typed) }
  tab.click("Save")
}

fn typed_in(tab: BrowserTab) -> (Text, Text) {
  (tab.value("Time in seconds"), tab.value("Wind in m/s"))
}

fn problem_in(tab: BrowserTab) -> Text {
  tab.texts(css("dialog :is(.field-error, .form-error)")).join(" ")
}

test "an official amends a slip on the desk, and another confirms it" {
  play(() => {
    us = sports_day()
    _ = slip_by(us.ann)
    tab = us.olga.open_tab("/desk")
    expect tab.texts(css(".actions button")) == ["Confirm", "Reject", "Amend"]
    tab.click("Amend: Bea's 12.05")
    expect typed_in(tab) == ("12.05", "+1.0")
    tab.set_network(each(:ok, :lost_reply(1)))
    save(tab, "12.50")
    expect becomes_true(10s, () => tab.is_visible("Bea's time is amended to 12.50."))
    expect tab.count(css("dialog form")) == 0 and tab.texts(css(".actions button")) == ["Withdraw"]
    expect line_in_class_2() == "Ava 12.60"

    desk = us.omar.open_tab("/desk")
    expect desk.texts(css(".docket :is(p, .reason)")) == [
      "12.50",
      "Sports Day · 7 Mar 2026 · +1.0 m/s",
      "Born 15 Mar 2010",
      "Amended by olga on 1 Mar 2027",
      "From 12.05 at +1.0 m/s to 12.50 at +1.0 m/s.",
      "It would take the record from Ava (12.60).",
    ]
    act(desk, "Confirm", "Bea's 12.50")
    expect line_in_class_2() == "Ava 12.60, Bea 12.50"
  })
}

test "amending just the wind, from a time's page, can make it wind-assisted" {
  play(() => {
    us = sports_day()
    tab = us.olga.open_tab("/times/{slip_by(us.ann).id}")
    tab.click("Amend: Bea's 12.05")
    tab.type("Wind in m/s", "+2.4")
    tab.click("Save")
    expect tab.texts(css(".banner :is(.eyebrow, .clock)")) == ["Waiting for an official", "12.05w"]
    act(us.omar.open_tab("/desk"), "Confirm", "Bea's 12.05w")
    expect open_tab("/times", browser: "visitor").texts(css("td .clock")) == ["12.05w", "12.60"]
    expect line_in_class_2() == "Ava 12.60"
  })
}

test "a refused amendment says why, and keeps what was typed" {
  play(() => {
    us = sports_day()
    slip = slip_by(us.ann)
    tab = us.olga.open_tab("/desk")
    tab.click("Amend: Bea's 12.05")
    for (seconds, wind, problem) in [
      ("8.90", "+1.0", "That's well under the world record for 100 m."),
      ("12.50", "", "This is required."),
      ("12.05", "1.0", "Nothing has been changed."),
      ("1:2.5", "+1.0", "Enter the time to the hundredth, such as 11.42 or 1:02.35."),
    ] {
      save(tab, seconds, wind)
      expect problem_in(tab) == problem and typed_in(tab) == (seconds, wind)
      expect on_the_desk(us) == [slip]
    }
  })
}

test "Amend isn't offered to a coach, or for a confirmed time" {
  play(() => {
    us = sports_day()
    ava = us.ann.send(Server.times.my_latest())[0]
    expect us.ann.open_tab("/times/{slip_by(us.ann).id}").texts(css(".actions button"))
      == ["Withdraw"]
    expect us.omar.open_tab("/times/{ava.id}").texts(css(".actions button"))
      == ["Strike out", "Protest"]
  })
}

test "the form stays, and says why, when someone else gets to the time first" {
  play(() => {
    us = sports_day()
    slip = slip_by(us.ann)
    tab = us.olga.open_tab(each("/desk", "/times/{slip.id}"))
    tab.click("Amend: Bea's 12.05")
    tab.type("Time in seconds", "12.50")
    change = each("confirmed", "rejected", "amended", "withdrawn")
    match change {
      "confirmed" => confirm(us.omar, slip)
      "rejected" => reject(us.omar, slip)
      "amended" => _ = amended(us.omar, slip, 12.55)
      else => withdraw(us.ann, slip)
    }

    expect becomes_true(
      15s,
      () => tab.count(css(".actions [aria-label$='12.05']", text: "Amend")) == 0,
    )
    tab.click("Save")
    expect problem_in(tab).ends_with("been {change}.") and typed_in(tab) == ("12.50", "+1.0")
    expect results_of(on_the_desk(us)) == if change == "amended" { "Bea 12.55" } else { "" }
    expect line_in_class_2()
      == if change == "confirmed" { "Ava 12.60, Bea 12.05" } else { "Ava 12.60" }
  })
}

test "an official is stopped once if the runner is renamed while the form is open" {
  play(() => {
    us = sports_day()
    id = slip_by(us.ann).run.runner_id
    tab = us.olga.open_tab("/desk")
    tab.click("Amend: Bea's 12.05")
    renaming = Edit.of(girl("Bea", "2010-03-15"), girl("Bee", "2010-03-15"))
    _ = us.ann.send(Server.runners.correct(id, renaming))
    wait(15s)
    save(tab, "12.50")
    expect problem_in(tab).contains("has changed since") and typed_in(tab) == ("12.50", "+1.0")
    expect tab.texts(css("dialog h2")) == ["Amend: Bee's 12.05"]
    expect results_of(on_the_desk(us)) == "Bee 12.05"
    tab.click("Save")
    expect results_of(on_the_desk(us)) == "Bee 12.50"
  })
}

test "each form starts from its own time's figures, and goes when the official leaves the screen" {
  play(() => {
    us = sports_day()
    _ = (slip_by(us.ann), submitted(us.ann, "Cai", 12.70, wind: -0.6))
    tab = us.olga.open_tab("/rules")
    tab.click(css("nav a[href='/desk']"))
    tab.click("Amend: Bea's 12.05")
    tab.type("Time in seconds", "12.50")
    tab.click("Cancel")
    tab.click("Amend: Cai's 12.70")
    expect typed_in(tab) == ("12.70", "-0.6")
    tab.back()
    expect tab.count(css("dialog form")) == 0
  })
}

test "a time on a race's card is amended, and the card is put back in order" {
  play(() => {
    us = sports_day()
    _ = entered(us.ann, us.sheet("Bea 12.05, Cai 12.55"))
    tab = us.olga.open_tab("/desk")
    tab.click("Amend: Bea's 12.05")
    save(tab, "12.58", "-1.0")
    expect problem_in(tab).starts_with("This race's other times have a wind reading of +1.0 m/s.")
    save(tab, "12.58", "+1.0")
    expect tab.texts(css(".race .docket :is(.clock, h3 a)")) == ["12.55", "Cai", "12.58", "Bea"]
  })
}

test "a 400 m time has no wind to amend, and can be typed with minutes" {
  play(() => {
    us = sports_day()
    run = hundred(runner_id(us.ann, "Cai"), 52.35, "2026-03-07")
    _ = us.ann.send(Server.times.submit(Run { ..run, event: :m400, wind: none }))
    tab = us.olga.open_tab("/desk")
    tab.click("Amend: Cai's 52.35")
    expect tab.texts(css("dialog label")) == ["Time in seconds"]
    expect tab.value("Time in seconds") == "52.35"
    save(tab, "1:02.35")
    expect tab.texts(css(".docket :is(.clock, .reason)")) == ["62.35", "From 52.35 to 62.35."]
  })
}

test "the rules page mentions amending" {
  play(() => {
    expect open_tab("/rules").has_text(css("ol"), "may amend its seconds or wind")
  })
}
