// The cards that races have on the desk.
import calls { Edit }
import test_tabs { BrowserTab, css }
import server/scenarios { becomes_true }
import ../share/dates { day }
import ./helpers {
  act, confirm, confirm_all, entered, girl, last_steps, line_in_class_2, protested, reject,
  sports_day, submitted, withdraw,
}
import ./main { play }
import ./runners
import ./sheets { Sheet }

with scenarios, test_tabs

const the_heat = "100 m · Sports Day · 7 Mar 2026 · 10:00 · +1.0 m/s"

fn listed(desk: BrowserTab) -> List<Text> { desk.texts(css(".docket h3 a")) }

test "a race has one card, which says what confirming its times together would do" {
  play(() => {
    us = sports_day()
    heat = entered(us.ann, us.heat())
    desk = us.olga.open_tab("/desk")
    expect desk.texts(css(".card > h3")) == [the_heat] and desk.count(css("main .card")) == 1
    expect listed(desk) == ["Bea", "Cai", "Dee"] and desk.is_visible("Times to confirm (3)")
    expect desk.texts(css(".effect, .left")) == [
      "Girls Class 2: Bea (12.50) would take the record from Ava (12.60).",
      "Girls Class 3: Dee (13.10) would be the first record in this class and event.",
    ]

    act(desk, "Confirm all", the_heat)
    expect desk.is_visible("Nothing is waiting.") and line_in_class_2() == "Ava 12.60, Bea 12.50"
    expect last_steps(us, heat)
      == ["Bea: Confirmed by olga.", "Cai: Confirmed by olga.", "Dee: Confirmed by olga."]
  })
}

test "a card says which times it would leave, and promises nothing for them" {
  play(() => {
    us = sports_day()
    heat = entered(us.ann, us.heat())
    seconds = each("12.70", "12.10")
    _ = entered(us.olga, us.sheet("Ava {seconds}"))
    desk = us.olga.open_tab("/desk")
    expect desk.texts(css(".left, .effect"))[..2] == [
      "“Confirm all” will leave Ava's {seconds} for another official.",
      "Girls Class 2: Bea (12.50) would take the record from Ava (12.60).",
    ]

    act(desk, "Confirm all", the_heat)
    expect listed(desk) == ["Ava"] and desk.texts(css(".race button")) == ["Withdraw"]
    expect desk.is_visible("You're involved, so another official has to decide.")
    act(us.omar.open_tab("/desk"), "Confirm all", the_heat)
    expect last_steps(us, heat).sorted() == [
      "Ava: Confirmed by omar.",
      "Bea: Confirmed by olga.",
      "Cai: Confirmed by olga.",
      "Dee: Confirmed by olga.",
    ]
  })
}

test "a card tells of ties, former records, holders who would leave, and too much wind" {
  play(() => {
    us = sports_day()
    confirm_all(us.olga, entered(us.ann, us.sheet("Eve 12.45", "12:00")))
    (sheet, told) = each(
      (us.sheet("Bea 12.45, Cai 12.45", "15:00"), "would share the record with Eve (12.45)."),
      (us.sheet("Bea 12.50, Cai 12.55"), "Bea (12.50) would join the line as a former record."),
      (us.sheet("Bea 12.50", "15:00"), "Girls Class 2: No time would be a record."),
      (us.sheet("Bea 12.40"), "from Eve (12.45). Eve (12.45) would leave the line of holders."),
      (us.sheet("Bea 12.40", wind: 2.1), "so none of its times can be a record."),
    )
    _ = entered(us.ann, sheet)
    effects = us.olga.open_tab("/desk").texts(css(".effect"))
    expect effects.size == 1 and effects[0].ends_with(told)
    expect effects[0].contains("Cai (") == sheet.rows.any(it => it.seconds == "12.45")
  })
}

test "each time on a race's card keeps its warnings and its own actions" {
  play(() => {
    us = sports_day()
    reject(us.omar, submitted(us.ann, "Dee", 13.00, "2026-03-07"))
    heat = entered(us.ann, us.heat())
    desk = us.olga.open_tab("/desk")
    expect desk.texts(css(".docket :is(h3 a, .alert)"))
      == ["Bea", "Cai", "Dee", "A time for this runner, event and day has been turned down before."]

    act(desk, "Reject", "Dee's 13.10", "She didn't run.")
    desk.click("Confirm: Cai's 12.55")
    expect desk.has_text(
      css("dialog"),
      "confirmed alone: It would take the record from Ava (12.60).",
    )
    desk.click(css("dialog button", text: "Confirm"))
    expect desk.texts(css(".effect")) == [
      "Girls Class 2: Bea (12.50) would take the record from Cai (12.55). Cai (12.55) would leave the line of holders.",
    ]

    act(desk, "Confirm all", the_heat)
    expect last_steps(us, heat) == [
      "Bea: Confirmed by olga.",
      "Cai: Confirmed by olga.",
      "Dee: Rejected by olga. She didn't run.",
    ]
  })
}

test "confirming all is refused if the race changes before it arrives" {
  play(() => {
    us = sports_day()
    (heat, late) = (entered(us.ann, us.heat()), us.sheet("Ava 12.70"))
    desk = us.olga.open_tab("/desk")
    desk.set_network(:late_request(2s))
    act(desk, "Confirm all", the_heat)
    change = each("add", "withdraw", "correct")
    renaming = Edit.of(girl("Cai", "2010-03-15"), girl("Kai", "2010-03-15"))
    match change {
      "add" => _ = entered(us.bo, late)
      "withdraw" => withdraw(us.ann, heat[2])
      else => _ = us.ann.send(Server.runners.correct(heat[0].run.runner_id, renaming))
    }

    expect becomes_true(10s, () => desk.has_text(css("body"), "This race has changed since"))
    expect last_steps(us, heat).all(it => it.contains("Submitted"))
  })
}

test "an official is stopped if a time joins the race while they're being asked to confirm all" {
  play(() => {
    us = sports_day()
    heat = entered(us.ann, us.heat())
    desk = us.olga.open_tab("/desk")
    desk.click("Confirm all: {the_heat}")
    _ = entered(us.bo, us.sheet("Ava 12.70"))
    expect becomes_true(15s, () => listed(desk).size == 4)
    desk.click(css("dialog button", text: "Confirm all"))
    expect desk.has_text(css("body"), "has changed since")
    expect last_steps(us, heat).count(it => it.contains("Submitted")) == 4
  })
}

test "a day's races go by start time, and each is one of the 25 cards" {
  play(() => {
    us = sports_day()
    _ = entered(us.olga, us.sheet("Dee 14.00, Eve 14.10", "08:00"))
    _ = submitted(us.ann, "Dee", 13.50, "2026-03-07")
    for i in reverse 0..23 {
      _ = entered(us.ann, us.sheet("Cai 13.{10 + i}, Bea 12.{70 + i}", "10:{10 + i}"))
    }

    _ = entered(us.ann, Sheet { ..us.sheet("Ava 12.90", "18:00"), date: day("2026-03-06") })
    desk = us.olga.open_tab("/desk")
    heats = List.filled_by(23, i => i).flat_map(i => ["12.{70 + i}", "13.{10 + i}"])
    expect desk.texts(css(".docket .clock")) == ["12.90"] + heats + ["13.50"]
    expect desk.count(css("main .card")) == 25 and desk.is_visible("Times to confirm (50)")
    expect desk.is_visible("2 more will appear as you decide these.")
  })
}

test "a protest against a race's time has a card of its own" {
  play(() => {
    us = sports_day()
    heat = entered(us.ann, us.heat())
    confirm(us.olga, heat[0])
    _ = protested(us.bo, heat[0])
    desk = us.omar.open_tab("/desk")
    expect desk.texts(css("#protests h3 a")) == ["Cai"] and listed(desk) == ["Cai", "Bea", "Dee"]
  })
}
