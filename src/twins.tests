// Names that look the same, and text that draws nothing.
import calls { Seen }
import test_tabs { css }
import server/scenarios
import ./decisions
import ./helpers {
  act, confirm, entered, girl, has_hidden_character, invited, look_at_race, protested, refreshed,
  runner_id, say_why, school, signed_in, sports_day, submitted,
}
import ./main { play }
import ./people
import ./protests
import ./runners
import ./sheets { Sheet }

with scenarios, test_tabs

test "a runner isn't entered again with another apostrophe or hyphen" {
  play(() => {
    ann = invited("ann").0
    for name in ["O'Neil", "Shelly-Ann", "De Andre"] { _ = runner_id(ann, name) }
    for apostrophe in "`´\u{2b9}\u{2bc}‘’\u{201b}\u{2032}\u{ff07}".chars {
      expect ann.send(Server.runners.add(girl("O{apostrophe}Neil"))) fails e
        and e.message.starts_with("O'Neil is already entered.")
    }

    expect ann.send(Server.runners.add(girl("Shelly\u{2011}Ann"))) fails e
      and e.message.starts_with("Shelly-Ann is already entered.")
    _ = ann.send(Server.runners.add(girl("DeAndre")))
  })
}

test "another apostrophe makes no second account or race" {
  play(() => {
    (us, admin) = (sports_day(), signed_in("admin"))
    admin.send(Server.people.invite("Mr O'Neil", "one@example.com", :coach))
    expect admin.send(Server.people.invite("Mr O\u{2bc}Neil", "two@example.com", :coach)) fails e
      and e.message.starts_with("Another account has that name.")

    bea = entered(us.ann, Sheet { ..us.sheet("Bea 12.50"), meet: "Boys' Champs" })[0]
    cai = entered(us.ann, Sheet { ..us.sheet("Cai 12.55"), meet: "Boys\u{2bc} Champs" })[0]
    expect cai.race == bea.race and cai.run.meet == "Boys' Champs"
  })
}

test "a character that draws nothing is refused in the name of a runner, an account or a meet" {
  play(() => {
    us = sports_day()
    name = each("Bea\u{2800}", "Bea\u{fff9}", "olga\u{2800}", "\u{2800}")
    expect us.ann.send(Server.runners.add(girl(name))) fails e and e.message == has_hidden_character
    expect signed_in("admin").send(Server.people.invite(name, "new@example.com", :coach)) fails e
      and e.message == has_hidden_character
    expect entered(us.ann, Sheet { ..us.sheet("Bea 12.50"), meet: name }) fails e
      and e.message == has_hidden_character
  })
}

test "a rejection whose reason draws nothing is refused at its field" {
  play(() => {
    ours = school()
    _ = submitted(ours.coach, "Bea", 12.50)
    desk = ours.official.open_tab("/desk")
    act(desk, "Reject", "Bea's 12.50", "\u{2800}")
    expect desk.texts(css(".field-error")) == [say_why] and desk.is_visible("Times to confirm (1)")
  })
}

test "no decision or protest is saved with a reason that has only spaces and hidden characters" {
  play(() => {
    us = sports_day()
    heat = entered(us.ann, us.heat())
    for shown in heat[1..] { confirm(us.olga, shown) }
    (waiting, confirmed, disputed) =
      (Seen.of(heat[0]), Seen.of(refreshed(heat[1])), protested(us.bo, heat[2]))
    final = look_at_race(us.olga, entered(us.ann, us.sheet("Eve 12.70", "15:00")))
    blank = each("\u{ad}", "\u{200e} \u{3164}\u{a0}")
    for call in [
      Server.decisions.reject(waiting, blank),
      Server.decisions.strike_out(confirmed, blank),
      Server.decisions.strike_out_race(final, blank),
      Server.protests.raise(confirmed, blank),
      Server.protests.uphold(disputed, blank),
      Server.protests.dismiss(disputed, blank),
    ] {
      expect us.olga.send(call) fails e and e.message == say_why
    }

    us.olga.send(Server.decisions.reject(waiting, "{blank}No."))
  })
}
