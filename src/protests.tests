import test_tabs { css, open_tab }
import server/scenarios { becomes_true }
import ./decisions
import ./helpers {
  School, act, confirm, invited, protested, refreshed, school, sports_day, submitted,
}
import ./main { Delays, at_once, play }
import ./time_files

with scenarios

test "nobody rules on their own protest or their own time, and no coach rules at all" {
  play(() => {
    ours = School { coach: invited("ann", :official).0, official: invited("olga", :official).0 }

    (omar, bo) = (invited("omar", :official).0, invited("bo").0)
    seen = protested(omar, ours.confirmed("Tia", 12.50))
    ruling =
      each(Server.protests.uphold(seen, "It was."), Server.protests.dismiss(seen, "It wasn't."))
    expect omar.send(ruling) fails e and e.message.starts_with("You raised this protest")
    expect ours.coach.send(ruling) fails e and e.message.starts_with("You submitted this time")
    expect bo.send(ruling) fails e and e.message == "Only an official can decide that."
    expect omar.send(Server.decisions.strike_out(seen, "I insist.")) fails e
      and e.message.contains("under protest")
    ours.official.send(ruling)
    expect ours.official.send(ruling) fails e and e.kind is :forbidden
  })
}

test "an official whose protest was dismissed can't strike the time out, and another can" {
  play(() => {
    (ours, omar) = (school(), invited("omar", :official).0)
    tia = ours.confirmed("Tia", 12.50)
    ours.official.send(Server.protests.dismiss(protested(omar, tia), "It wasn't."))
    striking = Server.decisions.strike_out(Seen.of(refreshed(tia)), "The gauge was broken.")
    expect omar.send(striking) fails e and e.message.starts_with("You protested this time")
    ours.official.send(striking)
  })
}

test "an official whose protest was dismissed can't rule on the next one, and another can" {
  play(() => {
    (ours, omar) = (school(), invited("omar", :official).0)
    tia = ours.confirmed("Tia", 12.50)
    ours.official.send(Server.protests.dismiss(protested(omar, tia), "It wasn't."))
    seen = protested(ours.coach, tia)
    ruling =
      each(Server.protests.uphold(seen, "It was."), Server.protests.dismiss(seen, "It wasn't."))
    expect omar.send(ruling) fails e and e.message.starts_with("You protested this time")
    ours.official.send(ruling)
  })
}

test "a time has one protest at a time, once it's confirmed, and one from each person" {
  play(() => {
    (ours, bo) = (school(), invited("bo").0)
    waiting = Seen.of(submitted(ours.coach, "Kim", 12.40))
    expect bo.send(Server.protests.raise(waiting, "No.")) fails e
      and e.message == "This time hasn't been confirmed."

    tia = ours.confirmed("Tia", 12.50)
    seen = protested(bo, tia)
    expect protested(ours.coach, tia) fails e and e.message.contains("under protest")
    ours.official.send(Server.protests.dismiss(seen, "It wasn't."))
    expect protested(bo, tia) fails e
      and e.message == "Your protest against this time has had its ruling."
  })
}

test "a ruling from a screen that's behind isn't applied to a newer protest" {
  play(() => {
    (ours, bo, omar) = (school(), invited("bo").0, invited("omar", :official).0)
    tia = ours.confirmed("Tia", 12.50)
    first = protested(bo, tia)
    ours.official.send(Server.protests.dismiss(first, "It wasn't."))
    _ = protested(ours.coach, tia)
    expect omar.send(Server.protests.dismiss(first, "It wasn't.")) fails e
      and e.code == "changed_elsewhere"
  })
}

test "of two opposite rulings at once, just one stands" (delays: Delays) {
  set_time_limit(5m)
  play(() => {
    (ours, omar) = (school(), invited("omar", :official).0)
    seen = protested(ours.coach, ours.confirmed("Tia", 12.50))
    replies = at_once(2, delays, i => match i {
      0 => ours.official.post_call(Server.protests.uphold(seen, "It was."))
      else => omar.post_call(Server.protests.dismiss(seen, "It wasn't."))
    })

    status = refreshed(seen.value).status
    expect replies.map(it => it == 200) == [status is :struck_out, status is :confirmed]
    expect replies.sorted() == [200, 403]
  })
}

test "of two protests and a striking out at once, just one takes effect" (delays: Delays) {
  set_time_limit(5m)
  play(() => {
    ours = school()
    seen = Seen.of(ours.confirmed("Tia", 12.50))
    replies = at_once(3, delays, i => match i {
      0 => ours.coach.post_call(Server.protests.raise(seen, "0"))
      1 => ours.official.post_call(Server.protests.raise(seen, "1"))
      else => ours.official.post_call(Server.decisions.strike_out(seen, "2"))
    })

    expect replies.sorted() == [200, 403, 403]
    entries = ours.coach.send(Server.time_files.open(seen.value.id)).entries
    expect entries[2..].map(it => it.reason?.to_int()) == [replies.find(200)]
  })
}

test "a ruling is saved once and whole, even if the server crashes or its disk fails" {
  play(() => {
    ours = school()
    seen = protested(ours.coach, ours.confirmed("Tia", 12.50))
    same_call = ours.official.with_header("idempotency-key", "the-ruling")
    _ = simulate(() => same_call.post_call(Server.protests.uphold(seen, "It was.")))
    same_call.send(Server.protests.uphold(seen, "It was."))
    expect refreshed(seen.value)
      == ShownTime { ..seen.value, status: :struck_out, is_protested: false, ruling_count: 1 }
  })
}

// ## Through the page

test "a record stands while it's under protest, and goes back when that's upheld" with test_tabs {
  play(() => {
    ours = school()
    _ = ours.confirmed("Ava", 12.60, "2026-02-07")
    path = "/times/{ours.confirmed("Tia", 12.50).id}"
    act(invited("bo").0.open_tab(path), "Protest", "Tia's 12.50", "She jumped the gun.")
    (board, desk) = (open_tab("/", browser: "visitor"), ours.official.open_tab("/desk"))
    expect board.texts(css(".plaque :is(strong, .badge)")) == ["Tia", "Under protest"]
    expect board.has_text(css(".newest"), "Under protest")
    history = open_tab("/records/girls_2/m100", browser: "visitor")
    expect history.texts(css(".reign :is(strong, .badge)")) == ["Tia", "Under protest", "Ava"]
    expect desk.texts(css("#protests .reason")) == ["She jumped the gun."]
    expect desk.texts(css("h2")) == ["Protests to rule on (1)", "Times to confirm (0)"]
    expect desk.texts(css("nav .count")) == ["1"]

    act(desk, "Dismiss protest", "Tia's 12.50", "The start was fair.")
    expect becomes_true(15s, () => board.texts(css(".plaque :is(strong, .badge)")) == ["Tia"])
    coach = ours.coach.open_tab(path)
    act(coach, "Protest", "Tia's 12.50", "I misread the sheet.")
    expect becomes_true(15s, () => desk.is_visible("I misread the sheet."))
    act(desk, "Uphold protest", "Tia's 12.50", "The sheet says 13.50.")
    expect becomes_true(15s, () => board.texts(css(".plaque :is(strong, .badge)")) == ["Ava"])

    board.visit(path)
    expect board.texts(css(".entry, .reason"))[2..] == [
      "Protested by bo on 1 Mar 2027",
      "Protest dismissed by olga on 1 Mar 2027",
      "The start was fair.",
      "Protested by ann on 1 Mar 2027",
      "Protest upheld and time struck out by olga on 1 Mar 2027",
      "The sheet says 13.50.",
    ]
  })
}

test "a time that's submitted afresh has none of the first one's history or protests"
    with test_tabs {
  play(() => {
    us = sports_day()
    first = submitted(us.ann, "Bea", 12.05, "2026-03-07")
    confirm(us.omar, first)
    us.omar.send(Server.protests.uphold(protested(us.olga, first), "It was."))
    afresh = submitted(us.ann, "Bea", 12.05, "2026-03-07")
    confirm(us.omar, afresh)

    tab = us.olga.open_tab("/times/{afresh.id}")
    expect tab.texts(css(".entry, .reason"))
      == ["Submitted by ann on 1 Mar 2027", "Confirmed by omar on 1 Mar 2027"]
    expect tab.texts(css(".actions button")) == ["Strike out", "Protest"]
  })
}

test "a coach is told that their protest will show visitors their name" with test_tabs {
  play(() => {
    path = "/times/{school().confirmed("Tia", 12.50).id}"
    tab = invited("bo").0.open_tab(path)
    tab.click("Protest: Tia's 12.50")
    expect tab.has_text(css("dialog"), "Anyone will see your name")
  })
}
