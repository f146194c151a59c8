import calls { Edit, Seen }
import test_tabs { BrowserTab, css }
import server/scenarios { TestClient, anonymous, becomes_true, checkpoint, consistently, wait }
import ../share/sprints { Hundredths }
import ./decisions
import ./helpers {
  School, act, confirm, girl, id_of, invited, mailed_code, protested, reject, school, signed_in,
  sports_day, strike_out, submitted,
}
import ./main { play }
import ./people
import ./protests
import ./reset
import ./roles { Role }
import ./runners
import ./shown_times { ShownTime }

with scenarios, test_tabs

test "an official clears their desk, apart from their own time" {
  play(() => {
    ours = school()
    _ = submitted(ours.official, "Ava", 12.70, "2026-01-10")
    _ = submitted(ours.coach, "Bea", 12.60, "2027-01-09")
    _ = submitted(ours.coach, "Cam", 12.50, "2026-12-05")
    tab = ours.official.open_tab("/desk")
    expect tab.texts(css(".docket h3 a")) == ["Cam", "Bea", "Ava"]
    expect tab.texts(css(".docket:first-of-type .facts :is(h3, p)")) == [
      "Cam · Girls Class 2, 100 m",
      "Sports Day · 5 Dec 2026 · +1.0 m/s",
      "Born 4 May 2010",
      "Submitted by ann on 1 Mar 2027",
    ]
    expect tab.is_visible("Times to confirm (3)") and tab.texts(css("nav .count")) == ["2"]

    act(tab, "Confirm", "Cam's 12.50")
    act(tab, "Confirm", "Bea's 12.60")
    expect tab.texts(css(".docket button")) == ["Withdraw"] and tab.count(css("nav .count")) == 0
    expect tab.is_visible("You're involved, so another official has to decide.")
  })
}

test "a coach has no desk" {
  play(() => {
    tab = invited("ann").0.open_tab("/")
    expect not tab.is_visible("Desk")
    tab.visit("/desk")
    expect tab.is_visible("Only officials have a desk.")
  })
}

test "a tall pile of an official's own times doesn't hide one that they can confirm" {
  play(() => {
    ours = school()
    for i in 0..26 {
      _ = submitted(ours.official, "Ava", Hundredths.units(1300 + i))
    }

    _ = submitted(ours.coach, "Bea", 12.60, "2027-02-27")
    tab = ours.official.open_tab("/desk")
    expect tab.is_visible("2 more will appear as you decide these.")
    act(tab, "Confirm", "Bea's 12.60")
  })
}

test "the desk has the oldest 25 protests, and they don't crowd out a waiting time" {
  play(() => {
    us = sports_day()
    for date in reverse 1..=26 {
      bea = submitted(us.ann, "Bea", 13.00, "2026-03-{date.zero_pad(2)}")
      confirm(us.olga, bea)
      _ = protested(us.ann, bea)
    }

    _ = submitted(us.ann, "Cai", 13.00, "2026-03-07")
    tab = us.omar.open_tab("/desk")
    expect tab.texts(css("h2")) == ["Protests to rule on (26)", "Times to confirm (1)"]
    expect tab.texts(css("#protests .facts > p"))
      == List.filled_by(25, i => "Sports Day · {i + 1} Mar 2026 · +1.0 m/s")
    expect tab.texts(css("#waiting h3 a")) == ["Cai"]
  })
}

test "an official whose confirmation is overtaken by a rejection is told so" {
  play(() => {
    (ours, omar) = (school(), invited("omar", :official).0)
    tia = submitted(ours.coach, "Tia", 12.50)
    tab = ours.official.open_tab("/desk")
    tab.set_network(:late_request(2s))
    act(tab, "Confirm", "Tia's 12.50")
    reject(omar, tia, "There's no results sheet.")
    expect becomes_true(10s, () => tab.is_visible("This time has already been rejected."))
  })
}

test "an official is warned of a time that has been turned down before" {
  play(() => {
    ours = school()
    strike_out(ours.official, ours.confirmed("Tia", 12.50))
    _ = submitted(ours.coach, "Tia", 12.50, wind: 0.9)
    _ = submitted(ours.coach, "Tia", 12.50, "2027-02-13")
    tab = ours.official.open_tab("/desk")
    expect tab.count(css(".docket .alert")) == 1
      and tab.count(css(".docket:first-of-type .alert")) == 1
  })
}

test "an official is warned of a wind-assisted time that comes back with a legal wind" {
  play(() => {
    ours = school()
    _ = ours.confirmed("Tia", 11.90, wind: 2.1)
    _ = submitted(ours.coach, "Tia", 11.90, wind: 2.0)
    expect ours.official.open_tab("/desk").texts(css(".docket .alert")) == [
      "This runner has both a legal and a wind-assisted time for this event and day. Check that they're from different races.",
    ]
  })
}

test "an official is stopped if the runner is renamed while they're being asked to confirm" {
  play(() => {
    ours = school()
    id = submitted(ours.coach, "Tia", 12.50).run.runner_id
    tab = ours.official.open_tab("/desk")
    tab.click("Confirm: Tia's 12.50")
    _ = ours.coach.send(Server.runners.correct(id, Edit.of(girl("Tia"), girl("Kim"))))
    wait(15s)
    tab.click(css("dialog button", text: "Confirm"))
    expect tab.has_text(css("body"), "has changed since") and tab.is_visible("Times to confirm (1)")
  })
}

test "an official is stopped if the birth date is changed while they're being asked to confirm" {
  play(() => {
    ours = school()
    id = submitted(ours.coach, "Tia", 12.50).run.runner_id
    tab = ours.official.open_tab("/desk")
    tab.click("Confirm: Tia's 12.50")
    younger = girl("Tia", born: "2011-05-04")
    _ = ours.coach.send(Server.runners.correct(id, Edit.of(girl("Tia"), younger)))
    wait(15s)
    tab.click(css("dialog button", text: "Confirm"))
    expect tab.has_text(css("body"), "has changed since") and tab.is_visible("Times to confirm (1)")
  })
}

// ## When nobody can decide

const nobody_can = "Every official is involved. An admin has to appoint another."
const another_can = "You're involved, so another official has to decide."

fn advice(desk: BrowserTab) -> List<Text> { desk.texts(css(".decide > .muted")) }

test "two officials who are both involved are told so, until there's a third who can sign in" {
  play(() => {
    (admin, olga) = (signed_in("admin"), invited("olga", :official).0)
    tia = School { coach: copy admin, official: copy olga }.confirmed("Tia", 12.50)
    _ = protested(olga, tia)
    desks = [admin.open_tab("/desk"), olga.open_tab("/desk")]
    expect desks.all(it => advice(it) == [nobody_can])

    since = checkpoint()
    admin.send(Server.people.invite("Omar", "omar@example.com", :official))
    expect consistently(5s, () => desks.all(it => advice(it) == [nobody_can]))
    anonymous().send(Server.reset.set_password(mailed_code("omar", since), "a-password"))
    expect becomes_true(5s, () => desks.all(it => advice(it) == [another_can]))

    admin.send(Server.people.set_disabled(id_of(admin, "omar"), true))
    expect becomes_true(5s, () => desks.all(it => advice(it) == [nobody_can]))

    admin.send(Server.people.set_disabled(id_of(admin, "omar"), false))
    omars_desk = signed_in("omar").open_tab("/desk")
    expect advice(omars_desk).is_empty()
    act(omars_desk, "Dismiss protest", "Tia's 12.50", "The gauge was sound.")
    expect becomes_true(5s, () => desks.all(it => it.count(css(".docket")) == 0))
  })
}

test "a lone admin is told that nobody can decide their own time, and can decide a coach's" {
  play(() => {
    admin = signed_in("admin")
    _ = submitted(admin, "Ava", 12.70)
    _ = submitted(invited("ann").0, "Bea", 12.60)
    desk = admin.open_tab("/desk")
    expect desk.texts(css(".docket :is(h3 a, .decide > .muted)")) == ["Bea", "Ava", nobody_can]
  })
}

type Part = bystander | submitter | protester
type Account = serving | demoted | disabled | only_invited
data Colleague { role: Role, part: Part, account: Account }
type Colleagues = List<Colleague> where it.size <= 3

// Has everyone play their part in one time, and leaves the last submission or protest undecided.
fn contested_time(ours: School, parts: [(TestClient, Part)]) -> Seen<ShownTime> {
  var shown = submitted(ours.coach, "Tia", 12.50)
  for (person, part) in parts {
    if part is not :submitter { continue }
    reject(ours.official, shown, "There's no sheet.")
    shown = submitted(person, "Tia", 12.50)
  }

  for (person, part) in parts {
    if part is not :protester { continue }
    if shown.is_protested {
      ours.official.send(Server.protests.dismiss(Seen.of(shown), "It wasn't."))
    } else {
      confirm(ours.official, shown)
    }

    shown = protested(person, shown).value
  }

  Seen.of(shown)
}

test "the desk says that every official is involved just when nobody's decision is accepted" (
  admins_part: Part,
  colleagues: Colleagues,
) {
  set_time_limit(5m)
  play(() => {
    (admin, ours) = (signed_in("admin"), school())
    var parts: List<(TestClient, Part)> = [(admin, admins_part)]
    for i, colleague in colleagues {
      if colleague.account is :only_invited {
        admin.send(Server.people.invite("p{i}", "p{i}@example.com", colleague.role))
      } else {
        parts.push((invited("p{i}", colleague.role).0, colleague.part))
      }
    }

    seen = contested_time(ours, parts)
    admin.send(Server.people.set_disabled(id_of(admin, "olga"), true))
    for i, colleague in colleagues {
      id = id_of(admin, "p{i}")
      if colleague.account is :demoted { admin.send(Server.people.set_role(id, :coach)) }
      if colleague.account is :disabled { admin.send(Server.people.set_disabled(id, true)) }
    }

    told = advice(admin.open_tab("/desk"))
    decision = if seen.value.is_protested {
      Server.protests.uphold(seen, "It was.")
    } else {
      Server.decisions.confirm(seen)
    }

    match parts.find_where(((person, _)) => person.post_call(decision).status() == 200) {
      none => expect told == [nobody_can]
      some(0) => expect told.is_empty()
      some(_) => expect told == [another_can]
    }
  })
}
