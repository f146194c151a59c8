import calls { Edit }
import test_tabs { css, open_tab }
import server/scenarios { TestClient, anonymous, wait }
import ./main { Delays, at_once, play }
import ./runners { Details }
import ./times
import ./careers
import ./helpers {
  School, act, confirm, girl, hundred, invited, reject, runner_id, school, strike_out, submitted,
}

with scenarios, test_tabs

fn correct_tia(user: TestClient, details: Details) {
  _ = user.send(Server.runners.correct(runner_id(user, "Tia"), Edit.of(girl("Tia"), details)))
}

test "once a runner is on the board, only an official who didn't enter them can correct them" {
  play(() => {
    ours = School {
      coach: invited("ann", each(:coach, :official)).0,
      official: invited("olga", :official).0,
    }

    path = "/runners/{ours.confirmed("Tia", 12.50).run.runner_id}"
    expect not ours.coach.open_tab(path).is_visible("Correct details")
    expect correct_tia(ours.coach, girl("Kim")) fails e and e.kind is :forbidden

    tab = ours.official.open_tab(path)
    tab.click("Correct details")
    tab.type("Full name", "Tiana")
    tab.click("Save runner")
    visitor = open_tab(path, browser: "visitor")
    expect visitor.is_visible("olga corrected this runner's name from Tia on 1 Mar 2027.")
    visitor.visit("/")
    expect visitor.texts(css(".plaque strong")) == ["Tiana"]
  })
}

test "an official can't hand a coach's waiting time to another child without a trace" {
  play(() => {
    ours = school()
    id = submitted(ours.coach, "Tia", 12.50).run.runner_id
    correct_tia(ours.official, girl("Kim"))
    act(ours.official.open_tab("/desk"), "Confirm", "Kim's 12.50")
    visitor = open_tab("/runners/{id}", browser: "visitor")
    expect visitor.is_visible("olga corrected this runner's name from Tia on 1 Mar 2027.")
  })
}

test "a correction is only listed if it came after a time that the viewer may see" {
  play(() => {
    ours = school()
    id = ours.coach.send(Server.runners.add(girl("Tai")))
    _ = ours.coach.send(Server.runners.correct(id, Edit.of(girl("Tai"), girl("Tia"))))
    wait(1s)
    rejected = submitted(ours.coach, "Tia", 12.40)
    reject(ours.official, rejected)
    correct_tia(ours.coach, girl("Tiana"))
    wait(1s)
    _ = ours.confirmed("Tiana", 12.50)
    expect ours.coach.send(Server.careers.open(id)).corrections
      == ["ann corrected this runner's name from Tia on 1 Mar 2027."]
    expect anonymous().send(Server.careers.open(id)).corrections.is_empty()
  })
}

test "after 50 corrections of a runner, only an official can make more" {
  play(() => {
    ours = school()
    id = runner_id(ours.coach, "Tia 0")
    for i in 0..50 {
      _ = ours.coach.send(Server.runners.correct(id, Edit.of(girl("Tia {i}"), girl("Tia {i + 1}"))))
    }

    one_more = Server.runners.correct(id, Edit.of(girl("Tia 50"), girl("Tia")))
    expect ours.coach.send(one_more) fails e and e.kind is :forbidden
    expect ours.official.send(one_more) == girl("Tia")
  })
}

test "a correction can't move a time to another class, until that time is struck out" {
  play(() => {
    ours = school()
    tia = ours.confirmed("Tia", 12.50)
    moved = each(girl("Tia", born: "2008-05-04"), Details { ..girl("Tia"), division: :boys })
    expect correct_tia(ours.official, moved) fails e
      and e.message.starts_with("That would move the 12.50 of 6 Feb 2027 out of Girls Class 2.")
    strike_out(ours.official, tia, "It's in the wrong class.")
    correct_tia(ours.official, moved)
    expect submitted(ours.coach, "Tia", 12.50).age_class.number == 1
  })
}

test "an official can't confirm a time whose runner was renamed while they looked" {
  play(() => {
    ours = school()
    tia = submitted(ours.coach, "Tia", 12.50)
    correct_tia(ours.coach, girl("Kim"))
    expect confirm(ours.official, tia) fails e and e.code == "changed_elsewhere"
  })
}

test "a correction doesn't overwrite another, and another coach can't make one" {
  play(() => {
    ours = school()
    _ = runner_id(ours.coach, "Tia")
    expect correct_tia(invited("bo").0, girl("Kim")) fails e and e.kind is :forbidden
    correct_tia(ours.official, girl("Tia", born: "2010-04-05"))
    expect correct_tia(ours.coach, girl("Kim")) fails e and e.code == "changed_elsewhere"
  })
}

test "a time and a correction that are sent at once agree on the class" (delays: Delays) {
  set_time_limit(5m)
  play(() => {
    ours = school()
    id = runner_id(ours.coach, "Tia")
    older = Edit.of(girl("Tia"), girl("Tia", born: "2008-05-04"))
    replies = at_once(2, delays, i => match i {
      0 => ours.coach.post_call(Server.times.submit(hundred(id, 12.50)))
      else => ours.official.post_call(Server.runners.correct(id, older))
    })

    age_class = ours.coach.send(Server.times.my_latest())[0].age_class
    expect ours.coach.send(Server.runners.list())[0].class_now == age_class.title()
    expect replies == [200, if age_class is :girls_1 { 200 } else { 400 }]
  })
}
