// These tests break each of State's rules on purpose. The mutations never do, so nothing else would
// notice if a rule were weakened or removed.
import ../share/dates { clock, day }
import ./helpers { hundred }

fn stamp_of(user_id: Str) -> Stamp {
  Stamp { user_id, at: day("2027-03-01").start_of_day() + 12h }
}

fn enter(edit db: State, id: Str, coach_id: Str) {
  db.runners.put(id, Runner { name: id, division: :girls, coach_id })
  db.birth_dates.put(id, Private(coach_id, day("2010-05-04")))
}

table seconds_of(id: Str) -> sprints.Seconds {
  "waiting"   => 12.10
  "confirmed" => 12.20
  "rejected"  => 12.30
  "protested" => 12.40
  else        => 12.50
}

fn mark_by(user_id: Str, id: Str = "new", date: Str = "2027-02-06") -> Mark {
  run = hundred("tia", seconds_of(id), date)
  Mark { id, run, age_class: :girls_2, submitted: stamp_of(user_id) }
}

fn save(edit db: State, mark: Mark) { db.marks.put(mark.id, mark) }

fn confirm(edit db: State, id: Str, user_id: Str) {
  _ = db.marks.update(id, mark => { mark.confirmed = stamp_of(user_id) })
}

fn statement_by(user_id: Str) -> marks.Statement {
  marks.Statement { stamp: stamp_of(user_id), reason: "False start." }
}

fn strike(edit db: State, id: Str, user_id: Str) {
  _ = db.marks.update(id, mark => { mark.closed = statement_by(user_id) })
}

fn protest(edit db: State, id: Str, user_id: Str) {
  _ = db.marks.update(id, mark => { mark.protest = statement_by(user_id) })
}

fn protested_mark(db: State) -> Mark { db.marks.get("protested") else panic("it's in the sample") }

fn rule(edit db: State, user_id: Str, is_upheld: Bool, strikes: Bool) {
  (mark, verdict) = (protested_mark(db), statement_by(user_id))
  ruling = marks.Ruling { protest: mark.protest else panic("it's protested"), verdict, is_upheld }
  closed = if strikes { some(verdict) } else { none }
  save(edit db, Mark { ..mark, protest: none, rulings: mark.rulings + [ruling], closed })
}

// Ann has entered Tia, and submitted four times for her. Ann is an official too.
fn sample() -> State {
  var db = State {}
  enter(edit db, "tia", "ann")
  for id in ["waiting", "confirmed", "rejected", "protested"] { save(edit db, mark_by("ann", id)) }
  confirm(edit db, "confirmed", "olga")
  strike(edit db, "rejected", "olga")
  confirm(edit db, "protested", "olga")
  protest(edit db, "protested", "bo")
  rule(edit db, "olga", is_upheld: false, strikes: false)
  protest(edit db, "protested", "omar")
  db
}

table role_of(user_id: Str) -> Role {
  "admin" => :admin
  "bo"    => :coach
  else    => :official
}

// Returns whether the rules let `user_id` make this edit to the sample.
fn is_allowed(user_id: Str, make_edit: fn(edit State)) -> Bool {
  is_allowed_in(sample(), user_id, make_edit)
}

fn is_allowed_in(before: State, user_id: Str, make_edit: fn(edit State)) -> Bool {
  var after = copy before
  var tx = saved_state.fake_tx(user_id, stamp_of(user_id).at, role_of(user_id).rank())
  make_edit(edit after)
  saved_state.run_rules(before, after, edit tx)
  tx.broken_rule is none
}

test "only an admin can set someone else's name" {
  expect is_allowed(each("ann", "admin"), db => db.names.put("ann", "Ann"))
  expect not is_allowed(each("bo", "olga"), db => db.names.put("ann", "Ann"))
}

test "no account is given another's name, however it's spelled" {
  var before = sample()
  before.names.put("pat", "Pat O'Neil")
  before.names.put("cy", "Cy")
  (name, is_taken) = each((" pat\u{a0} O’NEIL", true), ("Pat M. O'Neil", false))
  expect is_allowed_in(before, "admin", db => db.names.put(each("new", "cy"), name)) != is_taken
  expect is_allowed_in(before, "admin", db => db.names.put("pat", name))
  expect not is_allowed("admin", db => {
    for id in ["one", "other"] { db.names.put(id, name) }
  })
}

test "nobody renames or unnames someone who has acted, whatever the act" {
  var before = sample()
  before.names.put("cy", "Cy")
  act = each(
    "nothing",
    "enter",
    "correct",
    "submit",
    "confirm",
    "reject",
    "protest",
    "lose",
    "rule",
  )
  match act {
    "enter" => enter(edit before, "kim", "cy")
    "correct" => correct(edit before, "cy")
    "submit" => save(edit before, mark_by("cy"))
    "confirm" => confirm(edit before, "waiting", "cy")
    "reject" => strike(edit before, "waiting", "cy")
    "protest" => protest(edit before, "confirmed", "cy")
    "lose" => {
      protest(edit before, "protested", "cy")
      rule(edit before, "olga", is_upheld: false, strikes: false)
    }
    "rule" => rule(edit before, "cy", is_upheld: false, strikes: false)
    else => {}
  }

  (who, may) = (each("admin", "cy"), act == "nothing")
  expect is_allowed_in(before, who, db => db.names.put("cy", each("Cyril", "CY"))) == may
  expect is_allowed_in(before, who, db => db.names.remove("cy")) == may
  expect is_allowed_in(before, who, db => db.names.put("cy", "Cy"))
}

test "nobody acts and changes their name in one change" {
  var before = sample()
  before.names.put("cy", "Cy")
  expect not is_allowed_in(before, "cy", db => {
    confirm(edit db, "waiting", "cy")
    db.names.remove("cy")
  })
}

test "nobody enters a runner in someone else's name" {
  expect is_allowed("ann", db => enter(edit db, "kim", "ann"))
  expect not is_allowed("bo", db => enter(edit db, "kim", "ann"))
}

test "a birth date belongs to the runner's coach" {
  expect not is_allowed("ann", db => {
    enter(edit db, "kim", "ann")
    db.birth_dates.put("kim", Private("bo", day("2010-05-04")))
  })
}

test "nobody acts on a time in someone else's name" {
  expect not is_allowed("omar", db => confirm(edit db, "waiting", "olga"))
  expect not is_allowed("omar", db => strike(edit db, "waiting", "olga"))
  expect not is_allowed("omar", db => db.marks.remove("waiting"))
  expect is_allowed("bo", db => save(edit db, mark_by("bo")))
  expect not is_allowed("bo", db => save(edit db, mark_by("ann")))
}

test "a time is saved under its own id" {
  expect not is_allowed("bo", db => db.marks.put("another", mark_by("bo")))
}

fn resubmit(edit db: State, id: Str) {
  mark = mark_by("bo", id)
  save(edit db, Mark { ..mark, id: "again", run: sprints.Run { ..mark.run, meet: "Another name" } })
}

test "the same time isn't waiting or confirmed twice" {
  expect is_allowed("bo", db => resubmit(edit db, each("rejected", "new")))
  expect not is_allowed("bo", db => resubmit(edit db, each("waiting", "confirmed", "protested")))
  expect not is_allowed("bo", db => {
    save(edit db, mark_by("bo"))
    resubmit(edit db, "new")
  })
}

test "a time that differs in anything but its meet isn't a duplicate" {
  var before = sample()
  enter(edit before, "kim", "ann")
  taken = mark_by("ann", "waiting").run
  run = each(
    sprints.Run { ..taken, runner_id: "kim" },
    sprints.Run { ..taken, event: :m200 },
    sprints.Run { ..taken, seconds: 12.11 },
    sprints.Run { ..taken, wind: 1.1 },
    sprints.Run { ..taken, date: day("2027-02-07") },
  )
  expect is_allowed_in(before, "bo", db => save(edit db, Mark { ..mark_by("bo"), run }))
}

test "no time is dated after today" {
  expect is_allowed("bo", db => save(edit db, mark_by("bo", date: "2027-03-01")))
  expect not is_allowed("bo", db => save(edit db, mark_by("bo", date: "2027-03-02")))
}

test "no new time is dated before 1900, and a saved one can still be decided" {
  var before = sample()
  before.birth_dates.put("tia", Private("ann", day("1884-05-04")))
  before.marks.clear()
  (date, may) = each(("1900-01-01", true), ("1899-12-31", false))
  expect is_allowed_in(before, "bo", db => save(edit db, mark_by("bo", date: date))) == may

  save(edit before, mark_by("bo", date: date))
  expect is_allowed_in(before, "olga", db => confirm(edit db, "new", "olga"))
}

test "a time is in the class that its runner was in" {
  expect not is_allowed("bo", db => save(edit db, Mark { ..mark_by("bo"), age_class: :girls_3 }))
}

test "only an official who didn't submit a time decides on it" {
  (who, may) = each(("olga", true), ("admin", true), ("ann", false), ("bo", false))
  expect is_allowed(who, db => confirm(edit db, "waiting", who)) == may
  expect is_allowed(who, db => strike(edit db, each("waiting", "confirmed"), who)) == may
  expect not is_allowed(who, db => save(edit db, Mark { ..mark_by(who), confirmed: stamp_of(who) }))
}

test "an official doesn't decide on their own time when someone else submits it afresh" {
  var before = sample()
  resubmit(edit before, "rejected")
  who = each("ann", "olga")
  expect is_allowed_in(before, who, db => confirm(edit db, "again", who)) == (who == "olga")
}

test "a time and its decisions are never rewritten" {
  expect is_allowed("ann", db => db.marks.remove("waiting"))
  expect not is_allowed("ann", db => db.marks.remove(each("confirmed", "rejected")))
  expect not is_allowed("ann", db => save(edit db, mark_by("ann", "waiting", "2027-01-01")))
  expect not is_allowed("omar", db => save(edit db, mark_by("ann", each("confirmed", "rejected"))))
  expect not is_allowed("omar", db => confirm(edit db, each("confirmed", "rejected"), "omar"))
  expect not is_allowed("omar", db => strike(edit db, "rejected", "omar"))
}

test "no new reason is blank, and a protest that was saved with blank grounds can be ruled on" {
  (reason, may) = each(("No.\u{ad}", true), ("\u{ad} \u{ad}", false))
  given = marks.Statement { ..statement_by("olga"), reason }
  expect is_allowed("olga", db => {
    _ = db.marks.update(each("waiting", "confirmed"), mark => { mark.closed = given })
  }) == may

  expect is_allowed("olga", db => {
    _ = db.marks.update("confirmed", mark => { mark.protest = given })
  }) == may

  expect is_allowed("olga", db => {
    rule(edit db, "olga", is_upheld: false, strikes: false)
    _ = db.marks.update("protested", mark => { mark.rulings[1].verdict = given })
  }) == may

  var before = sample()
  _ = before.marks.update("protested", mark => { mark.protest = given })
  expect is_allowed_in(
    before,
    "admin",
    db => rule(edit db, "admin", is_upheld: true, strikes: true),
  )
}

fn close_as_amended(edit db: State, id: Str, user_id: Str) {
  mark = db.marks.get(id) else panic("it's in the sample")
  save(edit db, Mark { ..mark, closed: statement_by(user_id), is_amended: true })
}

fn replacement_by(user_id: Str, id: Str = "new") -> Mark {
  Mark { ..mark_by(user_id, id), original_id: "waiting" }
}

fn amend(edit db: State, user_id: Str, right: Mark, id: Str = "waiting") {
  close_as_amended(edit db, id, user_id)
  save(edit db, right)
}

test "only an official who didn't submit a time amends it, and in their own name" {
  (who, may) = each(("olga", true), ("ann", false), ("bo", false))
  expect is_allowed(who, db => amend(edit db, who, replacement_by(who))) == may
  expect not is_allowed("olga", db => amend(edit db, "olga", replacement_by("ann")))
}

test "an amendment is saved whole" {
  expect not is_allowed("olga", db => close_as_amended(edit db, "waiting", "olga"))
  expect not is_allowed("olga", db => save(edit db, replacement_by("olga")))
  expect not is_allowed("olga", db => amend(edit db, "olga", mark_by("olga")))
  expect not is_allowed("olga", db => {
    strike(edit db, "waiting", "olga")
    save(edit db, replacement_by("olga"))
  })
}

test "an amendment changes nothing but the seconds and the wind" {
  var before = sample()
  enter(edit before, "kim", "ann")
  right = replacement_by("olga")
  (changed, may) = each(
    (Mark { ..right, run: sprints.Run { ..right.run, wind: -1.0 } }, true),
    (Mark { ..right, run: sprints.Run { ..right.run, runner_id: "kim" } }, false),
    (Mark { ..right, run: sprints.Run { ..right.run, event: :m200 } }, false),
    (Mark { ..right, run: sprints.Run { ..right.run, meet: "Champs" } }, false),
    (Mark { ..right, run: sprints.Run { ..right.run, date: day("2027-02-07") } }, false),
    (Mark { ..right, race: in_race("tia").race }, false),
  )
  expect is_allowed_in(before, "olga", db => amend(edit db, "olga", changed)) == may
}

test "amended figures are never deleted, reopened or replaced again" {
  var before = sample()
  amend(edit before, "olga", replacement_by("olga"))
  again = Mark { ..replacement_by("omar", "again"), run: hundred("tia", 12.55) }
  expect is_allowed_in(before, "omar", db => amend(edit db, "omar", again, id: "new"))
  expect not is_allowed_in(before, "omar", db => save(edit db, again))
  expect not is_allowed_in(before, "ann", db => db.marks.remove("waiting"))
  expect not is_allowed_in(before, "olga", db => save(edit db, mark_by("ann", "waiting")))
}

test "nobody decides on a time if they submitted or amended any version of it" {
  var before = sample()
  amend(edit before, "olga", replacement_by("olga"))
  again = Mark { ..replacement_by("omar", "again"), run: hundred("tia", 12.55) }
  amend(edit before, "omar", again, id: "new")
  who = each("ann", "olga", "omar", "admin")
  expect is_allowed_in(before, who, db => confirm(edit db, "again", who)) == (who == "admin")
}

test "nobody decides on their time once it has been amended and then submitted afresh" {
  var before = sample()
  amend(edit before, "olga", replacement_by("olga"))
  strike(edit before, "new", "omar")
  resubmit(edit before, "new")
  who = each("ann", "olga", "omar")
  expect is_allowed_in(before, who, db => confirm(edit db, "again", who)) == (who == "omar")
}

// Bo's time for the runner, whose name is its id too.
fn in_race(runner_id: Str, race_id: Str = "heat", start: Str = "10:00") -> Mark {
  Mark {
    ..mark_by("bo", runner_id),
    run: hundred(runner_id, 12.50),
    race: marks.Race { id: race_id, start: clock(start) },
  }
}

// The first `count` of the runners "0" to "10" are in the heat.
fn sample_with_heat(count: Int) -> State {
  var db = sample()
  for i in 0..=10 { enter(edit db, "{i}", "ann") }
  for i in 0..count { save(edit db, in_race("{i}")) }
  db
}

test "a race's times share its meet, date, start time, event and wind" {
  (before, mark) = (sample_with_heat(1), in_race("1"))
  run = each(
    sprints.Run { ..mark.run, meet: "sports day" },
    sprints.Run { ..mark.run, date: day("2027-02-07") },
    sprints.Run { ..mark.run, event: :m200 },
    sprints.Run { ..mark.run, wind: 1.1 },
  )
  expect is_allowed_in(before, "bo", db => save(edit db, mark))
  expect not is_allowed_in(before, "bo", db => save(edit db, Mark { ..mark, run }))
  expect not is_allowed_in(before, "bo", db => save(edit db, in_race("1", start: "10:01")))
}

test "a race has ten times at most and one for each runner, apart from those turned down" {
  again = Mark { ..in_race("0"), id: "again", run: hundred("0", 12.70) }
  (count, mark) = each((10, in_race("10")), (1, again))
  var before = sample_with_heat(count)
  expect not is_allowed_in(before, "bo", db => save(edit db, mark))
  strike(edit before, "0", "olga")
  expect is_allowed_in(before, "bo", db => save(edit db, mark))
}

test "one race isn't entered as two, until all its times are turned down" {
  var before = sample_with_heat(1)
  (meet, start, may) =
    each(("sports  DAY", "10:00", false), ("Champs", "10:00", true), ("Sports Day", "10:01", true))
  mark = Mark { ..in_race("1", "other", start), run: sprints.Run { ..hundred("1", 12.50), meet } }
  expect is_allowed_in(before, "bo", db => save(edit db, mark)) == may
  strike(edit before, "0", "olga")
  expect is_allowed_in(before, "bo", db => save(edit db, mark))
}

fn in_spelling(runner_id: Str, race_id: Str, meet: sprints.MeetName) -> Mark {
  Mark { ..in_race(runner_id, race_id), run: sprints.Run { ..hundred(runner_id, 12.50), meet } }
}

test "twin races that an earlier release saved can each gain a time, but not a third twin" {
  var before = sample_with_heat(1)
  save(edit before, in_spelling("1", "twin", "SPORTS DAY"))
  (mark, may) = each(
    (in_race("2"), true),
    (in_spelling("2", "twin", "SPORTS DAY"), true),
    (in_race("2", "third"), false),
  )
  expect is_allowed_in(before, "bo", db => save(edit db, mark)) == may
}

test "a saved time doesn't join, leave or change its race" {
  (id, race) = each(("waiting", in_race("0").race), ("0", none), ("0", in_race("0", "final").race))
  expect not is_allowed_in(sample_with_heat(1), "bo", db => {
    _ = db.marks.update(id, mark => { mark.race = race })
  })
}

test "no race starts later than now" {
  (start, may) = each(("07:00", true), ("07:01", false))
  mark = Mark { ..in_race("tia", start: start), run: hundred("tia", 12.50, "2027-03-01") }
  expect is_allowed("bo", db => save(edit db, mark)) == may
}

test "only an official with no part in a protest rules on it" {
  (who, is_upheld) = (each("olga", "omar", "ann", "bo"), each(true, false))
  expect is_allowed(who, db => rule(edit db, who, is_upheld, strikes: is_upheld)) == (who == "olga")
}

test "a protest is signed, and only ends in a ruling" {
  expect is_allowed("bo", db => protest(edit db, "confirmed", "bo"))
  expect not is_allowed("bo", db => protest(edit db, "confirmed", "omar"))
  expect not is_allowed("bo", db => protest(edit db, "protested", "bo"))
  expect not is_allowed("admin", db => rule(edit db, "olga", is_upheld: true, strikes: true))

  (mark, is_upheld) = (protested_mark(sample()), each(true, false))
  expect not is_allowed("olga", db => rule(edit db, "olga", is_upheld, strikes: not is_upheld))
  expect not is_allowed("olga", db => save(edit db, Mark { ..mark, protest: none }))
  expect not is_allowed("olga", db => save(edit db, Mark { ..mark, rulings: [] }))
}

test "a ruling keeps the protest's grounds, and the rulings before it" {
  rewrites_grounds = each(true, false)
  expect not is_allowed("olga", db => {
    rule(edit db, "olga", is_upheld: false, strikes: false)
    _ = db.marks.update("protested", mark => {
      if rewrites_grounds {
        mark.rulings[1].protest.reason = "Nothing."
      } else {
        mark.rulings[0].verdict.reason = "Nothing."
      }
    })
  })
}

test "a new time has no rulings" {
  rulings = protested_mark(sample()).rulings
  expect not is_allowed("bo", db => save(edit db, Mark { ..mark_by("bo"), rulings }))
}

test "each person protests a time once" {
  var ruled = sample()
  rule(edit ruled, "olga", is_upheld: false, strikes: false)
  who = each("bo", "omar", "ann")
  expect is_allowed_in(ruled, who, db => protest(edit db, "protested", who)) == (who == "ann")
}

// A release tests the rows that it starts with as if they'd all been added to an empty State.
test "a second protest is found in old rows, even if it has had its ruling" {
  (empty, who) = (State {}, each("bo", "ann"))
  var db = copy empty, mark = protested_mark(sample())
  mark.protest = statement_by(who)
  save(edit db, mark)
  rule(edit db, "olga", is_upheld: false, strikes: false)
  expect rules.adds_no_second_protest(empty, db) == (who == "ann")
}

test "no two runners have the same name, whatever its capitals and spacing" {
  (name, is_taken) = each((" TIA ", true), ("Tiana", false))
  expect is_allowed("bo", db => enter(edit db, name, "bo")) != is_taken
}

test "a runner who was saved with another's name can still be corrected" {
  var before = sample()
  enter(edit before, "Tia\u{200b}", "bo")
  expect is_allowed_in(before, "olga", db => correct(edit db, "olga"))
}

test "no runner, meet or person is given a name with a hidden character" {
  (name, may) = each(("Zoë", true), ("Zoë\u{202e}", false))
  mark = mark_by("bo")
  expect is_allowed("bo", db => enter(edit db, name, "bo")) == may
  expect is_allowed("bo", db => db.names.put("bo", name)) == may
  expect is_allowed("bo", db => save(edit db, Mark {
    ..mark,
    run: sprints.Run { ..mark.run, meet: name },
  })) == may
}

test "a saved meet's hidden character is only carried into its race, or into an amendment" {
  var before = sample_with_heat(0)
  meet = "Sports Day\u{2800}"
  old_time = in_spelling("0", "heat", meet)
  save(edit before, old_time)
  expect is_allowed_in(before, "bo", db => save(edit db, in_spelling("1", "heat", meet)))
  expect not is_allowed_in(before, "bo", db => save(edit db, Mark {
    ..in_spelling("1", "heat", meet),
    race: none,
  }))

  right = Mark {
    ..old_time,
    id: "new",
    run: sprints.Run { ..old_time.run, wind: -1.0 },
    race: in_race("0", "afresh").race,
    submitted: stamp_of("olga"),
    original_id: "0",
  }

  expect is_allowed_in(before, "olga", db => amend(edit db, "olga", right, id: "0"))
}

fn correct(edit db: State, signer: Str?, born: Str = "2010-04-05") {
  db.birth_dates.put("tia", Private("ann", day(born)))
  user_id = signer else return
  correction = Correction { stamp: stamp_of(user_id), former_name: none }
  _ = db.runners.update("tia", runner => runner.corrections.push(correction))
}

test "a public runner is only corrected by another official, who signs it" {
  who = each("olga", "ann", "bo")
  expect is_allowed(who, db => correct(edit db, who)) == (who == "olga")
  expect not is_allowed(who, db => correct(edit db, each(none, some("omar"))))
  expect not is_allowed(who, db => db.runners.remove("tia"))
}

test "a public runner's former name stays on their page" {
  former_name: Text? = each(some("tia"), some("kim"), none)
  is_accepted = is_allowed("olga", db => {
    _ = db.runners.update("tia", runner => {
      runner.name = "Tiana"
      runner.corrections.push(Correction { stamp: stamp_of("olga"), former_name })
    })
  })

  expect is_accepted == (former_name == "tia")
}

test "a correction doesn't replace an earlier one" {
  var before = sample()
  correct(edit before, "omar")
  expect is_allowed_in(before, "olga", db => correct(edit db, "olga"))
  expect not is_allowed_in(before, "olga", db => {
    _ = db.runners.update("tia", runner => runner.corrections.clear())
    correct(edit db, "olga")
  })
}

test "nobody takes over another's runner" {
  expect not is_allowed("olga", db => {
    correct(edit db, "olga")
    _ = db.runners.update("tia", runner => { runner.coach_id = "olga" })
    db.birth_dates.put("tia", Private("olga", day("2010-05-04")))
  })
}

test "a runner who isn't public is corrected by their coach or an official, and never deleted" {
  (coach_id, who, may) = each(("bo", "bo", true), ("bo", "olga", true), ("ann", "bo", false))
  var before = sample()
  enter(edit before, "kim", coach_id)
  born = Private(coach_id, day("2011-01-01"))
  correction = Correction { stamp: stamp_of(who), former_name: none }
  expect is_allowed_in(before, who, db => {
    db.birth_dates.put("kim", born)
    _ = db.runners.update("kim", runner => runner.corrections.push(correction))
  }) == may

  expect not is_allowed_in(before, who, db => db.birth_dates.put("kim", born))
  expect not is_allowed_in(before, who, db => {
    db.runners.remove("kim")
    db.birth_dates.remove("kim")
  })
}

test "a correction leaves no time in the wrong class" {
  expect not is_allowed("olga", db => correct(edit db, "olga", born: "2008-05-04"))
}
