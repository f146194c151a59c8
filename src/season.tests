// Plays generated seasons through the real server, and compares all that a visitor is then told
// about records with a plain model of NOTES.md. The model calls none of the server's code.
import test_tabs { css }
import server/scenarios { TestClient, anonymous }
import ../share/age_classes { AgeClass }
import ../share/dates { clock, day }
import ../share/sprints { Event, Hundredths, Run, Tenths }
import ./careers
import ./desk
import ./helpers {
  School, amended, confirm, invited, protested, refreshed, reject, runner_id, school, strike_out,
  time_by_id, withdraw,
}
import ./main { play }
import ./protests
import ./races
import ./records
import ./sheets { Row, Sheet }
import ./shown_times { ShownTime }
import ./time_files { Honour }
import ./times

with scenarios

table Fate   | is_public: Bool | stays_confirmed: Bool {
  confirmed  | true            | true
  protested  | true            | true
  dismissed  | true            | true
  upheld     | true            | false
  struck_out | true            | false
  waiting    | false           | false
  rejected   | false           | false
  withdrawn  | false           | false
}

// Both runners move up a class after the first meet.
table Meet | date: Str    | age_class: AgeClass {
  first    | "2025-08-31" | :girls_3
  second   | "2025-09-01" | :girls_2
  third    | "2025-12-31" | :girls_2
  fourth   | "2026-01-01" | :girls_2
}

type Girl = ava | bea

// The ranges are narrow, so that ties and winds at the limit are common.
type Few = Int where 0 <= it <= 3

// Officials get to the races in the order of `turn`. One that has an `hour` is entered on a sheet.
// One that `had_a_slip` is sent with wrong figures, and amended. Nothing in the model depends on
// that.
data Race {
  girl: Girl,
  meet: Meet,
  hour: Few?,
  distance: Few,
  time: Few,
  wind: Few,
  had_a_slip: Bool,
  fate: Fate,
  turn: Few,
}

type Season = List<Race> where it.size <= 16

fn Race.event(self) -> Event {
  if @distance == 3 { :m200 } else { :m100 }
}

fn Race.counts(self) -> Bool { @fate.stays_confirmed and @wind < 3 }

fn Race.is_in(self, age_class: AgeClass, event: Event) -> Bool {
  @meet.age_class == age_class and @event() == event
}

// What a results sheet would have.
fn Race.sheet(self) -> (Girl, Meet, Event, Few, Few) { (@girl, @meet, @event(), @time, @wind) }

fn Race.beats(self, other: Race) -> Bool {
  @counts() and @is_in(other.meet.age_class, other.event()) and @time < other.time
}

fn Race.is_known_to_follow(self, other: Race) -> Bool {
  if @meet != other.meet { return @meet.date > other.meet.date }
  @hour is some(hour) and other.hour is some(its_hour) and hour > its_hour
}

fn Race.is_beside(self, other: Race) -> Bool {
  @hour is not none and (@meet, @hour, @event()) == (other.meet, other.hour, other.event())
}

// The races that the server took, by id, in the order that they were submitted.
data Model { races: Map<Text, Race> = Map() }

fn Model.is_holder(self, race: Race) -> Bool {
  race.counts() and not @races.any((_, it) => it.beats(race))
}

fn Model.was_fastest(self, race: Race) -> Bool {
  not @races.any((_, it) => it.beats(race) and not it.is_known_to_follow(race))
}

// Returns the ids of the wanted races, oldest first.
fn Model.ids_where(self, is_wanted: fn(Race) -> Bool) -> List<Text> {
  var found = List<Text>()
  for meet in Meet.all {
    for id, race in @races {
      if race.meet == meet and is_wanted(race) { found.push(id) }
    }
  }

  found
}

// The same, with each day's slowest first, and equal times by their start.
fn Model.line_where(self, is_wanted: fn(Race) -> Bool) -> List<Text> {
  @ids_where(is_wanted).sorted_by(id => {
    race = @races.get(id) else panic("it was just found")
    (Int(race.meet), -race.time, race.hour is none, race.hour else 0)
  })
}

// Returns how the server's refusal has to begin.
fn Model.refusal(self, race: Race) -> Text? {
  beside = @races.values().filter(it => it.is_beside(race))
  if beside.any(it => it.wind != race.wind) { return "This race already has a wind reading" }
  if beside.any(it => it.girl == race.girl) { return "{race.girl.name} already has a time" }
  if @races.any((_, it) => it.sheet() == race.sheet()) {
    return "That time has already been submitted."
  }

  none
}

fn Model.honour(self, race: Race) -> Honour {
  if not race.counts() or not @was_fastest(race) { return :no_record }
  if not @is_holder(race) { return :former_record }
  is_shared = @races.any(
    (_, it) => it.girl != race.girl
      and it.is_in(race.meet.age_class, race.event())
      and @is_holder(it)
  )
  if is_shared { :shared_record } else { :record }
}

fn ids(listed: [ShownTime]) -> List<Text> { listed.map(it => it.id) }

fn submit_all(ours: School, amender: TestClient, season: [Race]) -> Model {
  runner_ids = Girl.all.map(girl => runner_id(ours.coach, girl.name))
  var model = Model {}
  for at, race in season {
    run = Run {
      runner_id: runner_ids[Int(race.girl)],
      event: race.event(),
      seconds: Hundredths.units(2000 + race.time),
      wind: Tenths.units(18 + race.wind),
      date: day(race.meet.date),
      meet: "Sports Day",
    }

    if model.refusal(race) is some(refusal) {
      expect submit(ours, run, race.hour) fails e and e.message.starts_with(refusal)
    } else if race.had_a_slip {
      // These figures would be a record, and differ from each earlier slip's, or the time would
      // already be the amender's. The wind can only be wrong in a race of one.
      is_alone = not model.races.any((_, it) => it.is_beside(race))
      wrong = Run {
        ..run,
        seconds: Hundredths.units(1900 + at),
        wind: if is_alone { Tenths.units(20) } else { run.wind },
      }

      model.races[amended(amender, submit(ours, wrong, race.hour), run.seconds, run.wind).id] = race
    } else {
      model.races[submit(ours, run, race.hour).id] = race
    }
  }

  model
}

fn submit(ours: School, run: Run, hour: Few?) -> ShownTime {
  its_hour = hour else return ours.coach.send(Server.times.submit(run))
  start = clock("1{its_hour}:00")
  Run { runner_id: id, event, seconds, wind, date, meet } = run
  rows: List<Row> = [Row { runner_id: id, seconds: "{seconds}" }]
  ours.coach.send(Server.sheets.enter(Sheet { meet, date, start, event, wind, rows }))[0]
}

fn decide(ours: School, amender: TestClient, id: Str, race: Race) {
  School { coach, official } = ours
  waiting = time_by_id(coach, id)
  if race.fate.is_public { confirm(official, waiting) }
  match race.fate {
    :confirmed | :waiting => {}
    :protested => _ = protested(coach, waiting)
    :dismissed => official.send(Server.protests.dismiss(protested(coach, waiting), "No."))
    :upheld => official.send(Server.protests.uphold(protested(coach, waiting), "Yes."))
    :struck_out => strike_out(official, refreshed(waiting))
    :rejected => reject(official, waiting)
    :withdrawn if race.had_a_slip => withdraw(amender, waiting)
    :withdrawn => withdraw(coach, waiting)
  }
}

fn check_records(model: Model) {
  for record in anonymous().send(Server.records.board()) {
    (age_class, event) = (record.age_class, record.event)
    expect ids(record.holders)
      == model.line_where(it => it.is_in(age_class, event) and model.is_holder(it))
    if not model.races.any((_, it) => it.is_in(age_class, event)) { continue }

    history = anonymous().send(Server.records.history(age_class, event))
    fastest = model.line_where(
      it => it.is_in(age_class, event) and it.fate.is_public and model.was_fastest(it)
    )
    counted = model.ids_where(it => it.counts())
    expect history.reigns.flat_map(it => ids(it.holders)) == fastest.filter(id => counted.has(id))
    expect ids(history.discounted).sorted() == fastest.filter(id => not counted.has(id)).sorted()
  }
}

fn check_time(model: Model, id: Str, race: Race) {
  if not race.fate.is_public {
    expect anonymous().send(Server.time_files.open(id)) fails e and e.kind is :not_found
    return
  }

  file = anonymous().send(Server.time_files.open(id))
  expect file.honour == model.honour(race)
  expect file.shown.is_protested == (race.fate is :protested)
  expect (file.shown.race is none) == (race.hour is none)
  if file.shown.race is some(its_race) {
    expect ids(anonymous().send(Server.races.open(its_race.id)).shown.times).sorted()
      == model.ids_where(it => it.is_beside(race) and it.fate.is_public).sorted()
  }
}

fn check_career(model: Model, girl: Girl, id: Str) {
  hers = model.races.values().filter(it => it.girl == girl and it.fate.is_public)
  if hers.is_empty() {
    expect anonymous().send(Server.careers.open(id)) fails e and e.kind is :not_found
    return
  }

  career = anonymous().send(Server.careers.open(id))
  expect ids(career.times) == model.ids_where(it => hers.has(it))
  expect ids(career.former_records).sorted()
    == model.ids_where(it => hers.has(it) and model.honour(it) is :former_record).sorted()
  for event in Event.all {
    best = hers.filter(it => it.counts() and it.event() == event).map(it => 2000 + it.time).min()
    expect career.bests.first_where(it => it.run.event == event)?.run.seconds.units == best
    for age_class in AgeClass.all {
      holds = hers.any(it => it.is_in(age_class, event) and model.is_holder(it))
      expect career.records.count(it => it.age_class == age_class and it.run.event == event)
        == Int(holds)
    }
  }
}

test "after any season, a visitor is told what a plain model says" (season: Season) {
  set_time_limit(5m)
  play(() => {
    (ours, omar) = (school(), invited("omar", :official).0)
    model = submit_all(ours, omar, season)
    for turn in 0..=3 {
      for id, race in model.races {
        if race.turn == turn { decide(ours, omar, id, race) }
      }
    }

    check_records(model)
    for id, race in model.races { check_time(model, id, race) }
    for girl in Girl.all { check_career(model, girl, runner_id(ours.coach, girl.name)) }
    expect ours.official.send(Server.desk.count())
      == model.races.count((_, it) => it.fate is :waiting | :protested)
  })
}

// Only a person can tell a heat and a final from one race with two wind readings.
test "after any season, no time awaits an official with a doubt about it unmentioned" (
  season: Season,
) with test_tabs {
  set_time_limit(5m)
  play(() => {
    (ours, omar) = (school(), invited("omar", :official).0)
    model = submit_all(ours, omar, season)
    for id, race in model.races { decide(ours, omar, id, race) }
    for id, race in model.races {
      if race.fate is not :waiting { continue }

      that_day = model.races.values().filter(
        it => (it.girl, it.meet, it.event()) == (race.girl, race.meet, race.event())
          and it.fate is not :withdrawn
      )
      winds_disagree = that_day.any(it => it.wind == 3) and that_day.any(it => it.wind < 3)
      was_turned_down = that_day.any(it => it.fate is :rejected | :struck_out | :upheld)
      is_warned = ours.official.open_tab("/times/{id}").count(css(".alert")) > 0
      expect is_warned == (winds_disagree or was_turned_down)
    }
  })
}
