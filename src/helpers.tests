// What two or more test files share. `play` and `at_once` run a scene, and are in main.tests, which
// alone can reach `main`. `day` and `clock` are in share/dates.tests, for the tests there too.
import calls { Seen }
import test_tabs { BrowserTab, css }
import server/scenarios {
  Checkpoint, TestClient, anonymous, as_user, becomes_true, checkpoint, last_as_reply,
}
import ../share/dates { clock, day }
import ../share/sprints { Run, Seconds, Wind }
import ./account
import ./amendments
import ./decisions
import ./desk
import ./marks { Reason }
import ./people
import ./protests
import ./races { ShownRace }
import ./records
import ./reset
import ./roles { Role }
import ./runners { Details }
import ./sheets { Row, Sheet }
import ./shown_times { ShownTime }
import ./state { RunnerName }
import ./time_files
import ./times

// ## Accounts

// The settings in `play` add an admin, who is `signed_in("admin")`.
pub fn signed_in(name: Str) -> TestClient {
  signing_in = Server.account.sign_in("{name}@example.com", "a-password")
  as_user(name).with_login(anonymous().post_call(signing_in))
}

// Returns someone whom the admin has invited, and their account's id.
pub fn invited(name: Str, role: Role = :coach) -> (TestClient, Text) {
  (admin, since) = (signed_in("admin"), checkpoint())
  admin.send(Server.people.invite(name, "{name}@example.com", role))
  anonymous().send(Server.reset.set_password(mailed_code(name, since), "a-password"))
  (signed_in(name), id_of(admin, name))
}

pub fn id_of(staff: TestClient, name: Str) -> Text {
  listed = staff.send(Server.people.list())
  copy (listed.first_where(it => it.email == "{name}@example.com") else panic("not listed")).id
}

pub fn everyone(admin: TestClient) -> List<Text> {
  admin.send(Server.people.list()).map(it => it.name)
}

// Returns the code in the newest mail to them, which starts with a link that ends in it.
pub fn mailed_code(name: Str, since: Checkpoint) -> Text {
  to_them: Text = "MAIL {name.lower_ascii()}@example.com"
  expect becomes_true(20s, () => not since.outgoing_calls(to_them).is_empty())
  line = copy last_as_reply(since.outgoing_calls(to_them)).body.lines()[0]
  Text(line.cut('#').1 else line)
}

// ## A school to start from

pub data School { coach: TestClient, official: TestClient }

pub fn school() -> School {
  School { coach: invited("ann").0, official: invited("olga", :official).0 }
}

// Has the coach submit a time, and the official confirm it.
pub fn School.confirmed(
  self,
  name: Str,
  seconds: Seconds,
  date: Str = "2027-02-06",
  wind: Wind = 1.0,
) -> ShownTime {
  waiting = submitted(@coach, name, seconds, date, wind)
  confirm(@official, waiting)
  ShownTime { ..waiting, status: :confirmed }
}

// Ann and Bo are coaches, and Olga and Omar are officials.
pub data SportsDay { ann: TestClient, bo: TestClient, olga: TestClient, omar: TestClient }

// Ava, Bea and Cai are in Class 2, and Dee is in Class 3. Ava holds the record, with 12.60.
pub fn sports_day() -> SportsDay {
  (ann, olga) = (invited("ann").0, invited("olga", :official).0)
  for name in ["Ava", "Bea", "Cai"] { _ = ann.send(Server.runners.add(girl(name, "2010-03-15"))) }
  _ = ann.send(Server.runners.add(girl("Dee", "2012-03-15")))
  _ = School { coach: copy ann, official: copy olga }.confirmed("Ava", 12.60, "2025-10-04")
  SportsDay { ann, bo: invited("bo").0, olga, omar: invited("omar", :official).0 }
}

pub fn SportsDay.sheet(self, results: Str, start: Str = "10:00", wind: Wind = 1.0) -> Sheet {
  sheet_of(@ann, results, start, wind)
}

pub fn SportsDay.heat(self) -> Sheet { @sheet("Cai 12.55, Bea 12.50, Dee 13.10") }

// ## What to send

// By default she's in Class 2 from September 2025 to August 2027. Scenes start on 1 March 2027.
pub fn girl(name: RunnerName, born: Str = "2010-05-04") -> Details {
  Details { name, division: :girls, born: day(born) }
}

pub fn hundred(
  runner_id: Str,
  seconds: Seconds,
  date: Str = "2027-02-06",
  wind: Wind = 1.0,
) -> Run {
  Run { runner_id, event: :m100, seconds, wind, date: day(date), meet: "Sports Day" }
}

// A 100 m sheet. `results` is written as "Bea 12.50, Cai 12.55".
pub fn sheet_of(coach: TestClient, results: Str, start: Str = "10:00", wind: Wind = 1.0) -> Sheet {
  rows = results.split_text(", ").list().map(result => {
    (name, seconds) = result.cut(' ')
    Row { runner_id: runner_id(coach, name), seconds: seconds else "" }
  })

  Sheet {
    meet: "Sports Day",
    date: day("2026-03-07"),
    start: clock(start),
    event: :m100,
    wind,
    rows,
  }
}

// ## Entering runners and times

// Returns the id of the runner with this name, whom the coach enters if she's new.
pub fn runner_id(coach: TestClient, name: RunnerName) -> Text {
  squad = coach.send(Server.runners.list())
  if squad.first_where(it => it.name == name) is some(runner) { return runner.id }
  coach.send(Server.runners.add(girl(name)))
}

// Submits a 100 m time for a girl in Class 2, and enters her first if she's new.
pub fn submitted(
  coach: TestClient,
  name: Str,
  seconds: Seconds,
  date: Str = "2027-02-06",
  wind: Wind = 1.0,
) -> ShownTime {
  coach.send(Server.times.submit(hundred(runner_id(coach, name), seconds, date, wind)))
}

// Bea's 12.05 at +1.0.
pub fn slip_by(person: TestClient) -> ShownTime { submitted(person, "Bea", 12.05, "2026-03-07") }

pub fn entered(person: TestClient, sheet: Sheet) -> List<ShownTime> {
  person.send(Server.sheets.enter(sheet))
}

// ## Acting on them

pub fn confirm(official: TestClient, shown: ShownTime) {
  official.send(Server.decisions.confirm(Seen.of(shown)))
}

pub fn reject(official: TestClient, shown: ShownTime, reason: Reason = "No.") {
  official.send(Server.decisions.reject(Seen.of(shown), reason))
}

pub fn strike_out(official: TestClient, shown: ShownTime, reason: Reason = "No.") {
  official.send(Server.decisions.strike_out(Seen.of(shown), reason))
}

pub fn withdraw(submitter: TestClient, shown: ShownTime) {
  submitter.send(Server.times.withdraw(Seen.of(shown)))
}

pub fn amended(
  person: TestClient,
  shown: ShownTime,
  seconds: Seconds,
  wind: Wind? = 1.0,
) -> ShownTime {
  person.send(Server.amendments.amend(Seen.of(shown), seconds, wind))
}

pub fn protested(coach: TestClient, shown: ShownTime) -> Seen<ShownTime> {
  coach.send(Server.protests.raise(Seen.of(refreshed(shown)), "The wind gauge was broken."))
  Seen.of(refreshed(shown))
}

pub fn confirm_all(official: TestClient, race: [ShownTime]) {
  official.send(Server.decisions.confirm_all(look_at_race(official, race)))
}

// ## Reading them back

pub fn time_by_id(person: TestClient, id: Str) -> ShownTime {
  person.send(Server.time_files.open(id)).shown
}

// Returns a time that was once confirmed, as a visitor sees it now.
pub fn refreshed(shown: ShownTime) -> ShownTime { time_by_id(anonymous(), shown.id) }

// Returns the race that these times are in, as it is now.
pub fn look_at_race(person: TestClient, race: [ShownTime]) -> Seen<ShownRace> {
  Seen.of(person.send(Server.races.open(race_id(race))).shown)
}

pub fn race_id(listed: [ShownTime]) -> Text { listed[0].race?.id else panic("it's a single time") }

pub fn results_of(listed: [ShownTime]) -> Text {
  listed.map(it => "{it.runner} {it.run.seconds}").join(", ")
}

pub fn line_in_class_2() -> Text {
  history = anonymous().send(Server.records.history(:girls_2, :m100))
  results_of(history.reigns.flat_map(it => it.holders))
}

pub fn on_the_desk(us: SportsDay) -> List<ShownTime> {
  us.omar.send(Server.desk.open()).waiting.cards.flat_map(card => card.files.map(it => it.shown))
}

// Gives the latest step in the history of each of the race's times, fastest first.
pub fn last_steps(us: SportsDay, race: [ShownTime]) -> List<Text> {
  look_at_race(us.bo, race).value.times.map(shown => {
    entry = us.bo.send(Server.time_files.open(shown.id)).entries.last() else panic("it's submitted")
    "{shown.runner}: {entry.step.title} by {entry.person}. {entry.reason else ""}".trim()
  })
}

// ## On a page

pub const history_path = "/records/girls_2/m100"

pub fn sign_in_by_form(tab: BrowserTab, name: Str, password: Str) {
  tab.type("Email", "{name}@example.com")
  tab.type("Password", password)
  tab.click("Sign in")
}

// Presses one of a time's buttons, and answers the dialog that it opens.
pub fn act(tab: BrowserTab, button: Str, subject: Str, reason: Str? = none) {
  tab.click("{button}: {subject}")
  if reason is some(why) { tab.type("Reason", why) }
  tab.click(css("dialog button", text: button))
}

// ## Refusals

pub const involved = "You submitted this time, so another official has to decide on it."

pub const has_hidden_character =
  "That has a hidden character, perhaps from pasting. Type it afresh."

pub const say_why = "Say why, in up to 1,000 characters."
pub const year_in_full = "Enter the year in full. It can't be before 1900."
