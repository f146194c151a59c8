// A mark is a submitted time, with all that has been decided about it. Athletes use the word, and
// the code does too, since "time" means so much else.
import time { Date }
import server/store
import ../share/age_classes { AgeClass }
import ../share/dates { StartTime }
import ../share/sprints { Event, Run }

// Who did something, by user id, and when.
pub data Stamp { user_id: Text, at: Moment }

pub type Reason = Text
  where not it.is_blank() and it.char_count() <= 1_000, "Say why, in up to 1,000 characters."

pub data Statement { stamp: Stamp, reason: Reason }

pub data Ruling { protest: Statement, verdict: Statement, is_upheld: Bool }

// A race is just the marks that have its id, so it goes when the last of them is withdrawn. Its
// meet, date, event and wind are in each one's `run`.
pub data Race { id: Text, start: StartTime }

pub data Mark {
  id: Text,
  run: Run,
  age_class: AgeClass,  // This is saved so that the public board never has to read a birth date.
  submitted: Stamp,
  confirmed: Stamp? = none,

  // A rejection, a striking out or an amendment closes a mark for good, and `status` says which. So
  // this is none just while it's waiting or confirmed.
  closed: Statement? = none,
  protest: Statement? = none,  // This is the open one. It moves to `rulings` once it's ruled on.
  rulings: List<Ruling> = [],
  race: Race? = none,  // This is none for a time that was submitted singly.

  // A mark is never edited, so an amendment closes it and adds another, in the official's name.
  // Those are versions of one time, and each later one has the id of the first.
  is_amended: Bool = false,
  original_id: Text? = none,
}
  where (@run.wind is not none) == @run.event.measures_wind
    and (@protest is none or (@confirmed is not none and @closed is none))
    and (not @is_amended or (@confirmed is none and @closed is not none))

// Earlier releases saved it under that name.
pub Mark is store.Row { closed as "struck" }

pub table Status | title: Str {
  waiting        | "Waiting"
  confirmed      | "Confirmed"
  rejected       | "Rejected"
  struck_out     | "Struck out"
  amended        | "Amended"
}

pub fn Mark.status(self) -> Status {
  claim (result is :confirmed | :struck_out) == (@confirmed is not none)
  claim (result is :rejected | :struck_out | :amended) == (@closed is not none)

  match (@confirmed is not none, @closed is not none) {
    (false, false) => :waiting
    (true, false) => :confirmed
    (false, true) => if @is_amended { :amended } else { :rejected }
    (true, true) => :struck_out
  }
}

pub fn Mark.first_id(self) -> Text { @original_id else @id }

// What a time's versions have in common.
pub type Origin = (Text, Text)

pub fn Mark.origin(self) -> Origin { (@run.runner_id, @first_id()) }

// What a time has in common with one that submits it afresh. An event always has a wind reading, or
// never does.
pub type Figures = (Text, Int, Int, Int, Date)

pub fn Mark.figures(self) -> Figures {
  (@run.runner_id, Int(@run.event), @run.seconds.units, @run.wind?.units else 0, @run.date)
}

pub fn Mark.is_version_of(self, other: Mark) -> Bool {
  @run.runner_id == other.run.runner_id and @first_id() == other.first_id()
}

pub fn Mark.is_signed_by(self, user_id: Str) -> Bool {
  // A new field won't compile until it's listed here.
  Mark {
    id: _,
    run: _,
    age_class: _,
    race: _,
    is_amended: _,
    original_id: _,
    submitted,
    confirmed,
    closed,
    protest,
    rulings,
  } = self

  submitted.user_id == user_id
    or confirmed?.user_id == user_id
    or closed?.stamp.user_id == user_id
    or protest?.stamp.user_id == user_id
    or rulings.any(it => it.protest.stamp.user_id == user_id or it.verdict.stamp.user_id == user_id)
}

// Whether it's waiting or confirmed in a race that started then.
pub spec fn Mark.has_place_at(self, day: Date, start: StartTime) -> Bool {
  @closed is none and @run.date == day and @race?.start == start
}

pub type Marks = store.Table<Text, Mark, store.InMemory, MarkIndexes>

// How many of the race's times are waiting or confirmed.
pub spec fn places_taken(marks: Marks, race_id: Text) -> Int {
  marks.rows_with(it => it.race_place, race_id).size()
}

pub data MarkIndexes {
  runner: store.Index<Text>,
  submitter: store.Index<Text>,
  submitter_and_runner: store.Index<(Text, Text)>,
  figures: store.Index<Figures>,
  origin: store.Index<Origin>,
  undecided: store.Index<Moment>,     // Each mark that needs an official, by when it was submitted.
  public: store.Index<(Text, Text)>,  // Each mark that was ever confirmed, by class and event.
  race: store.Index<Text>,
  race_place: store.Index<Text>,              // Each waiting or confirmed mark, by its race.
  race_start: store.Index<(Date, Int, Int)>,  // The same marks, by date, hour and minute.
  single: store.Index<Date>,                  // Each waiting or confirmed mark that has no race.
}

pub MarkIndexes is store.Indexes<Text, Mark> {
  fn add_keys(edit self, _id: Text, mark: Mark) {
    @runner.add(mark.run.runner_id)
    @submitter.add(mark.submitted.user_id)
    @submitter_and_runner.add((mark.submitted.user_id, mark.run.runner_id))
    @figures.add(mark.figures())
    @origin.add(mark.origin())
    if mark.status() is :waiting or mark.protest is not none { @undecided.add(mark.submitted.at) }
    if mark.confirmed is not none { @public.add((mark.age_class.name, mark.run.event.name)) }
    if mark.race is none and mark.closed is none { @single.add(mark.run.date) }
    if mark.race is some(race) {
      @race.add(race.id)
      if mark.closed is none {
        @race_place.add(race.id)
        @race_start.add((mark.run.date, race.start.hour, race.start.minute))
      }
    }
  }
}
