// Everything that's on file about one time: its status, who decided what, and what the viewer
// may do about it.
import time { Date }
import server/backend { User }
import ../share/dates
import ../share/sprints { Run }
import ./access { Action }
import ./account
import ./effects
import ./marks { Mark, Ruling, Stamp }
import ./record_line { counts, holders_of, line_of }
import ./shown_times { ShownTime }
import ./state { State }

pub table Honour | title: Str {
  record         | "School record"
  shared_record  | "Shared school record"
  former_record  | "Former school record"
  no_record      | "Not a record"
}

pub table Step | title: Str {
  submitted    | "Submitted"
  amended      | "Amended"
  confirmed    | "Confirmed"
  rejected     | "Rejected"
  struck_out   | "Struck out"
  protested    | "Protested"
  dismissed    | "Protest dismissed"
  upheld       | "Protest upheld and time struck out"
}

pub data Entry { step: Step, person: Text, date: Date, reason: Text? }

// `born` is none if the viewer may not see it. `latest` is the time's last version, which is this
// one unless it was amended, and is none if that version was withdrawn.
pub data TimeFile {
  shown: ShownTime,
  honour: Honour,
  born: Date?,
  entries: List<Entry>,
  latest: ShownTime?,
  actions: List<Action>,
  effects: List<Text>,
  is_second_try: Bool,
  has_disputed_wind: Bool,
}

export query open(viewer: User?, db: State, id: Text) -> TimeFile by anyone {
  file_of(db, viewer, access.visible_mark(db, viewer, id))
}

pub fn file_of(db: State, viewer: User?, mark: Mark) -> TimeFile {
  rivals = access.public_marks_in(db, mark.age_class, mark.run.event)
  TimeFile {
    ..file_without_records(db, viewer, mark),
    honour: honour_of(mark, rivals),
    effects: match mark.status() {
      :waiting => effects.of_confirming(db, mark, rivals)
      :confirmed => effects.of_striking(db, mark, rivals)
      :rejected | :struck_out | :amended => []
    },
  }
}

// Has no honour and no effects, and so needs no rebuilt line.
pub fn file_without_records(db: State, viewer: User?, mark: Mark) -> TimeFile {
  that_day: List<Mark> = if mark.status() is :waiting { marks_that_day(db, mark.run) } else { [] }
  versions = access.visible_versions(db, viewer, mark)
  TimeFile {
    shown: shown_times.shown(db, mark),
    honour: :no_record,
    born: access.birth_date(db, viewer, mark.run.runner_id),
    entries: entries_of(db, viewer, mark, versions),
    latest: versions.first_where(it => not it.is_amended).map(it => shown_times.shown(db, it)),
    actions: access.actions(db, viewer, mark),
    effects: [],
    is_second_try: that_day.any(it => it.closed is not none),
    has_disputed_wind: that_day.any(it => it.run.is_wind_assisted() != mark.run.is_wind_assisted()),
  }
}

// These may be from the same race. Without a warning, a coach could take a time that one official
// has turned down to another, or bring back a wind-assisted one with a legal wind. A slip that was
// amended casts no doubt, unless its own figures come back.
fn marks_that_day(db: State, run: Run) -> List<Mark> {
  db.marks_of(run.runner_id)
    .filter(it => it.run.event == run.event and it.run.date == run.date)
    .filter(it => not it.is_amended or it.run.is_same_as(run))
}

fn honour_of(mark: Mark, rivals: [Mark]) -> Honour {
  if not counts(mark) { return :no_record }

  holders = holders_of(rivals)
  if holders.has(mark) {
    return if holders.all(it => it.run.runner_id == mark.run.runner_id) {
      :record
    } else {
      :shared_record
    }
  }

  if line_of(rivals).has(mark) { :former_record } else { :no_record }
}

fn entries_of(db: State, viewer: User?, mark: Mark, versions: [Mark]) -> List<Entry> {
  var entries: List<Entry> = [entry(db, :submitted, versions[0].submitted)]
  for version in versions {
    if version.is_amended and version.closed is some(amendment) {
      entries.push(entry(db, :amended, amendment.stamp, amendment.reason))
    }
  }

  if mark.is_amended { return entries }

  if mark.confirmed is some(stamp) { entries.push(entry(db, :confirmed, stamp)) }
  for ruling in mark.rulings {
    Ruling { protest, verdict, is_upheld } = ruling
    entries.push(entry(db, :protested, protest.stamp, access.grounds(viewer, protest)))
    outcome: Step = if is_upheld { :upheld } else { :dismissed }
    entries.push(entry(db, outcome, verdict.stamp, verdict.reason))
  }

  if mark.protest is some(protest) {
    entries.push(entry(db, :protested, protest.stamp, access.grounds(viewer, protest)))
  }

  if mark.closed is some(closing) and not mark.rulings.any(it => it.is_upheld) {
    step: Step = if mark.status() is :rejected { :rejected } else { :struck_out }
    entries.push(entry(db, step, closing.stamp, closing.reason))
  }

  entries
}

fn entry(db: State, step: Step, stamp: Stamp, reason: Text? = none) -> Entry {
  Entry {
    step,
    person: account.name_of(db, stamp.user_id),
    date: dates.in_jamaica(stamp.at),
    reason,
  }
}
