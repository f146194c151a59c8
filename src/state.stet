// What the server saves, and the rules that it follows. Rows are held in memory, and each change is
// synced to a log on disk before the reply is sent.
import time { Date }
import server/members
import server/private_rows { Private }
import server/saved_state
import server/store
import ../share/age_classes { AgeClass, Division }
import ../share/dates { StartTime }
import ../share/sprints { Event }
import ./marks { Mark, Marks, Stamp }
import ./roles { Role }
import ./rules
import ./shown_times
import ./typed_text { name_key }
import ./validity

// A form shows the message that follows each `where`.
pub type UserName = Text
  where not it.is_blank() and it.char_count() <= 100, "Enter a name of up to 100 characters."

pub type RunnerName = Text
  where not it.is_blank() and it.char_count() <= 80, "Enter a name of up to 80 characters."

// `coach_id` is whoever entered the runner.
pub data Runner {
  name: RunnerName,
  division: Division,
  coach_id: Text,
  corrections: List<Correction> = [],
}

// `former_name` is none if the name wasn't changed.
pub data Correction { stamp: Stamp, former_name: Text? }

pub fn Runner.is_signed_by(self, user_id: Str) -> Bool {
  @coach_id == user_id or @corrections.any(it => it.stamp.user_id == user_id)
}

pub data RunnerIndexes { name: store.Index<Text> }

// Rules keep names apart. With a unique index, a release wouldn't start on saved twins, or on rows
// that became twins because its `name_key` matched more spellings.
pub RunnerIndexes is store.Indexes<Text, Runner> {
  fn add_keys(edit self, _id: Text, runner: Runner) { @name.add(name_key(runner.name)) }
}

pub data NameIndexes { name: store.Index<Text> }

pub NameIndexes is store.Indexes<Text, UserName> {
  fn add_keys(edit self, _id: Text, name: UserName) { @name.add(name_key(name)) }
}

pub type State {
  // By user id. Show these to others, and not email addresses.
  pub names: store.Table<Text, UserName, store.InMemory, NameIndexes> = store.Table(),
  pub runners: store.Table<Text, Runner, store.InMemory, RunnerIndexes> = store.Table(),

  // By runner id. These are children's, so they're private, and their owner is the runner's coach.
  pub birth_dates: store.Table<Text, Private<Date>> = store.Table(),
  pub marks: Marks = store.Table(),  // by id
}

pub State is store.Tables

// Claims go through every row, so that they don't depend on an index.
pub spec fn State.saved_marks_in(self, age_class: AgeClass, event: Event) -> [Mark] {
  @marks.entries()
    .map(((_, mark)) => mark)
    .filter(it => it.age_class == age_class and it.run.event == event)
}

// A class is public, though the birth date that it comes from isn't.
pub fn State.class_of(self, runner_id: Str, day: Date) -> AgeClass? {
  claim every born: Date {
    if @runners.row(runner_id) is some(entered)
        and @birth_dates.row(runner_id) == Private(entered.coach_id, born) {
      result == age_classes.class_on(day, entered.division, born)
    }
  }

  runner = try @runners.get(runner_id)
  stored = try @birth_dates.get(runner_id)
  born = try stored.read(private_rows.read_as(stored.owner))
  age_classes.class_on(day, runner.division, born)
}

pub fn State.marks_of(self, runner_id: Str) -> List<Mark> {
  @marks.all_with_key(it => it.runner, runner_id).values()
}

pub fn State.ids_in_race(self, race_id: Str) -> List<Text> {
  claim every id: Text { result.has(id) == (@marks.row(id)?.race?.id == race_id) }

  @marks.all_with_key(it => it.race, race_id).keys()
}

pub fn State.marks_in_race(self, race_id: Str) -> List<Mark> {
  claim every mark in result {
    mark.race?.id == race_id and any id: Text { @marks.row(id) == mark }
  }

  claim every id: Text {
    if @marks.row(id) is some(mark) and mark.race?.id == race_id { result.has(mark) }
  }

  @marks.all_with_key(it => it.race, race_id).values()
}

// The waiting and confirmed marks of every race that started then.
pub fn State.marks_started(self, day: Date, start: StartTime) -> List<Mark> {
  claim every mark in result {
    mark.has_place_at(day, start) and any id: Text { @marks.row(id) == mark }
  }

  claim every id: Text {
    if @marks.row(id) is some(mark) and mark.has_place_at(day, start) { result.has(mark) }
  }

  @marks.all_with_key(it => it.race_start, (day, start.hour, start.minute)).values()
}

// A runner is public from when their first time is confirmed.
pub fn State.is_public(self, runner_id: Str) -> Bool {
  claim result == any id: Text {
    @marks.row(id) is some(saved)
      and saved.run.runner_id == runner_id
      and saved.confirmed is not none
  }

  @marks_of(runner_id).any(mark => mark.confirmed is not none)
}

// Returns a waiting or confirmed time that isn't in the class which the runner's details give.
pub fn State.misplaced_mark(self, runner_id: Str) -> Mark? {
  claim (result is none) == every id: Text {
    if @marks.row(id) is some(saved) and saved.run.runner_id == runner_id and saved.closed is none {
      @class_of(runner_id, saved.run.date) == saved.age_class
    }
  }

  @marks_of(runner_id).first_where(
    mark => mark.closed is none and @class_of(runner_id, mark.run.date) != mark.age_class
  )
}

// Whether their name is on anything that's saved. This reads every row, but is only asked when a
// name is changed or removed.
pub fn State.has_acted(self, user_id: Str) -> Bool {
  claim result == any id: Text {
    (@marks.row(id) is some(mark) and mark.is_signed_by(user_id))
      or (@runners.row(id) is some(runner) and runner.is_signed_by(user_id))
  }

  @marks.all().values().any(it => it.is_signed_by(user_id))
    or @runners.all().values().any(it => it.is_signed_by(user_id))
}

pub fn stamp(tx: saved_state.Tx) -> Stamp {
  // The mutations and their rules both sign with this, so they'd agree on a slip here.
  claim result.user_id == tx.user_id and result.at == tx.now

  Stamp { user_id: tx.user_id, at: tx.now }
}

pub const database = saved_state.Database<State>.new()

// Users sign in with an email address that they've shown is theirs. Their session is in a cookie.
pub const store_options: saved_state.Options = saved_state.Options {
  members: members.Options {
    token_transport: :cookie,
    names: :confirmed_emails,
    // So that an admin who leaves can be removed by another.
    top_role: Role.admin.rank(),
  },
}

pub State is saved_state.Stored {
  keeps_members = true
  keeps_jobs = true

  // Only admins may call an export that takes `Staff`. An official who could invite people could
  // submit a time under a second address, and then confirm it.
  staff_role = Role.admin.rank()

  // This runs after every change, whichever mutation, job or sign-up made it. If a rule is broken,
  // nothing is saved. state.tests breaks each of them on purpose.
  //
  // The rules have the sections and the order that they have in rules.stet. Stet needs a new name
  // for each one's result, with `proved require` on the next line, so that's its function's name. A
  // helper could save the repeat, but `stet review` would then no longer see the rules.
  fn rules(before: State, after: State, edit tx: saved_state.Tx) {
    // A new table won't compile until it's listed here. Give it a rule too.
    State { names: _, runners: _, birth_dates: _, marks: _ } = after

    // ## Times

    decisions_are_impartial = tx.keeps_rule(
      "only an official who didn't submit a time decides on it",
      rules.decisions_are_impartial(before, after, tx),
    )
    proved require decisions_are_impartial

    changes_are_signed = tx.keeps_rule(
      "nobody acts on a time in someone else's name",
      rules.changes_are_signed(before, after, stamp(tx)),
    )
    proved require changes_are_signed

    history_is_kept = tx.keeps_rule(
      "a time and its decisions are never rewritten",
      rules.history_is_kept(before, after),
    )
    proved require history_is_kept

    new_reasons_can_be_read =
      tx.keeps_rule("no new reason is blank", rules.new_reasons_can_be_read(before, after))
    proved require new_reasons_can_be_read

    races_have_been_run = tx.keeps_rule(
      "no time is dated after today",
      rules.races_have_been_run(before, after, tx.now),
    )
    proved require races_have_been_run

    races_are_since_1900 =
      tx.keeps_rule("no new time is dated before 1900", rules.races_are_since_1900(before, after))
    proved require races_are_since_1900

    // ## Amendments

    amendments_are_whole = tx.keeps_rule(
      "an amendment replaces a waiting time's figures, and nothing else",
      rules.amendments_are_whole(before, after),
    )
    proved require amendments_are_whole

    // ## Races

    races_have_started = tx.keeps_rule(
      "no race starts later than now",
      rules.races_have_started(before, after, tx.now),
    )
    proved require races_have_started

    tx.guard_rule("one race isn't entered as two", rules.splits_no_race(before, after))

    // ## Protests

    protests_follow_procedure = tx.keeps_rule(
      "a protest is signed, and only ends in a ruling",
      rules.protests_follow_procedure(before, after, stamp(tx)),
    )
    proved require protests_follow_procedure

    rulings_are_independent = tx.keeps_rule(
      "nobody rules on their own protest",
      rules.rulings_are_independent(before, after, tx.user_id),
    )
    proved require rulings_are_independent

    // ## Runners

    runners_are_entered_by = tx.keeps_rule(
      "nobody enters a runner in someone else's name",
      rules.runners_are_entered_by(before, after, tx.user_id),
    )
    proved require runners_are_entered_by

    new_names_are_free =
      tx.keeps_rule("no runner is given another's name", rules.new_names_are_free(before, after))
    proved require new_names_are_free

    coaches_own_birth_dates = tx.keeps_rule(
      "a birth date belongs to the runner's coach",
      rules.coaches_own_birth_dates(before, after),
    )
    proved require coaches_own_birth_dates

    corrections_are_fair = tx.keeps_rule(
      "a correction is signed, and only another official corrects a public runner",
      rules.corrections_are_fair(before, after, stamp(tx), tx.role),
    )
    proved require corrections_are_fair

    // ## Names

    only_admins_name_others = tx.keeps_rule(
      "only an admin can set someone else's name",
      rules.only_admins_name_others(before, after, tx),
    )
    proved require only_admins_name_others

    new_account_names_are_free = tx.keeps_rule(
      "no account is given another's name",
      rules.new_account_names_are_free(before, after),
    )
    proved require new_account_names_are_free

    signatures_are_kept = tx.keeps_rule(
      "the name on a past act never changes or goes",
      rules.signatures_are_kept(before, after),
    )
    proved require signatures_are_kept

    new_names_are_visible =
      tx.keeps_rule("no name has a hidden character", rules.new_names_are_visible(before, after))
    proved require new_names_are_visible

    // ## Proved, and never run

    if not tx.skips_proof {
      proved require if validity.is_valid(before) { validity.is_valid(after) }
      proved require shown_times.corrections_are_noticed(before, after)
      proved require rules.births_are_since_1900(before, after)
    }
  }

  // A new release also tests these on the rows that it starts with.
  fn invariants(before: State, after: State, edit checks: saved_state.Checks) {
    // ## Times

    ids_are_keys =
      checks.keeps_rule("a time is saved under its own id", rules.ids_are_keys(before, after))
    proved require ids_are_keys

    adds_no_duplicate = checks.keeps_rule(
      "the same time isn't waiting or confirmed twice",
      rules.adds_no_duplicate(before, after),
    )
    proved require adds_no_duplicate

    new_times_are_in_class = checks.keeps_rule(
      "a time is in the class that its runner was in",
      rules.new_times_are_in_class(before, after),
    )
    proved require new_times_are_in_class

    // ## Races

    checks.guard_rule(
      "a race's times share its details, and no runner has two that stand",
      rules.races_agree(before, after),
    )

    overfills_no_race =
      checks.keeps_rule("a race has ten times at most", rules.overfills_no_race(before, after))
    proved require overfills_no_race

    // ## Protests

    adds_no_second_protest = checks.keeps_rule(
      "each person protests a time once",
      rules.adds_no_second_protest(before, after),
    )
    proved require adds_no_second_protest

    // ## Runners

    corrections_keep_classes = checks.keeps_rule(
      "a correction leaves no time in the wrong class",
      rules.corrections_keep_classes(before, after),
    )
    proved require corrections_keep_classes
  }
}
