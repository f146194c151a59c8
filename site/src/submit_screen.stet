// Where a coach submits times, and sees what has become of their latest ones.
import router
import text_search
import widgets/combobox
import widgets/toasts
import ../../share/sprints { Event, Run, Tenths, how_to_type_a_time, max_tailwind, read_seconds }
import ../../src/runners { ListedRunner }
import ../../src/times
import ./layout { Field, Shell }
import ./time_parts { TimeRow, contest_and_date, contest_of }

// Goes around the form for one time, and the sheet for a race.
pub view Submitting(children: view()) in Shell {
  live latest = await Server.times.my_latest()
  live is_race = router.segments().size > 1
  live heading = if @is_race { "Enter a race" } else { "Submit a time" }

  <title>{@heading}</title>
  <header>
    <hgroup>
      <h1>{@heading}</h1>
      <p>"A time counts once an official other than you has confirmed it."</p>
    </hgroup>
    <nav class="row switch" aria-label="What to submit">
      <a class="button" href="/submit" aria-current={if not @is_race { "page" }}>
        "One time"
      </a>
      <a class="button" href="/submit/race" aria-current={if @is_race { "page" }}>
        "A whole race"
      </a>
    </nav>
  </header>
  <div class="with-aside">
    children()
    <aside class="stack">
      <h2>"Your latest"</h2>
      if @latest.is_empty() { <p class="muted">"You haven't submitted a time yet."</p> }
      <ul class="list">
        for shown in @latest {
          <TimeRow shown={shown} detail={contest_and_date(shown)}/>
        }
      </ul>
    </aside>
  </div>
}

view SubmitScreen() at "/submit" in Submitting {
  live squad = await Server.runners.list()

  if @squad.is_empty() { <NoRunners/> } else { <TimeForm choices={choices_of(@squad)}/> }
}

pub view NoRunners() {
  <p class="empty"><a href="/runners">"Enter a runner first."</a></p>
}

pub fn choices_of(squad: [ListedRunner]) -> List<combobox.Option> {
  squad.sorted_by(it => it.name[..]).map(it => combobox.Option { value: it.id, label: it.name })
}

view TimeForm(choices: [combobox.Option]) {
  var sprint = Event.m100

  // A coach has a whole meet to enter, so only the result's own fields start afresh.
  var sent_count = 0

  // allow(unchecked-edit): This only adds a time, and replaces nothing.
  <form
    class="card"
    on.submit={
      sent = await Server.times.submit(form)
      toasts.show(
        "{sent.runner}'s {sent.run.time_text()} is submitted for {contest_of(sent)}.",
        kind: :success,
      )
      @sent_count += 1
      Window.focus("runner")
    }
  >
    <div class="fields"><MeetFields sprint={edit @sprint}/></div>
    <ResultFields key={@sent_count} choices={choices} sprint={@sprint}/>
    <footer><button class="primary">"Submit time"</button></footer>
  </form>
}

pub view MeetFields(edit sprint: Event) {
  <Field label="Meet" name="meet" required/>
  <Field label="Race date" name="date" type="date" required/>
  <label>
    "Event"
    <select name="event" value={edit @sprint}>
      for choice in Event.all { <option value={choice.name}>{choice.title}</option> }
    </select>
  </label>
}

view ResultFields(choices: [combobox.Option], sprint: Event) {
  var typed_name = ""
  var typed_wind = ""
  live matches = choices.filter(it => text_search.contains(it.label, @typed_name))

  <div class="fields">
    <div>
      <label>
        "Runner"
        <combobox.SearchableSelect
          id="runner"
          name="runner_id"
          options={@matches}
          placeholder="Type a name"
          required
          on.search={@typed_name = value}
        />
      </label>
    </div>
    <SecondsField sprint={sprint}/>
    if sprint.measures_wind { <WindField typed={edit @typed_wind}/> }
  </div>
  <Advice sprint={sprint} typed_wind={@typed_wind}/>
}

// A phone's decimal keypad has no minus sign, so this has an ordinary keyboard.
pub view WindField(edit typed: Text) {
  <Field label="Wind in m/s" name="wind" autocomplete="off" required value={edit @typed}/>
}

pub view Advice(sprint: Event, typed_wind: Str) {
  if not sprint.measures_wind {
    <p class="muted">
      "Round up to the hundredth, as in 62.35 or 1:02.35. Wind isn't measured over a full lap."
    </p>
  } else if Tenths.read(typed_wind.trim()) is some(wind) and wind > max_tailwind {
    <p class="alert warning">
      "That's over +{max_tailwind} m/s. The time can be listed, but it can't be a record."
    </p>
  } else {
    <p class="muted">
      "Round up to the hundredth, as in 11.42. Give a headwind a minus sign, as in -0.6."
    </p>
  }
}

// The form reads plain seconds by itself, and is handed the seconds of a time that has minutes.
pub view SecondsField(sprint: Event, at_first: Text = "") {
  var typed = at_first
  live has_minutes = @typed.has(':')

  <Field
    label="Time in seconds"
    name="seconds"
    inputmode={keyboard_for(sprint)}
    autocomplete="off"
    required
    value={edit @typed}
    form-value={if @has_minutes and read_seconds(@typed) is some(seconds) { "{seconds}" }}
    form-problem={if @has_minutes and read_seconds(@typed) is none { how_to_type_a_time }}
  />
}

// A phone's decimal keypad has no colon.
pub table keyboard_for(sprint: Event) -> Literal {
  :m400 => "text"
  else  => "decimal"
}
