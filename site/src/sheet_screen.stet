// Where a coach enters a whole race.
import icons { Icon }
import text_search
import widgets/combobox
import widgets/toasts
import ../../share/sprints { Event, most_in_a_race }
import ../../src/runners
import ../../src/sheets
import ./layout { Field }
import ./submit_layout { NoRunners, Submitting, choices_of }
import ./time_fields { Advice, MeetFields, WindField, keyboard_for }

view SheetScreen() at "/submit/race" in Submitting {
  live squad = await Server.runners.list()

  if @squad.is_empty() { <NoRunners/> } else { <SheetForm choices={choices_of(@squad)}/> }
}

view SheetForm(choices: [combobox.Option]) {
  var sprint = Event.m100

  // A coach has a whole meet to enter, so only the race's own fields start afresh.
  var sent_count = 0

  // allow(unchecked-edit): This only adds times, and replaces nothing.
  <form
    class="card"
    on.submit={
      sent = await Server.sheets.enter(form)
      count = sent.size.with_noun("time", "times")
      toasts.show("The sheet is saved, with {count}.", kind: :success)
      @sent_count += 1
      Window.focus("start")
    }
  >
    <div class="fields"><MeetFields sprint={edit @sprint}/></div>
    <RaceFields key={@sent_count} choices={choices} sprint={@sprint}/>
    <footer><button class="primary">"Submit race"</button></footer>
  </form>
}

view RaceFields(choices: [combobox.Option], sprint: Event) {
  var typed_wind = ""

  // Each row keeps its key when one above it is removed.
  var row_keys: List<Int> = [0]
  var last_key = 0

  fn add_row() {
    @last_key += 1
    @row_keys.push(@last_key)
    Window.focus("runner-{@last_key}")
  }

  <div class="fields">
    <Field label="Start time in Jamaica" id="start" name="start" type="time" required/>
    if sprint.measures_wind { <WindField typed={edit @typed_wind}/> }
  </div>
  <Advice sprint={sprint} typed_wind={@typed_wind}/>
  for at, row_key in @row_keys key row_key {
    <div class="sheet-row">
      <RunnerField row_key={row_key} label="Runner {at + 1}" choices={choices}/>
      <Field
        label="Time {at + 1}"
        name="rows[{row_key}].seconds"
        inputmode={keyboard_for(sprint)}
        autocomplete="off"
      />
      <button
        type="button"
        class="ghost icon"
        aria-label="Remove runner {at + 1}"
        disabled={@row_keys.size == 1}
        on.click={@row_keys.retain(it => it != row_key)}
      >
        <Icon name={icons.x}/>
      </button>
    </div>
  }
  if @row_keys.size < most_in_a_race {
    <div>
      <button type="button" on.click={add_row()}><Icon name={icons.plus}/>"Add a runner"</button>
    </div>
  }
}

// A SearchableSelect would stop the form at a name that isn't listed, and then the other bad rows
// wouldn't say why. This leaves every row to the server.
view RunnerField(row_key: Int, label: Str, choices: [combobox.Option]) {
  var typed = ""
  var picked: combobox.Option? = none
  live chosen = @picked else choices.first_where(it => it.label == @typed.trim())

  <div>
    <label>
      {label}
      <combobox.Combobox
        id="runner-{row_key}"
        name="rows[{row_key}].runner_id"
        form-value={@chosen?.value else ""}
        text={@typed}
        options={choices.filter(it => text_search.contains(it.label, @typed))}
        placeholder="Type a name"
        on.input={(@typed, @picked) = (value, none)}
        on.pick={(@typed, @picked) = (value.label, value)}
      >
        view row(choice) { {choice.label} }
      </combobox.Combobox>
    </label>
  </div>
}
