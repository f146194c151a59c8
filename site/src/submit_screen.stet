// Where a coach submits one time.
import text_search
import widgets/combobox
import widgets/toasts
import ../../share/sprints { Event }
import ../../src/runners
import ../../src/times
import ./submit_layout { NoRunners, Submitting, choices_of }
import ./time_fields { Advice, MeetFields, SecondsField, WindField }
import ./time_parts { contest_of }

view SubmitScreen() at "/submit" in Submitting {
  live squad = await Server.runners.list()

  if @squad.is_empty() { <NoRunners/> } else { <TimeForm choices={choices_of(@squad)}/> }
}

view TimeForm(choices: [combobox.Option]) {
  var sprint = Event.m100

  // A coach has a whole meet to enter, so only the result's own fields start afresh.
  var sent_count = 0

  // allow(unchecked-edit): This only adds a time, and replaces nothing.
  <form
    class="card"
    on.submit={
      sent = await Server.times.submit(form)
      toasts.show(
        "{sent.runner}'s {sent.run.time_text()} is submitted for {contest_of(sent)}.",
        kind: :success,
      )
      @sent_count += 1
      Window.focus("runner")
    }
  >
    <div class="fields"><MeetFields sprint={edit @sprint}/></div>
    <ResultFields key={@sent_count} choices={choices} sprint={@sprint}/>
    <footer><button class="primary">"Submit time"</button></footer>
  </form>
}

view ResultFields(choices: [combobox.Option], sprint: Event) {
  var typed_name = ""
  var typed_wind = ""
  live matches = choices.filter(it => text_search.contains(it.label, @typed_name))

  <div class="fields">
    <div>
      <label>
        "Runner"
        <combobox.SearchableSelect
          id="runner"
          name="runner_id"
          options={@matches}
          placeholder="Type a name"
          required
          on.search={@typed_name = value}
        />
      </label>
    </div>
    <SecondsField sprint={sprint}/>
    if sprint.measures_wind { <WindField typed={edit @typed_wind}/> }
  </div>
  <Advice sprint={sprint} typed_wind={@typed_wind}/>
}
