// The form that amends a waiting time. The layout draws it, and not the time's card, so that it
// keeps what was typed if someone else's decision takes that card off the screen.
import calls { Seen }
import router
import widgets/dialog
import widgets/toasts
import ../../share/sprints { Seconds, Wind }
import ../../src/amendments
import ../../src/shown_times { ShownTime }
import ../../src/time_files
import ./time_fields { Advice, SecondsField, WindField }
import ./time_parts { circumstances, contest_of }

// The time as the official saw it.
var amending: ShownTime? = none

pub fn open(shown: ShownTime) { @amending = shown }

pub view AmendDialog() {
  task close_on_leaving {
    restart on router.url

    @amending = none
  }

  if @amending is some(shown) { <AmendForm key={shown.id} shown={shown}/> }
}

view AmendForm(shown: ShownTime) {
  var typed_wind = wind_to_type(shown.run.wind)

  fn save(seconds: Seconds, wind: Wind?) {
    // allow(unchecked-edit): `shown` is a copy from when the form opened, which no refresh changes.
    right = await Server.amendments.amend(Seen.of(shown), seconds, wind) catch error {
      // The runner has been corrected. Once the form shows that, the official can press again.
      if error.code == "changed_elsewhere" {
        @amending = (await Server.time_files.open(shown.id)).shown
      }

      fail error
    }

    toasts.show("{right.runner}'s time is amended to {right.run.time_text()}.", kind: :success)
    if router.segments() == ["times", shown.id] { router.replace("/times/{right.id}") }
    @amending = none
  }

  <dialog.AlertDialog aria-label="Amend a time" on.close={@amending = none}>
    // allow(unchecked-edit): The server refuses it if the time has changed since it was seen.
    <form on.submit={await save(form)}>
      <h2>"Amend: {shown.runner}'s {shown.run.time_text()}"</h2>
      <p>"{contest_of(shown)} · {circumstances(shown)}"</p>
      <div class="fields">
        <SecondsField sprint={shown.run.event} at_first="{shown.run.seconds}"/>
        if shown.run.event.measures_wind { <WindField typed={edit @typed_wind}/> }
      </div>
      <Advice sprint={shown.run.event} typed_wind={@typed_wind}/>
      <p class="muted">
        "The new figures are submitted in your name, so another official has to confirm them."
      </p>
      <footer>
        <button type="button" on.click={@amending = none}>"Cancel"</button>
        <button class="primary">"Save"</button>
      </footer>
    </form>
  </dialog.AlertDialog>
}

fn wind_to_type(reading: Wind?) -> Text {
  wind = reading else return ""
  if wind > 0 { "+{wind}" } else { "{wind}" }
}
