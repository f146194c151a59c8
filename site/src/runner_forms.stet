// The forms for a runner's details.
import editing { Draft }
import widgets/dialog
import widgets/toasts
import ../../share/age_classes { Division }
import ../../src/runners { Details }
import ./layout { Field }

pub view NewRunnerDialog(on.close) {
  var draft = Draft<Details>.blank()

  <dialog.Dialog aria-label="New runner" on.close={on.close()}>
    <form
      edits={edit @draft}
      key={1}
      on.submit={
        _ = await Server.runners.add(form)
        toasts.show("The runner has been entered.", kind: :success)
        on.close()
      }
    >
      <h2>"New runner"</h2>
      <RunnerFields details={edit @draft} on.cancel={on.close()}/>
    </form>
  </dialog.Dialog>
}

pub view CorrectionDialog(id: Text, saved: Details, on.close) {
  var draft = Draft.of(saved)

  <dialog.Dialog aria-label="Correction" on.close={on.close()}>
    <form
      edits={edit @draft}
      key={id}
      on.submit={
        await Server.runners.correct(id, form)
        on.close()
      }
    >
      <h2>"Correct {saved.name}'s details"</h2>
      <RunnerFields details={edit @draft} on.cancel={on.close()}/>
    </form>
  </dialog.Dialog>
}

view RunnerFields(edit details: Draft<Details>, on.cancel) {
  <Field label="Full name" value={edit @details.name} required autocomplete="off"/>
  <label>
    "Runs with the"
    <select value={edit @details.division} required>
      <option value="">"Choose…"</option>
      for division in Division.all { <option value={division.name}>{division.title}</option> }
    </select>
  </label>
  <Field label="Birth date" type="date" value={edit @details.born} required data-never-store=""/>
  <p class="muted">
    "Only the officials and the coach who enters a runner can see their birth date."
  </p>
  <footer>
    <button type="button" on.click={on.cancel()}>"Cancel"</button>
    <button class="primary">"Save runner"</button>
  </footer>
}
