// The buttons for whatever the server says that this person may do to a time.
import calls { Seen }
import widgets/dialog
import widgets/toasts
import ../../src/access { Action }
import ../../src/decisions
import ../../src/marks { Reason }
import ../../src/protests
import ../../src/shown_times { ShownTime }
import ../../src/time_files { TimeFile }
import ../../src/times
import ./amend_form
import ./time_parts { circumstances, contest_of }

table label_of(action: Action) -> Str {
  :confirm    => "Confirm"
  :reject     => "Reject"
  :withdraw   => "Withdraw"
  :strike_out => "Strike out"
  :protest    => "Protest"
  :uphold     => "Uphold protest"
  :dismiss    => "Dismiss protest"
}

table outcome_of(action: Action) -> Str {
  :confirm               => "is confirmed"
  :reject                => "is rejected"
  :withdraw              => "is withdrawn"
  :strike_out or :uphold => "is struck out"
  :protest               => "is under protest"
  :dismiss               => "stands"
}

pub fn subject_of(file: TimeFile) -> Text { "{file.shown.runner}'s {file.shown.run.time_text()}" }

fn send(action: Action, seen: Seen<ShownTime>, reason: Reason?) {
  match (action, reason) {
    (:confirm, _) => await Server.decisions.confirm(seen)
    (:withdraw, _) => await Server.times.withdraw(seen)
    (:reject, some(why)) => await Server.decisions.reject(seen, why)
    (:strike_out, some(why)) => await Server.decisions.strike_out(seen, why)
    (:protest, some(why)) => await Server.protests.raise(seen, why)
    (:uphold, some(why)) => await Server.protests.uphold(seen, why)
    (:dismiss, some(why)) => await Server.protests.dismiss(seen, why)
    (_, none) => panic("the other actions ask for a reason first")
  }
}

// `is_in_race` is for a time on its race's card, which says what confirming them all would do.
pub view Actions(file: TimeFile, is_in_race: Bool = false, on.withdrawn) {
  live decision = calls.deciding_on(file.shown)
  var asking: Action? = none

  // Every button asks first. None of this can be undone, and on a busy desk another time may have
  // just slid under the pointer.
  fn begin(chosen: Action) {
    if chosen is not (:confirm | :withdraw) {
      @asking = chosen
      return
    }

    question = "{label_of(chosen)} {subject_of(file)}?"
    var detail = "{contest_of(file.shown)} · {circumstances(file.shown)}"
    if chosen is :confirm and is_in_race {
      alone = await Server.time_files.open(file.shown.id)
      detail.add(". If it's confirmed alone: {alone.effects.join(" ")}")
    }

    if await dialog.confirm(question, detail: detail, accept: label_of(chosen)) {
      await carry_out(chosen, none)
    }
  }

  fn carry_out(chosen: Action, reason: Reason?) {
    news = "{subject_of(file)} {outcome_of(chosen)}."
    await send(chosen, @decision.seen, reason)
    @asking = none
    toasts.show(news, kind: :success)
    if chosen is :withdraw { await on.withdrawn() }
  }

  if file.is_second_try {
    <p class="alert warning">
      "A time for this runner, event and day has been turned down before."
    </p>
  }
  if file.has_disputed_wind {
    <p class="alert warning">
      "This runner has both a legal and a wind-assisted time for this event and day. Check that they're from different races."
    </p>
  }
  for effect in file.effects { <p class="effect">{effect}</p> }
  <div class="row actions">
    for offered in file.actions {
      <button
        class.primary={offered is :confirm and not is_in_race}
        aria-label="{label_of(offered)}: {subject_of(file)}"
        on.click={await begin(offered)}
      >
        {label_of(offered)}
      </button>
      // An official may amend just the times that they could reject, so the server has one action
      // for both, and `amendments.amend` asks for `:reject` too.
      if offered is :reject {
        <button aria-label="Amend: {subject_of(file)}" on.click={amend_form.open(file.shown)}>
          "Amend"
        </button>
      }
    }
  </div>
  if @asking is some(chosen) {
    <ReasonDialog
      subject={subject_of(file)}
      chosen={chosen}
      on.give={await carry_out(chosen, value)}
      on.close={@asking = none}
    />
  }
}

pub view ReasonDialog(subject: Str, chosen: Action, on.give: Reason, on.close) {
  fn give(reason: Reason) { await on.give(reason) }

  <dialog.AlertDialog aria-label="Give a reason" on.close={on.close()}>
    <form on.submit={await give(form)}>
      <h2>"{label_of(chosen)}: {subject}"</h2>
      <div>
        <label>"Reason" <textarea name="reason" rows="3" required autofocus></textarea></label>
      </div>
      <p class="muted">
        match chosen {
          :reject => "Coaches and officials will see this with your name. It can't be undone."
          :protest => "Anyone will see your name, but only coaches and officials can read this. It can't be undone."
          else => "Anyone will be able to read this, with your name, so leave out private details. It can't be undone."
        }
      </p>
      <footer>
        <button type="button" on.click={on.close()}>"Cancel"</button>
        <button class="primary">{label_of(chosen)}</button>
      </footer>
    </form>
  </dialog.AlertDialog>
}
