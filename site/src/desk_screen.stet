// An official's desk, with all that's waiting for a decision.
import ../../share/dates
import ../../src/desk { Pile }
import ../../src/time_files { TimeFile }
import ./layout { Shell }
import ./time_actions { Actions }
import ./time_parts { Circumstances, contest_of }
import ./time_screen { EntryText }

view DeskScreen() at "/desk" in Shell {
  live piles = await Server.desk.open()
  live stuck = await Server.desk.stuck()

  <title>"Official's desk"</title>
  <hgroup>
    <h1>"Official's desk"</h1>
    <p>"Check each time against the results sheet. Your name goes on every decision."</p>
  </hgroup>
  if @piles.protests.total > 0 {
    <PileSection id="protests" heading="Protests to rule on" pile={@piles.protests} stuck={@stuck}/>
  }
  <PileSection id="waiting" heading="Times to confirm" pile={@piles.waiting} stuck={@stuck}/>
}

view PileSection(heading: Str, pile: Pile, stuck: [Text], ...section) {
  <section class="stack" ...>
    <h2>"{heading} ({pile.total})"</h2>
    if pile.total == 0 { <p class="empty">"Nothing is waiting."</p> }
    for file in pile.files key file.shown.id {
      <Docket file={file} is_stuck={stuck.has(file.shown.id)}/>
    }
    if pile.total > pile.files.size {
      <p class="muted">"{pile.total - pile.files.size} more will appear as you decide these."</p>
    }
  </section>
}

view Docket(file: TimeFile, is_stuck: Bool) {
  live shown = file.shown

  <article class="card docket">
    <p class="clock">{@shown.run.time_text()}</p>
    <div class="facts">
      <h3><a href="/times/{@shown.id}">{@shown.runner}</a>" · {contest_of(@shown)}"</h3>
      <p><Circumstances shown={@shown}/></p>
      <div class="muted">
        if file.born is some(born) { <p>"Born {dates.written(born)}"</p> }
        if file.entries.last() is some(entry) { <EntryText entry={entry}/> }
      </div>
    </div>
    <div class="stack decide">
      <Actions file={file}/>
      if not file.actions.any(it => it is :confirm | :uphold) {
        <p class="muted">
          if is_stuck {
            "Every official is involved. An admin has to appoint another."
          } else {
            "You're involved, so another official has to decide."
          }
        </p>
      }
    </div>
  </article>
}
