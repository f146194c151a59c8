// An official's desk, with all that's waiting for a decision.
import ../../share/dates
import ../../src/desk
import ../../src/time_files { TimeFile }
import ./layout { Shell }
import ./time_actions { Actions }
import ./time_parts { circumstances, contest_of }
import ./time_screen { EntryText }

view DeskScreen() at "/desk" in Shell {
  live pile = await Server.desk.open()

  <title>"Official's desk"</title>
  <hgroup>
    <h1>"Official's desk"</h1>
    <p>"Check each time against the results sheet. Your name goes on every decision."</p>
  </hgroup>
  <section id="waiting" class="stack">
    <h2>"Times to confirm ({@pile.waiting_count})"</h2>
    if @pile.waiting.is_empty() { <p class="empty">"No times are waiting."</p> }
    for file in @pile.waiting key file.shown.id { <Docket file={file}/> }
    if @pile.waiting_count > @pile.waiting.size {
      <p class="muted">
        "{@pile.waiting_count - @pile.waiting.size} more will appear as you decide these."
      </p>
    }
  </section>
}

view Docket(file: TimeFile) {
  live shown = file.shown

  <article class="card docket">
    <p class="clock">{@shown.run.time_text()}</p>
    <div class="facts">
      <h3><a href="/times/{@shown.id}">{@shown.runner}</a>" · {contest_of(@shown)}"</h3>
      <p>{circumstances(@shown.run)}</p>
      <div class="muted">
        if file.born is some(born) { <p>"Born {dates.written(born)}"</p> }
        if file.entries.last() is some(entry) { <EntryText entry={entry}/> }
      </div>
    </div>
    <div class="stack decide">
      <Actions file={file}/>
      if not file.actions.has(:confirm) {
        <p class="muted">"You're involved, so another official has to decide."</p>
      }
    </div>
  </article>
}
