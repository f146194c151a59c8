// One time, with the evidence for it and every decision that has been made about it.
import router
import ../../share/dates
import ../../src/shown_times { ShownTime }
import ../../src/time_files { TimeFile }
import ./layout { Shell }
import ./time_actions { Actions }
import ./time_parts { Badges, EntryText, contest_of }

view TimeScreen(id: Text) at "/times/{id}" in Shell {
  live file = await Server.time_files.open(id)
  live shown = @file.shown

  <title>"{@shown.runner}, {@shown.run.time_text()}"</title>
  <header>
    <hgroup>
      <h1><a href="/runners/{@shown.run.runner_id}">{@shown.runner}</a></h1>
      <p>
        <a href="/records/{@shown.age_class.name}/{@shown.run.event.name}">{contest_of(@shown)}</a>
      </p>
    </hgroup>
    <Badges shown={@shown}/>
  </header>
  if @shown.status is :amended { <Amended latest={@file.latest}/> }
  <Evidence file={@file}/>
  <div class="with-aside">
    <div class="stack">
      <h2>"Who decided what"</h2>
      <ol class="timeline">
        for i, entry in @file.entries key i { <li><EntryText entry={entry}/></li> }
      </ol>
    </div>
    if not @file.actions.is_empty() {
      <aside class="card stack">
        <h2>"What you can do"</h2>
        <Actions file={@file} on.withdrawn={router.replace("/submit")}/>
      </aside>
    }
  </div>
}

view Amended(latest: ShownTime?) {
  <p class="alert warning">
    if latest is some(right) {
      <span>
        "These figures were amended. The time is now "
        <a href="/times/{right.id}">{right.run.time_text()}</a>
        " ({right.status.title.lower_ascii()})."
      </span>
    } else {
      "These figures were amended, and the official then withdrew the time."
    }
  </p>
}

view Evidence(file: TimeFile) {
  live run = file.shown.run

  <div class="honour-board banner">
    <div>
      <p class="eyebrow">
        if file.shown.status is :waiting { "Waiting for an official" } else { {file.honour.title} }
      </p>
      <p class="clock" class.struck={file.shown.status is :rejected | :struck_out | :amended}>
        {@run.time_text()}
      </p>
    </div>
    <dl>
      <div><dt>"Meet"</dt><dd>{@run.meet}</dd></div>
      <div><dt>"Race date"</dt><dd>{dates.written(@run.date)}</dd></div>
      if file.shown.race is some(race) {
        <div>
          <dt>"Race"</dt>
          <dd><a href="/races/{race.id}">"The {dates.on_the_clock(race.start)} race"</a></dd>
        </div>
      }
      <div><dt>"Wind"</dt><dd>{@run.wind_text()}</dd></div>
      if file.born is some(born) {
        <div><dt>"Born (private)"</dt><dd>{dates.written(born)}</dd></div>
      }
    </dl>
  </div>
}
