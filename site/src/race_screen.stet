// One race, and its times.
import calls
import extra/data_table
import widgets/toasts
import ../../share/dates
import ../../src/decisions
import ../../src/marks { Reason }
import ../../src/races { ShownRace, Striking }
import ../../src/shown_times { ShownTime }
import ./layout { Shell }
import ./time_actions { ReasonDialog }
import ./time_parts { TimeRow }
import ./time_table { TimeCell, time_columns }

const fields_shown: [Str] = ["runner", "run.seconds", "age_class", "status"]

view RaceScreen(id: Text) at "/races/{id}" in Shell {
  live file = await Server.races.open(id)
  live columns = time_columns().filter(it => fields_shown.has(it.field))
  live table = data_table.table(@file.shown.times, it => it.id, @columns)

  first = @file.shown.times.first() else return
  race = first.race else return
  heading = "{first.run.meet}, {first.run.event.title}"

  <title>{heading}</title>
  <h1>{heading}</h1>
  <div class="honour-board banner">
    <dl>
      <div><dt>"Race date"</dt><dd>{dates.written(first.run.date)}</dd></div>
      <div><dt>"Start time"</dt><dd>{dates.on_the_clock(race.start)}</dd></div>
      <div><dt>"Wind"</dt><dd>{first.run.wind_text()}</dd></div>
    </dl>
  </div>
  <data_table.Table table={@table} label="Times" cell={TimeCell}/>
  if @table.page_count > 1 { <data_table.Footer table={@table}/> }
  if @file.striking is some(striking) { <FaultyGauge race={@file.shown} striking={striking}/> }
}

view FaultyGauge(race: ShownRace, striking: Striking) {
  live decision = calls.deciding_on(race)
  var is_asking = false

  fn strike_out(reason: Reason) {
    await Server.decisions.strike_out_race(@decision.seen, reason)
    @is_asking = false
    toasts.show("The race is struck out.", kind: :success)
  }

  <aside class="card stack">
    <h2>"If the gauge was faulty"</h2>
    <p>"Striking out the race strikes out every confirmed time, and rejects every waiting one."</p>
    for effect in striking.effects { <p class="effect">{effect}</p> }
    for i, obstacle in striking.obstacles key i { <p class="alert warning">{obstacle}</p> }
    if not striking.singles.is_empty() { <Singles singles={striking.singles}/> }
    <div class="row"><button on.click={@is_asking = true}>"Strike out the race"</button></div>
    if @is_asking {
      <ReasonDialog
        subject="the whole race"
        chosen={:strike_out}
        on.give={await strike_out(value)}
        on.close={@is_asking = false}
      />
    }
  </aside>
}

view Singles(singles: [ShownTime]) {
  <div class="stack singles">
    <p class="alert warning">
      "These single times have this race's date, event and wind, so they may have been run in it. They'll be left, and have to be decided singly."
    </p>
    <ul class="list">
      for shown in singles {
        <TimeRow shown={shown} detail="{shown.age_class.title()} · {shown.run.meet}"/>
      }
    </ul>
  </div>
}
