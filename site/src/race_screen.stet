// One race, and its times.
import extra/data_table
import ../../share/dates
import ../../src/races
import ./layout { Shell }
import ./results_screen { TimeCell, time_columns }

const fields_shown: [Str] = ["runner", "run.seconds", "age_class", "status"]

view RaceScreen(id: Text) at "/races/{id}" in Shell {
  live file = await Server.races.open(id)
  live columns = time_columns().filter(it => fields_shown.has(it.field))
  live table = data_table.table(@file.shown.times, it => it.id, @columns)

  first = @file.shown.times.first() else return
  race = first.race else return
  heading = "{first.run.meet}, {first.run.event.title}"

  <title>{heading}</title>
  <h1>{heading}</h1>
  <div class="honour-board banner">
    <dl>
      <div><dt>"Race date"</dt><dd>{dates.written(first.run.date)}</dd></div>
      <div><dt>"Start time"</dt><dd>{dates.on_the_clock(race.start)}</dd></div>
      <div><dt>"Wind"</dt><dd>{first.run.wind_text()}</dd></div>
    </dl>
  </div>
  <data_table.Table table={@table} label="Times" cell={TimeCell}/>
  if @table.page_count > 1 { <data_table.Footer table={@table}/> }
}
