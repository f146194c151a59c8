// One runner's page.
import icons { Icon }
import extra/data_table
import ../../share/dates
import ../../src/careers { Career }
import ../../src/runners { Details }
import ./layout { Shell }
import ./runner_forms { CorrectionDialog }
import ./time_parts { contest_of }
import ./time_table { TimeCell, time_columns }

view CareerScreen(id: Text) at "/runners/{id}" in Shell {
  live career = await Server.careers.open(id)
  live columns = time_columns().filter(it => it.field != "runner")
  live table = data_table.table(@career.times, it => it.id, @columns, default_sort: "-run.date")
  var is_correcting = false

  <title>{@career.name}</title>
  <header>
    <hgroup>
      <h1>{@career.name}</h1>
      if @career.born is some(born) { <p>"Born {dates.written(born)} (private)"</p> }
    </hgroup>
    if @career.may_correct {
      <button on.click={@is_correcting = true}>"Correct details"</button>
    }
  </header>
  if not @career.bests.is_empty() { <Highlights career={@career}/> }
  <data_table.Table
    table={@table}
    label="Times"
    empty="No times have been submitted."
    cell={TimeCell}
  />
  <data_table.Footer table={@table}/>
  for i, correction in @career.corrections key i { <p class="muted">{correction}</p> }
  if @is_correcting and @career.born is some(born) {
    saved = Details { name: @career.name, division: @career.division, born }
    <CorrectionDialog id={id} saved={saved} on.close={@is_correcting = false}/>
  }
}

view Highlights(career: Career) {
  <div class="honour-board banner">
    <dl>
      for best in career.bests {
        <div><dt>"Best {best.run.event.title}"</dt><dd class="best">"{best.run.seconds}"</dd></div>
      }
    </dl>
    <div class="stack">
      for record in career.records {
        <a class="row trophy" href="/records/{record.age_class.name}/{record.run.event.name}">
          <Icon name={icons.trophy}/>
          "{contest_of(record)} record"
        </a>
      }
      for record in career.former_records {
        <a class="former" href="/records/{record.age_class.name}/{record.run.event.name}">
          "Former {contest_of(record)} record: {record.run.seconds}"
        </a>
      }
    </div>
  </div>
}
