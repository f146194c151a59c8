// The squad, past and present.
import icons { Icon }
import extra/data_table { DataTable }
import ../../share/dates
import ../../src/runners
import ./layout { Shell }
import ./runner_forms { NewRunnerDialog }

view RunnersScreen() at "/runners" in Shell {
  live squad = await Server.runners.list()
  live columns = [
    data_table.column("name", "Name"),
    data_table.column("class_now", "Class this year", filter: true),
    data_table.column("born", "Born"),
    data_table.column("coach", "Entered by", filter: true),
  ]
  live table = data_table.table(@squad, runner => runner.id, @columns, default_sort: "name")
  var is_adding = false

  <title>"Runners"</title>
  <header>
    <hgroup>
      <h1>"Runners"</h1>
      <p>"Enter past students too, so that their times can take their place in history."</p>
    </hgroup>
    <button class="primary" on.click={@is_adding = true}>
      <Icon name={icons.plus}/>"Enter a runner"
    </button>
  </header>
  <DataTable table={@table} label="Runners" empty="No runners have been entered yet.">
    view cell(runner, field) {
      match field {
        "name" => <a class="row-link" href="/runners/{runner.id}">{runner.name}</a>
        "born" => if runner.born is some(born) {
          {dates.written(born)}
        } else {
          <span class="muted">"Private"</span>
        }
        else => "{@table.cell_text(runner, field)}"
      }
    }
  </DataTable>
  if @is_adding { <NewRunnerDialog on.close={@is_adding = false}/> }
}
