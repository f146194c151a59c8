// The squad, and the form that enters a runner.
import extra/data_table { DataTable }
import ../../share/age_classes { Division }
import ../../src/runners
import ./layout { Field, Shell }

view RunnersScreen() at "/" in Shell {
  live squad = await Server.runners.list()
  live columns = [
    data_table.column("name", "Name"),
    data_table.column("division", "Division", filter: true),
    data_table.column("coach", "Entered by", filter: true),
  ]
  live table = data_table.table(@squad, runner => runner.id, @columns, default_sort: "name")

  <title>"Runners"</title>
  <header>
    <h1>"Runners"</h1>
  </header>
  <form
    on.submit={
      _ = await Server.runners.add(form)
      form.reset()
    }
  >
    <Field label="Full name" name="name" required/>
    <label>
      "Runs with the"
      <select name="division">
        for division in Division.all { <option value={division.name}>{division.title}</option> }
      </select>
    </label>
    <button class="primary">"Save runner"</button>
  </form>
  <DataTable table={@table} label="Runners" empty="No runners have been entered yet."/>
}
