// Every time on file, to search, filter and sort. The address keeps those choices.
import extra/data_table { Column, DataTable, FilterOption, Query, column }
import ../../share/age_classes { AgeClass }
import ../../share/dates
import ../../share/sprints { Event }
import ../../src/marks { Status }
import ../../src/results
import ../../src/shown_times { ShownTime }
import ./layout { Shell }
import ./time_parts { Badges }

view ResultsScreen(
  edit search: Text = "",
  edit filter: Text = "",
  edit sort: Text = "",
  edit page: Int = 1,
  edit page_size: Int = 25,
) at "/times" in Shell {
  live found = await Server.results.search(Query {
    search: @search,
    filter: @filter,
    sort: @sort,
    page: @page,
    page_size: @page_size,
  })

  live query = Query {
    search: @search,
    filter: @filter,
    sort: @sort,
    page: @page,
    page_size: @page_size,
  }

  live columns = time_columns()
  live table = data_table.table(
    @found.rows,
    it => it.id,
    @columns,
    @query,
    default_sort: "-run.date",
    server_total: @found.total,
    is_loading: @found.query != @query,
    on.query: (@search, @filter, @sort, @page, @page_size) = value.parts(),
  )

  <title>"All times"</title>
  <hgroup>
    <h1>"All times"</h1>
    <p>"Open a time to see who confirmed it. That's also where a coach can protest it."</p>
  </hgroup>
  <DataTable table={@table} label="Times" empty="There are no times yet." cell={TimeCell}/>
}

pub fn time_columns() -> List<Column> {
  classes = AgeClass.all.map(it => FilterOption { value: it.name, label: it.title() })
  events = Event.all.map(it => FilterOption { value: it.name, label: it.title })
  statuses = Status.all.map(it => FilterOption { value: it.name, label: it.title })
  [
    column("runner", "Runner"),
    column("run.event", "Event", sortable: false, options: events),
    column("run.seconds", "Time", cell_class: "card-top"),
    column("run.wind", "Wind", sortable: false),
    column("age_class", "Class", sortable: false, options: classes),
    column("run.meet", "Meet", sortable: false, cell_class: "wrap"),
    column("run.date", "Date"),
    column("status", "Status", sortable: false, options: statuses),
  ]
}

pub view TimeCell(shown: ShownTime, field: Text) {
  match field {
    "runner" => "{shown.runner}"
    "run.event" => "{shown.run.event.title}"
    "run.seconds" => <a class="row-link clock" href="/times/{shown.id}">{shown.run.time_text()}</a>
    "run.wind" => if shown.run.wind is not none { {shown.run.wind_text()} }
    "age_class" => "{shown.age_class.title()}"
    "run.meet" => "{shown.run.meet}"
    "run.date" => "{dates.written(shown.run.date)}"
    else => <Badges shown={shown}/>
  }
}
