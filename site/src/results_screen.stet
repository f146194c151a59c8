// Every time on file, to search, filter and sort. The address keeps those choices.
import extra/data_table { DataTable, Query }
import ../../src/results
import ./layout { Shell }
import ./time_table { TimeCell, time_columns }

view ResultsScreen(
  edit search: Text = "",
  edit filter: Text = "",
  edit sort: Text = "",
  edit page: Int = 1,
  edit page_size: Int = 25,
) at "/times" in Shell {
  // An awaited query can only use the screen's parameters, so Stet won't let it be given `@query`.
  live found = await Server.results.search(query_of(@search, @filter, @sort, @page, @page_size))
  live query = query_of(@search, @filter, @sort, @page, @page_size)
  live columns = time_columns()
  live table = data_table.table(
    @found.rows,
    it => it.id,
    @columns,
    @query,
    default_sort: "-run.date",
    server_total: @found.total,
    is_loading: @found.query != @query,
    on.query: (@search, @filter, @sort, @page, @page_size) = value.parts(),
  )

  <title>"All times"</title>
  <hgroup>
    <h1>"All times"</h1>
    <p>"Open a time to see who confirmed it. That's also where a coach can protest it."</p>
  </hgroup>
  <DataTable table={@table} label="Times" empty="There are no times yet." cell={TimeCell}/>
}

fn query_of(search: Str, filter: Str, sort: Str, page: Int, page_size: Int) -> Query {
  Query { search, filter, sort, page, page_size }
}
