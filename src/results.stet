// Every time that the viewer may see, a page at a time.
import calls
import text_search
import extra/data_table { Query, ServerPage }
import extra/text_order
import server/backend { User }
import ./access
import ./shown_times { ShownTime }
import ./state { State }

// Reading a query takes quadratic time. This leaves room for the longest runner's name and meet
// together, or for every filter at once.
fn is_short(query: Query) -> Bool {
  query.search.size <= 1_000 and query.filter.size <= 1_000 and query.sort.size <= 1_000
}

export query search(viewer: User?, db: State, query: Query) -> ServerPage<ShownTime> by anyone {
  claim succeeds == is_short(query)

  if not is_short(query) { fail calls.invalid("That search is too long.") }

  found = matching(db, viewer, query)
  query.page_of(found)
}

// Read a query's words, filters and order only here, where it's known to be short.
fn matching(db: State, viewer: User?, query: Query) -> List<ShownTime> {
  proved require is_short(query)

  var marks = access.visible_marks(db, viewer)
  keep_chosen(edit marks, query.filter_values("age_class"), it => it.age_class.name)
  keep_chosen(edit marks, query.filter_values("run.event"), it => it.run.event.name)
  keep_chosen(edit marks, query.filter_values("status"), it => it.status().name)

  var found = marks.map(it => shown_times.shown(db, it))
  for word in query.search_words() {
    found.retain(
      it => text_search.contains(it.runner, word) or text_search.contains(it.run.meet, word)
    )
  }

  sort(edit found, query.order("-run.date"))
  found
}

// A filter with nothing chosen keeps everything.
fn keep_chosen<T>(edit rows: List<T>, chosen: [Text], value_of: fn(T) -> Text) {
  if not chosen.is_empty() { rows.retain(row => chosen.has(value_of(row))) }
}

fn sort(edit found: List<ShownTime>, order: data_table.Sort) {
  match order.field {
    "runner" => text_order.sort_by(edit found, it => it.runner)
    "run.seconds" => found.sort_by(it => it.run.seconds)
    else => found.sort_by(it => it.run.date)
  }

  if order.is_descending { found.reverse() }
}
