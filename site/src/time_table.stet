// The columns and cells of a table of times.
import extra/data_table { Column, FilterOption, column }
import ../../share/age_classes { AgeClass }
import ../../share/dates
import ../../share/sprints { Event }
import ../../src/marks { Status }
import ../../src/shown_times { ShownTime }
import ./time_parts { Badges }

pub fn time_columns() -> List<Column> {
  classes = AgeClass.all.map(it => FilterOption { value: it.name, label: it.title() })
  events = Event.all.map(it => FilterOption { value: it.name, label: it.title })
  statuses = Status.all.map(it => FilterOption { value: it.name, label: it.title })
  [
    column("runner", "Runner"),
    column("run.event", "Event", sortable: false, options: events),
    column("run.seconds", "Time", cell_class: "card-top"),
    column("run.wind", "Wind", sortable: false),
    column("age_class", "Class", sortable: false, options: classes),
    column("run.meet", "Meet", sortable: false, cell_class: "wrap"),
    column("run.date", "Date"),
    column("status", "Status", sortable: false, options: statuses),
  ]
}

pub view TimeCell(shown: ShownTime, field: Text) {
  match field {
    "runner" => "{shown.runner}"
    "run.event" => "{shown.run.event.title}"
    "run.seconds" => <a class="row-link clock" href="/times/{shown.id}">{shown.run.time_text()}</a>
    "run.wind" => if shown.run.wind is not none { {shown.run.wind_text()} }
    "age_class" => "{shown.age_class.title()}"
    "run.meet" => "{shown.run.meet}"
    "run.date" => "{dates.written(shown.run.date)}"
    else => <Badges shown={shown}/>
  }
}
