// The small pieces that show a time, on any screen.
import ../../share/dates
import ../../share/sprints { Run }
import ../../src/times { ShownTime }

pub fn contest_of(shown: ShownTime) -> Text { "{shown.age_class.title()} {shown.run.event.title}" }

pub fn circumstances(run: Run) -> Text {
  occasion = "{run.meet} · {dates.written(run.date)}"
  if run.wind is none { occasion } else { "{occasion} · {run.wind_text()}" }
}

pub view TimeRow(shown: ShownTime) {
  <li>
    <span class="clock">{shown.run.time_text()}</span>
    <div>
      <span>{shown.runner}</span>
      <small>"{contest_of(shown)} · {dates.written(shown.run.date)}"</small>
    </div>
  </li>
}
