// The small pieces that show a time, on any screen.
import ../../share/dates
import ../../src/marks { Status }
import ../../src/shown_times { ShownTime }
import ../../src/time_files { Entry }

pub fn contest_of(shown: ShownTime) -> Text { "{shown.age_class.title()}, {shown.run.event.title}" }

pub fn contest_and_date(shown: ShownTime) -> Text {
  "{contest_of(shown)} · {dates.written(shown.run.date)}"
}

pub fn circumstances(shown: ShownTime) -> Text {
  var parts: List<Text> = [shown.run.meet, dates.written(shown.run.date)]
  if shown.race is some(race) { parts.push(dates.on_the_clock(race.start)) }
  if shown.run.wind is not none { parts.push(shown.run.wind_text()) }
  parts.join(" · ")
}

// These link to the time's race, if it has one.
pub view Circumstances(shown: ShownTime) {
  if shown.race is some(race) {
    <a href="/races/{race.id}">{circumstances(shown)}</a>
  } else {
    {circumstances(shown)}
  }
}

// A runner who has equalled their own record is only named once.
pub fn names_of(holders: [ShownTime]) -> List<Text> {
  var names = List<Text>()
  for holder in holders {
    if not names.has(holder.runner) { names.push(holder.runner) }
  }

  names
}

table tone_of(status: Status) -> Literal {
  :waiting                 => "hue-1"
  :confirmed               => "success"
  :rejected or :struck_out => "danger"
  :amended                 => "warning"
}

pub view ProtestBadge() { <span class="badge protest">"Under protest"</span> }

pub view Badges(shown: ShownTime) {
  <span class="badges">
    <span class="badge {tone_of(shown.status)}">{shown.status.title}</span>
    if shown.is_protested { <ProtestBadge/> }
    if shown.run.is_wind_assisted() { <span class="badge warning">"Wind-assisted"</span> }
  </span>
}

pub view TimeRow(shown: ShownTime, detail: Str) {
  <li>
    <span class="clock">{shown.run.time_text()}</span>
    <div>
      <a href="/times/{shown.id}"><strong>{shown.runner}</strong></a>
      <small>{detail}</small>
      <Badges shown={shown}/>
    </div>
  </li>
}

pub view EntryText(entry: Entry) {
  <p class="entry">
    <strong>{entry.step.title}</strong>" by {entry.person} on {dates.written(entry.date)}"
  </p>
  if entry.reason is some(reason) { <blockquote class="reason">{reason}</blockquote> }
}
