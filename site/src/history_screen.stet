// One record, and everyone who has held it.
import time { Date }
import ../../share/age_classes { AgeClass }
import ../../share/dates
import ../../share/sprints { Event }
import ../../src/records { Reign }
import ../../src/shown_times { ShownTime }
import ./layout { Shell }
import ./progress_chart { ProgressChart }
import ./time_parts { Circumstances, ProtestBadge, TimeRow, circumstances, names_of }

view HistoryScreen(age_class: AgeClass, sprint: Event) at "/records/{age_class}/{sprint}" in Shell {
  live history = await Server.records.history(age_class, sprint)

  <title>"{age_class.title()}, {sprint.title}"</title>
  <header>
    <hgroup><h1>"{age_class.title()}, {sprint.title}"</h1><p>{age_class.ages()}</p></hgroup>
    <nav class="row switch" aria-label="Events">
      for other in Event.all {
        <a
          class="button"
          href="/records/{age_class.name}/{other.name}"
          aria-current={if other == sprint { "page" }}
        >
          {other.title}
        </a>
      }
    </nav>
  </header>
  if @history.reigns.last() is some(current) {
    <div class="honour-board banner">
      <div>
        <p class="eyebrow">"School record"</p>
        <p class="clock">"{current.seconds}"</p>
        <p class="name">{names_of(current.holders).join(" and ")}</p>
      </div>
      <ProgressChart reigns={@history.reigns} today={@history.today}/>
    </div>
  }
  <div class="with-aside">
    <div class="stack">
      <h2>"The line of holders"</h2>
      if @history.reigns.is_empty() { <p class="empty">"Nobody holds this record yet."</p> }
      <ol class="timeline">
        for reign in @history.reigns.reversed() key reign.seconds.units {
          <ReignRow reign={reign} today={@history.today}/>
        }
      </ol>
    </div>
    if not @history.discounted.is_empty() { <Discounted times={@history.discounted}/> }
  </div>
}

view ReignRow(reign: Reign, today: Date) {
  <li class="reign" class.current={reign.ended is none}>
    <div>
      <p class="clock">"{reign.seconds}"</p>
      if reign.margin is some(margin) { <small class="margin muted">"−{margin} s"</small> }
    </div>
    <div class="holders">
      for holder in reign.holders {
        <p>
          <a href="/times/{holder.id}"><strong>{holder.runner}</strong></a>
          if came_later(holder, reign.holders[0]) { <span class="badge">"Equalled"</span> }
          if holder.is_protested { <ProtestBadge/> }
          <small class="muted"><Circumstances shown={holder}/></small>
        </p>
      }
    </div>
    <small class="span">
      if reign.ended is some(ended) {
        "Stood {dates.span(reign.began, ended)}"
      } else {
        "Has stood {dates.span(reign.began, today)}"
      }
    </small>
  </li>
}

// Within a day, that's only known if both have start times.
fn came_later(holder: ShownTime, first: ShownTime) -> Bool {
  holder.run.date > first.run.date
    or (holder.race is some(race) and first.race is some(earlier) and race.start > earlier.start)
}

view Discounted(times: [ShownTime]) {
  <aside class="stack">
    <h2>"Fast enough, but not records"</h2>
    <ul class="list">
      for shown in times {
        <TimeRow shown={shown} detail={circumstances(shown)}/>
      }
    </ul>
  </aside>
}
