// What the form for one time and the sheet for a race share: the frame around them, which shows
// what has become of the coach's latest times, and the runners to choose from.
import router
import widgets/combobox
import ../../src/runners { ListedRunner }
import ../../src/times
import ./layout { Shell }
import ./time_parts { TimeRow, contest_and_date }

pub view Submitting(children: view()) in Shell {
  live latest = await Server.times.my_latest()
  live is_race = router.segments().size > 1
  live heading = if @is_race { "Enter a race" } else { "Submit a time" }

  <title>{@heading}</title>
  <header>
    <hgroup>
      <h1>{@heading}</h1>
      <p>"A time counts once an official other than you has confirmed it."</p>
    </hgroup>
    <nav class="row switch" aria-label="What to submit">
      <a class="button" href="/submit" aria-current={if not @is_race { "page" }}>
        "One time"
      </a>
      <a class="button" href="/submit/race" aria-current={if @is_race { "page" }}>
        "A whole race"
      </a>
    </nav>
  </header>
  <div class="with-aside">
    children()
    <aside class="stack">
      <h2>"Your latest"</h2>
      if @latest.is_empty() { <p class="muted">"You haven't submitted a time yet."</p> }
      <ul class="list">
        for shown in @latest {
          <TimeRow shown={shown} detail={contest_and_date(shown)}/>
        }
      </ul>
    </aside>
  </div>
}

pub view NoRunners() {
  <p class="empty"><a href="/runners">"Enter a runner first."</a></p>
}

pub fn choices_of(squad: [ListedRunner]) -> List<combobox.Option> {
  squad.sorted_by(it => it.name[..]).map(it => combobox.Option { value: it.id, label: it.name })
}
