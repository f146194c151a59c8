// An official's desk, with all that's waiting for a decision.
import calls
import widgets/dialog
import widgets/toasts
import ../../share/dates
import ../../src/decisions
import ../../src/desk { Card, Pile }
import ../../src/races { ShownRace }
import ../../src/time_files { TimeFile }
import ./layout { Shell }
import ./time_actions { Actions, subject_of }
import ./time_parts { Circumstances, EntryText, circumstances, contest_of }

view DeskScreen() at "/desk" in Shell {
  live piles = await Server.desk.open()
  live stuck = await Server.desk.stuck()

  <title>"Official's desk"</title>
  <hgroup>
    <h1>"Official's desk"</h1>
    <p>"Check each time against the results sheet. Your name goes on every decision."</p>
  </hgroup>
  if @piles.protests.total > 0 {
    <PileSection id="protests" heading="Protests to rule on" pile={@piles.protests} stuck={@stuck}/>
  }
  <PileSection id="waiting" heading="Times to confirm" pile={@piles.waiting} stuck={@stuck}/>
}

view PileSection(heading: Str, pile: Pile, stuck: [Text], ...section) {
  live hidden_count = pile.total - pile.cards.sum(it => it.files.size)

  <section class="stack" ...>
    <h2>"{heading} ({pile.total})"</h2>
    if pile.total == 0 { <p class="empty">"Nothing is waiting."</p> }
    for card in pile.cards {
      if card.race is some(race) {
        <RaceCard card={card} race={race} stuck={stuck}/>
      } else {
        <Docket file={card.files[0]} stuck={stuck}/>
      }
    }
    if @hidden_count > 0 {
      <p class="muted">"{@hidden_count} more will appear as you decide these."</p>
    }
  </section>
}

view RaceCard(card: Card, race: ShownRace, stuck: [Text]) {
  live decision = calls.deciding_on(race)
  live first = card.files[0].shown
  live subject = "{@first.run.event.title} · {circumstances(@first)}"
  live left = card.files.filter(it => not it.actions.has(:confirm))

  fn confirm_all() {
    chosen = card.files.filter(it => it.actions.has(:confirm))
    count = chosen.size.with_noun("time", "times")
    detail = "{@subject}: {chosen.map(subject_of).join(", ")}"
    if await dialog.confirm("Confirm {count}?", detail: detail, accept: "Confirm all") {
      await Server.decisions.confirm_all(@decision.seen)
      toasts.show("You've confirmed {count}.", kind: :success)
    }
  }

  <article class="card race">
    <h3><a href="/races/{race.id}">{@subject}</a></h3>
    for file in card.files key file.shown.id { <Docket file={file} stuck={stuck} is_in_race/> }
    if @left.size < card.files.size {
      <div class="stack together">
        if not @left.is_empty() {
          <p class="left">
            "“Confirm all” will leave {@left.map(subject_of).join(" and ")} for another official."
          </p>
        }
        for effect in card.effects { <p class="effect">{effect}</p> }
        <div class="row">
          <button
            class="primary"
            aria-label="Confirm all: {@subject}"
            on.click={await confirm_all()}
          >
            "Confirm all"
          </button>
        </div>
      </div>
    }
  </article>
}

view Docket(file: TimeFile, stuck: [Text], is_in_race: Bool = false) {
  live shown = file.shown

  <article class="docket" class.card={not is_in_race}>
    <p class="clock">{@shown.run.time_text()}</p>
    <div class="facts">
      <h3><a href="/times/{@shown.id}">{@shown.runner}</a>" · {contest_of(@shown)}"</h3>
      if not is_in_race { <p><Circumstances shown={@shown}/></p> }
      <div class="muted">
        if file.born is some(born) { <p>"Born {dates.written(born)}"</p> }
        if file.entries.last() is some(entry) { <EntryText entry={entry}/> }
      </div>
    </div>
    <div class="stack decide">
      <Actions file={file} is_in_race={is_in_race}/>
      if not file.actions.any(it => it is :confirm | :uphold) {
        <p class="muted">
          if stuck.has(@shown.id) {
            "Every official is involved. An admin has to appoint another."
          } else {
            "You're involved, so another official has to decide."
          }
        </p>
      }
    </div>
  </article>
}
