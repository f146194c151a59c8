// The first screen: every current record, for anyone to see.
import ../../share/age_classes { AgeClass, Division }
import ../../share/dates
import ../../src/records { Record }
import ../../src/shown_times { ShownTime }
import ./layout { Shell }
import ./time_parts { ProtestBadge, circumstances, contest_of, names_of }

view BoardScreen() at "/" in Shell {
  live board = await Server.records.board()
  live newest = @board
    .filter(it => not it.holders.is_empty())
    .max_by(it => last_minute(it.holders[it.holders.size - 1]))

  <title>"Sprint Records"</title>
  <header class="masthead">
    <hgroup>
      <h1>"The fastest we have ever been"</h1>
      <p>
        "Every time here was confirmed by an official. Choose a record to see all who have held it."
      </p>
    </hgroup>
    if @newest is some(record) { <Newest record={record}/> }
  </header>
  for division in Division.all {
    <div class="honour-board" id={division.name}>
      <h2>{division.title}</h2>
      for age_class in division.classes() {
        <Lane age_class={age_class} records={@board.filter(it => it.age_class == age_class)}/>
      }
    </div>
  }
}

// A record's holders come in this order.
fn last_minute(shown: ShownTime) -> Int { dates.last_minute(shown.run.date, shown.race?.start) }

// Each holder from the record's latest race, or its latest single time. A tie goes to whoever is
// first on the plaque.
fn latest_holders(record: Record) -> List<ShownTime> {
  last = record.holders.last() else return []
  tied = names_of(record.holders).flat_map(
    name => record.holders.filter(it => it.runner == name and last_minute(it) == last_minute(last))
  )
  if tied[0].race is none { tied[..1] } else { tied.filter(it => it.race == tied[0].race) }
}

fn is_shared(record: Record) -> Bool { names_of(record.holders).size > 1 }

view Newest(record: Record) {
  holders = latest_holders(record)
  latest = holders.first() else return

  <a class="newest" href="/records/{record.age_class.name}/{record.event.name}">
    <span class="clock">"{latest.run.seconds}"</span>
    <span>
      <small class="eyebrow">"Latest record · {contest_of(latest)}"</small>
      for name in names_of(holders) { <strong>{name}</strong> }
      <small>
        if is_shared(record) { "Shared · " }
        {circumstances(latest)}
      </small>
      if holders.any(it => it.is_protested) { <small class="eyebrow">"Under protest"</small> }
    </span>
  </a>
}

view Lane(age_class: AgeClass, records: [Record]) {
  <div class="lane">
    <h3>"Class {age_class.number}" <small>{age_class.ages()}</small></h3>
    for record in records key record.event { <Plaque record={record}/> }
  </div>
}

view Plaque(record: Record) {
  <a class="plaque" href="/records/{record.age_class.name}/{record.event.name}">
    <span class="eyebrow">{record.event.title}</span>
    if record.holders.first() is some(first) {
      <span class="clock">"{first.run.seconds}"</span>
      <span class="holders">
        for name in names_of(record.holders) { <strong>{name}</strong> }
        <small>
          if is_shared(record) { "Shared · " }
          {dates.written(first.run.date)}
        </small>
        if record.holders.any(it => it.is_protested) { <ProtestBadge/> }
      </span>
    } else {
      <span class="clock vacant" aria-hidden="true">"—"</span>
      <span class="holders"><small>"No record yet"</small></span>
    }
  </a>
}
