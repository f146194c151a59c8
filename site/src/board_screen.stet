// The first screen: every current record, for anyone to see.
import ../../share/age_classes { AgeClass, Division }
import ../../share/dates
import ../../src/records { Record }
import ./layout { Shell }
import ./time_parts { ProtestBadge, circumstances, contest_of, names_of }

view BoardScreen() at "/" in Shell {
  live board = await Server.records.board()
  live newest = @board
    .filter(it => not it.holders.is_empty())
    .max_by(it => it.holders[it.holders.size - 1].run.date)

  <title>"Sprint Records"</title>
  <header class="masthead">
    <hgroup>
      <h1>"The fastest we have ever been"</h1>
      <p>
        "Every time here was confirmed by an official. Choose a record to see all who have held it."
      </p>
    </hgroup>
    if @newest is some(record) { <Newest record={record}/> }
  </header>
  for division in Division.all {
    <div class="honour-board" id={division.name}>
      <h2>{division.title}</h2>
      for age_class in division.classes() {
        <Lane age_class={age_class} records={@board.filter(it => it.age_class == age_class)}/>
      }
    </div>
  }
}

view Newest(record: Record) {
  latest = record.holders.last() else return

  <a class="newest" href="/records/{record.age_class.name}/{record.event.name}">
    <span class="clock">"{latest.run.seconds}"</span>
    <span>
      <small class="eyebrow">"Latest record · {contest_of(latest)}"</small>
      <strong>{latest.runner}</strong>
      <small>{circumstances(latest)}</small>
      if latest.is_protested { <small class="eyebrow">"Under protest"</small> }
    </span>
  </a>
}

view Lane(age_class: AgeClass, records: [Record]) {
  <div class="lane">
    <h3>"Class {age_class.number}" <small>{age_class.ages()}</small></h3>
    for record in records key record.event { <Plaque record={record}/> }
  </div>
}

view Plaque(record: Record) {
  <a class="plaque" href="/records/{record.age_class.name}/{record.event.name}">
    <span class="eyebrow">{record.event.title}</span>
    if record.holders.first() is some(first) {
      names = names_of(record.holders)
      <span class="clock">"{first.run.seconds}"</span>
      <span class="holders">
        for name in names { <strong>{name}</strong> }
        <small>
          if names.size > 1 { "Shared · " }
          {dates.written(first.run.date)}
        </small>
        if record.holders.any(it => it.is_protested) { <ProtestBadge/> }
      </span>
    } else {
      <span class="clock vacant" aria-hidden="true">"—"</span>
      <span class="holders"><small>"No record yet"</small></span>
    }
  </a>
}
