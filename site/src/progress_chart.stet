// A staircase that steps down each time that the record fell, with a dot for each holder.
import time { Date }
import widgets/tooltips
import ../../share/dates
import ../../share/sprints { Seconds }
import ../../src/records { Reign }

// The edges of the plot. The rest of the picture is for labels.
const left = 70
const right = 590
const top = 15
const bottom = 155

data Scale { first_day: Date, last_day: Date, slowest: Seconds, fastest: Seconds }

fn Scale.x(self, day: Date) -> Int {
  all_days = max(1, time.days_between(@first_day, @last_day))
  left + (right - left) * time.days_between(@first_day, day) / all_days
}

fn Scale.y(self, seconds: Seconds) -> Int {
  if @slowest == @fastest { return (top + bottom) / 2 }
  top + (bottom - top) * (@slowest.units - seconds.units) / (@slowest.units - @fastest.units)
}

pub view ProgressChart(reigns: [Reign], today: Date) {
  first = reigns.first() else return
  current = reigns.last() else return
  scale = Scale {
    first_day: first.began,
    last_day: today,
    slowest: first.seconds,
    fastest: current.seconds,
  }

  <svg
    viewBox="0 0 600 195"
    role="img"
    aria-label="The record, from {first.seconds} in {first.began.year} to {current.seconds} today"
  >
    <Level seconds={current.seconds} scale={scale}/>
    if reigns.size > 1 { <Level seconds={first.seconds} scale={scale}/> }
    <text x={left} y="188">{dates.written(first.began)}</text>
    <text x={right} y="188" text-anchor="end">"Today"</text>
    <path d={staircase(reigns, scale)}/>
    for holder in reigns.flat_map(it => it.holders) {
      <circle
        cx={scale.x(holder.run.date)}
        cy={scale.y(holder.run.seconds)}
        r="6"
        data-tip="{holder.runner}, {holder.run.seconds}"
      />
    }
  </svg>
  <tooltips.Tooltips/>
}

view Level(seconds: Seconds, scale: Scale) {
  y = scale.y(seconds)

  <line x1={left} x2={right} y1={y} y2={y}/>
  <text x={left - 12} y={y} text-anchor="end" dominant-baseline="middle">"{seconds}"</text>
}

fn staircase(reigns: [Reign], scale: Scale) -> Text {
  steps = reigns.map(it => "H{scale.x(it.began)} V{scale.y(it.seconds)}").join(" ")
  "M{left} {scale.y(scale.slowest)} {steps} H{right}"
}
