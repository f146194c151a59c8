// The rules, for anyone who wants to argue with the board.
import ../../share/age_classes { Division }
import ../../share/sprints { max_tailwind }
import ./layout { Shell }

view RulesScreen() at "/rules" in Shell {
  <title>"How records are decided"</title>
  <h1>"How records are decided"</h1>
  <div class="with-aside">
    <ol class="timeline">
      <Rule heading="It takes two people">
        "A coach submits a time, and an official confirms it. Nobody confirms a time that they submitted. Both names are published, and the time can never be edited."
      </Rule>
      <Rule heading="A slip can be amended">
        "While a time is waiting, an official may amend its seconds or wind. The right figures are submitted in that official's name for another to confirm, and the wrong ones stay on file for staff."
      </Rule>
      <Rule heading="Race dates decide">
        "A time is a record if nobody in its class had run faster before it. If an old result turns up years later, it takes its proper place, and the line of holders is rebuilt."
      </Rule>
      <Rule heading="A heat can set a record">
        "A faster time on the same day keeps a time out of the line, unless it's known to have started later. That's known only when both have start times. So a record that's set in a heat stays in the line when it falls in the final."
      </Rule>
      <Rule heading="A race has one wind">
        "All the times of a race share its meet, date, start time, event and wind reading. If the gauge was faulty, an official can strike out the whole race."
      </Rule>
      <Rule heading="Equal times share">
        "Runners whose times are equal to the hundredth hold the record together."
      </Rule>
      <Rule heading="The wind has to be fair">
        "A 100 m or 200 m time with a tailwind over +{max_tailwind} m/s is listed with a “w”, and never becomes a record. Wind isn't measured for 400 m."
      </Rule>
      <Rule heading="Any coach may protest">
        "The time stands until there's a ruling, from an official who has neither submitted nor protested it. The ruling and its reason are published."
      </Rule>
      <Rule heading="Nothing is rubbed out">
        "A time that's struck out stays on show, with the reason. The records become what they would have been without it."
      </Rule>
    </ol>
    <aside class="card stack">
      <h2>"The classes"</h2>
      <p>
        "A runner's class comes from their age on the 1 September that began the school year of the race."
      </p>
      for division in Division.all {
        <ul class="list">
          for age_class in division.classes() {
            <li><div>{age_class.title()}</div><span>{age_class.ages()}</span></li>
          }
        </ul>
      }
    </aside>
  </div>
}

view Rule(heading: Str, children: view()) {
  <li class="rule"><h2>{heading}</h2><p>children()</p></li>
}
