import test_tabs { css }
import server/scenarios
import ./helpers { School, entered, school, sheet_of, sports_day, submitted }
import ./main { play }
import ./shown_times { ShownTime }

with scenarios, test_tabs

fn told(ours: School, shown: ShownTime) -> List<Text> {
  ours.official.open_tab("/times/{shown.id}").texts(css(".effect"))
}

test "an official is told what confirming a time would do" {
  play(() => {
    ours = school()
    expect told(ours, submitted(ours.coach, "Tia", 13.00))
      == ["It would be the first record in this class and event."]
    _ = ours.confirmed("Ava", 12.60, "2026-02-07")
    _ = ours.confirmed("Bea", 12.40, "2026-12-05")

    expect told(ours, submitted(ours.coach, "Tia", 12.41)) == ["It wouldn't change the records."]
    expect told(ours, submitted(ours.coach, "Tia", 12.40))
      == ["It would share the record with Bea (12.40)."]
    expect told(ours, submitted(ours.coach, "Tia", 12.39))
      == ["It would take the record from Bea (12.40)."]
    expect told(ours, submitted(ours.coach, "Tia", 12.39, wind: 2.1))
      == ["It's wind-assisted, so it can't be a record."]
    expect told(ours, submitted(ours.coach, "Tia", 12.50, "2025-10-04")) == [
      "It would join the line as a former record.",
      "Going by the race dates, Ava (12.60) would leave the line of holders.",
    ]
  })
}

test "an official isn't told that a runner would share a record with herself" {
  play(() => {
    us = sports_day()
    ours = School { coach: copy us.ann, official: copy us.olga }
    ava = submitted(us.ann, "Ava", 12.60, "2026-03-07")
    expect us.olga.open_tab("/desk").texts(css(".effect"))
      == ["It would equal their own record (12.60)."]
    _ = ours.confirmed("Bea", 12.60, "2026-03-07")
    expect told(ours, ava) == ["It would share the record with Bea (12.60)."]
  })
}

test "a runner who would beat her own record is said to take it from herself" {
  play(() => {
    us = sports_day()
    _ = submitted(us.ann, "Ava", 12.50, "2026-03-07")
    expect us.olga.open_tab("/desk").texts(css(".effect"))
      == ["It would take the record from Ava (12.60)."]
  })
}

test "a race's card doesn't say that a runner would share a record with herself" {
  play(() => {
    us = sports_day()
    _ = entered(us.ann, us.sheet("Ava 12.60"))
    expect us.olga.open_tab("/desk").texts(css(".effect"))
      == ["Girls Class 2: Ava (12.60) would equal their own record (12.60)."]
  })
}

test "an official is told what striking out a time would do" {
  play(() => {
    ours = school()
    record = ours.confirmed("Ava", 12.20, "2026-02-07")
    expect told(ours, record) == ["Striking it out would leave the record vacant."]
    expect told(ours, ours.confirmed("Bea", 12.40))
      == ["Striking it out wouldn't change the records."]
    expect told(ours, record) == [
      "Striking it out would leave the record with Bea (12.40).",
      "Bea (12.40) would join the line of holders.",
    ]
  })
}

table Girl | title: Str {
  ava      | "Ava"
  bea      | "Bea"
  cai      | "Cai"
}

type Girls = List<Girl> where 1 <= it.size <= 4

fn with_times(girls: [Girl]) -> Text { girls.map(it => "{it.title} (12.50)").join(" and ") }

// `holders` have run 12.50 in that order, some of them more than once. The `field` then runs it
// too.
test "whoever holds a record and whoever equals it, each other holder is named once" (
  holders: Girls,
  field: Girls,
) {
  set_time_limit(5m)
  play(() => {
    ours = school()
    for i, girl in holders { _ = ours.confirmed(girl.title, 12.50, "2026-02-0{i + 1}") }
    results = Set.of(field).map(it => "{it.title} 12.50").join(", ")
    race = entered(ours.coach, sheet_of(ours.coach, results))
    card = ours.official.open_tab("/desk").texts(css(".effect"))[0]
    for shown in race {
      others = Set.of(holders).keys().filter(it => it.title != shown.runner)
      feat: Text = if others.is_empty() {
        "equal their own record (12.50)"
      } else {
        "share the record with {with_times(others)}"
      }

      expect told(ours, shown) == ["It would {feat}."]

      sentences = "{card} ".split_text(". ").list().map(it => it.cut_text(" would "))
      about_her = sentences.filter(((subject, _)) => subject.contains(shown.runner))
      expect about_her.size == 1 and about_her[0].1 == feat
    }

    all = with_times(Set.of(holders).keys())
    expect told(ours, submitted(ours.coach, "Dee", 12.40))
      == ["It would take the record from {all}."]
    expect told(ours, ours.confirmed("Eve", 12.30))[0]
      == "Striking it out would leave the record with {all}."
  })
}
