import test_tabs { BrowserTab, css, open_tab }
import server/scenarios { anonymous, wait }
import ../share/age_classes { AgeClass }
import ../share/sprints { Event, Run }
import ./helpers { School, hundred, runner_id, school, submitted }
import ./main { play }
import ./marks { Status }
import ./times

with scenarios, test_tabs

fn school_with_times() -> School {
  ours = school()
  _ = ours.confirmed("Bea", 12.40, "2026-12-05")
  _ = ours.confirmed("Cam", 12.50, "2027-01-09", 2.4)
  _ = ours.confirmed("Ava", 12.90, "2025-03-01")
  _ = submitted(ours.coach, "Dee", 12.10)
  ours
}

fn names(tab: BrowserTab) -> List<Text> { tab.texts(css("tbody td:first-child")) }

test "a visitor sorts and searches the confirmed times" {
  play(() => {
    _ = school_with_times()
    tab = open_tab("/times")
    expect names(tab) == ["Cam", "Bea", "Ava"]
    expect tab.texts(css("tbody td"))[..7]
      == ["Cam", "100 m", "12.50w", "+2.4 m/s", "Girls Class 2", "Sports Day", "9 Jan 2027"]
    tab.click("Time")
    expect names(tab) == ["Bea", "Cam", "Ava"]
    tab.click("Runner")
    expect names(tab) == ["Ava", "Bea", "Cam"]
    tab.type(css("input[type=search]"), "sports bea")
    wait(2s)
    expect names(tab) == ["Bea"]
  })
}

test "a coach filters all the times, including those that are waiting" {
  play(() => {
    tab = school_with_times().coach.open_tab("/times")
    expect names(tab) == ["Dee", "Cam", "Bea", "Ava"]
    choose(tab, "Class", "Girls Class 2")
    expect names(tab) == ["Dee", "Cam", "Bea"]
    choose(tab, "Status", "Waiting")
    expect names(tab) == ["Dee"]
    choose(tab, "Event", "200 m")
    expect tab.count(css(".row-link")) == 0
  })
}

test "a search that's far longer than the page would send is refused" {
  play(() => {
    long = List.filled_by(2_000, i => "status:{i} ").join(",")
    query = each(Query { search: long }, Query { filter: long }, Query { sort: long })
    expect anonymous().send(Server.results.search(query)) fails e
      and e.message == "That search is too long."
  })
}

test "the longest name and meet can be searched for, with every filter chosen" {
  play(() => {
    (coach, name, meet) = (school().coach, "𠮷".repeat(80), "𠀋".repeat(100))
    _ = coach.send(Server.times.submit(Run { ..hundred(runner_id(coach, name), 12.50), meet }))
    chosen = AgeClass.all.map(it => "age_class:{it.name}")
      + Event.all.map(it => "run.event:{it.name}")
      + Status.all.map(it => "status:{it.name}")
    query = Query { search: "{name} {meet}", filter: chosen.join(","), sort: "-run.seconds" }
    expect coach.send(Server.results.search(query)).total == 1
  })
}

fn choose(tab: BrowserTab, filter: Str, option: Str) {
  tab.click(css("button", text: filter))
  tab.click(option)
  tab.press("escape")
}
