import test_tabs { css, open_tab }
import server/scenarios { anonymous }
import ../share/sprints { Run }
import ./helpers { confirm, school, submitted }
import ./main { play }
import ./times

with scenarios, test_tabs

test "a runner's page has their bests and records, from the times that count" {
  play(() => {
    ours = school()
    first = ours.confirmed("Tia", 12.90, "2025-03-01")
    _ = ours.confirmed("Tia", 12.50, "2026-03-07")
    _ = ours.confirmed("Tia", 12.10, "2026-12-05", 2.5)
    _ = submitted(ours.coach, "Tia", 12.00)
    _ = ours.confirmed("Kim", 12.40)
    longer = ours.coach.send(Server.times.submit(Run { ..first.run, event: :m200, seconds: 26.00 }))
    confirm(ours.official, longer)

    tab = open_tab("/times/{first.id}")
    tab.click("Tia")
    expect tab.texts(css("dt, dd")) == ["Best 100 m", "12.50", "Best 200 m", "26.00"]
    expect tab.texts(css(".trophy"))
      == ["Girls Class 3, 100 m record", "Girls Class 3, 200 m record"]
    expect tab.texts(css(".row-link")) == ["12.10w", "12.50", "12.90", "26.00"]
    expect not tab.screen().contains("Born")
  })
}

test "a runner has no public page until one of their times is confirmed" {
  play(() => {
    coach = school().coach
    id = submitted(coach, "Tia", 12.00).run.runner_id
    expect anonymous().send(Server.careers.open(id)) fails e and e.kind is :not_found
    expect coach.open_tab("/runners/{id}").is_visible("Born 4 May 2010 (private)")
  })
}
