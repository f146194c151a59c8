import calls { Seen }
import test_tabs { BrowserTab, css, open_tab }
import server/scenarios { anonymous, becomes_true }
import ./main { play }
import ./protests
import ./sheets { entered, race_id, sports_day }
import ./decisions

with scenarios, test_tabs

pub fn rows_of(race_page: BrowserTab) -> List<Text> {
  race_page.texts(css("tbody td")).chunks(4).map(cells => cells.join(" · "))
}

test "a time links to its race, which has its details and its times, fastest first" {
  play(() => {
    us = sports_day()
    heat = entered(us.ann, us.heat())
    tab = us.bo.open_tab("/times/{heat[2].id}")
    tab.click("The 10:00 race")
    expect tab.texts(css("h1, dd")) == ["Sports Day, 100 m", "7 Mar 2026", "10:00", "+1.0 m/s"]
    expect rows_of(tab) == [
      "Bea · 12.50 · Girls Class 2 · Waiting",
      "Cai · 12.55 · Girls Class 2 · Waiting",
      "Dee · 13.10 · Girls Class 3 · Waiting",
    ]
  })
}

test "a visitor sees just a race's times that were ever confirmed, and no race until there's one" {
  play(() => {
    us = sports_day()
    heat = entered(us.ann, us.heat())
    (id, cai, bea) = (race_id(heat), heat[0], heat[1])
    (hidden, missing) = (Server.races.open(id), Server.races.open("0123456789abcdef01"))
    expect anonymous().send(hidden) fails e and e.kind is :not_found
    expect anonymous().post_call(hidden).body == anonymous().post_call(missing).body

    us.olga.send(Server.decisions.confirm(Seen.of(bea)))
    us.olga.send(Server.decisions.reject(Seen.of(cai), "She ran out of her lane."))
    visitor = open_tab("/races/{id}", browser: "visitor")
    expect rows_of(visitor) == ["Bea · 12.50 · Girls Class 2 · Confirmed"]
    expect rows_of(us.bo.open_tab("/races/{id}")) == [
      "Bea · 12.50 · Girls Class 2 · Confirmed",
      "Cai · 12.55 · Girls Class 2 · Rejected",
      "Dee · 13.10 · Girls Class 3 · Waiting",
    ]

    us.olga.send(Server.decisions.strike_out(protests.look_at(bea), "So did she."))
    expect becomes_true(15s, () => rows_of(visitor) == ["Bea · 12.50 · Girls Class 2 · Struck out"])
  })
}

test "a race goes when its last time is withdrawn" {
  play(() => {
    us = sports_day()
    heat = entered(us.ann, us.heat())
    for shown in heat { us.ann.send(Server.times.withdraw(Seen.of(shown))) }
    expect us.ann.open_tab("/races/{race_id(heat)}").is_visible("That race isn't here.")
  })
}
