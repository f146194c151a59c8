import test_tabs { css }
import server/scenarios
import ./main { play }
import ./people { invited }

with scenarios

test "a coach enters a runner, but not twice" with test_tabs {
  play(() => {
    tab = invited("ann").0.open_tab("/")
    for name in ["Tia Brown", " tia  BROWN"] {
      tab.type("Full name", name)
      tab.click("Save runner")
    }

    expect tab.is_visible(
      "Tia Brown is already entered. If this is someone else, add a middle name."
    )
    expect tab.texts(css("tbody td")) == ["Tia Brown", "Girls", "ann"]
  })
}
