// Scenes run the real main on a simulated network, disk and clock.
import tasks
import server/scenarios { Reply }

// Starts the server and runs a scene.
pub fn play(scene: fn()) { play_with(autostart: true, scene) }

// Put any settings that the server needs here, as in "LIMIT=5".
pub fn play_with(autostart: Bool, scene: fn()) {
  settings: [Str] = [
    "ADMIN_NAME=Mrs Grant",
    "ADMIN_EMAIL=admin@example.com",
    "ADMIN_PASSWORD=a-password",
    "SMTP={scenarios.mail_relay_address("smtp")}",
    "MAIL_FROM=app@example.com",
    "SITE_URL=https://app.example",
  ]

  scenarios.run(main, autostart: autostart, settings: settings, scene)
}

// How many milliseconds each caller holds back. A scene with no parameters only gets a few orders
// of its tasks, and one that takes these gets another for each value.
type Delay = Int where 0 <= it <= 4
pub data Delays { first: Delay, second: Delay, third: Delay }

// Makes up to three calls together, and returns the status of each.
pub fn at_once(count: Size, delays: Delays, call: concurrent fn(Int) -> Reply) -> List<Int> {
  simulate(only: [], () => tasks.map_index(count, i => {
    _ = tasks.sleep(1ms * [delays.first, delays.second, delays.third][i])
    Int(call(i).status())
  }))
}
