// Scenes run the real main on a simulated network, disk and clock.
import time
import server/scenarios { checkpoint, wait }
import ./account { member }  // so that stet eval has it

// Starts the server and runs a scene. Put any settings that the server needs here, as in "LIMIT=5".
pub fn play(scene: fn()) {
  settings: [Str] = [
    "ADMIN_EMAIL=admin@example.com",
    "ADMIN_PASSWORD=a-password",
    "SMTP={scenarios.mail_relay_address("smtp")}",
    "MAIL_FROM=app@example.com",
    "SITE_URL=https://app.example",
  ]

  scenarios.run(main, settings: settings, scene)
}

// A time on the day that a scene starts, which it does just after 9:00.
pub fn today_at(hour: Int, minute: Int) -> Moment {
  (time.parse("2027-03-01T00:00:00Z") else panic("it's a time")) + 1h * hour + 1m * minute
}

pub fn scene_time() -> Moment { Moment.from_ms(checkpoint().at) }

// Waits until a second into that minute.
pub fn wait_until(hour: Int, minute: Int) {
  wait(today_at(hour, minute) + 1s - scene_time(), jumps: 1000)
}
