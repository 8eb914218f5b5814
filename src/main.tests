// Scenes run the real main on a simulated network, disk and clock.
import time
import server/scenarios
import ./account { joined }  // so that stet eval has it

// Starts the server and runs a scene.
pub fn play(scene: fn()) { play_at("https://app.example", scene) }

// Put any settings that the server needs here, as in "LIMIT=5".
pub fn play_at(site_url: Str, scene: fn()) {
  settings: [Str] = [
    "ADMIN_EMAIL=admin@example.com",
    "ADMIN_PASSWORD=a-password",
    "SMTP={scenarios.mail_relay_address("smtp")}",
    "MAIL_FROM=app@example.com",
    "SITE_URL={site_url}",
  ]

  scenarios.run(main, settings: settings, scene)
}

// A time such as "09:30" on the day of a scene, which begins just after 09:00 UTC.
pub fn at(time_of_day: Str) -> Moment {
  time.parse("2027-03-01T{time_of_day}:00Z") else panic("that isn't a time of day")
}

pub fn wait_until(time_of_day: Str) { scenarios.wait(at(time_of_day) - Clock.now()) }
