// Scenes run the real main on a simulated network, disk and clock.
import test_tabs { css }
import time
import server/scenarios
import ./account { joined }  // so that stet eval has it
import ./roles

// Starts the server and runs a scene.
pub fn play(scene: fn()) { play_at("https://app.example", scene) }

// Put any settings that the server needs here, as in "LIMIT=5".
pub fn play_at(site_url: Str, scene: fn()) {
  settings: [Str] = [
    "ADMIN_EMAIL=admin@example.com",
    "ADMIN_PASSWORD=a-password",
    "SMTP={scenarios.mail_relay_address("smtp")}",
    "MAIL_FROM=app@example.com",
    "SITE_URL={site_url}",
  ]

  scenarios.run(main, settings: settings, scene)
}

// A time such as "09:30" on the day of a scene, which begins just after 09:00 UTC.
pub fn at(time_of_day: Str) -> Moment {
  time.parse("2027-03-01T{time_of_day}:00Z") else panic("that isn't a time of day")
}

pub fn wait_until(time_of_day: Str) { scenarios.wait(at(time_of_day) - Clock.now()) }

fn heading_behind(link: Str, is_staff: Bool) -> Text {
  match link {
    "Step Out of Line" | "Go to the start" => if is_staff { "Your desk" } else { "Join the line" }
    "Desk" => "Your desk"
    "Log" | "People" => link
    "My ticket" => "Join the line"
    "Screen" => "Now serving"
    "Account" => "Your account"
    else => panic("say where {link} leads")
  }
}

test "every link on every screen leads where it says, for each role" with scenarios, test_tabs {
  set_time_limit(120s)
  role = roles.Role.all[each(0..roles.Role.all.size)]
  address = each("/", "/ticket", "/account", "/desk", "/log", "/people", "/screen", "/code")
  play(() => {
    tab = people.invited("ann", role).0.open_tab(address)
    for link in tab.texts(css("a")) {
      tab.click(link)
      expect tab.texts(css("h1")) == [heading_behind(link, role is not :customer)]
      tab.visit(address)
    }
  })
}
