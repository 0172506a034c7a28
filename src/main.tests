// Scenes run the real main on a simulated network, disk and clock.
import server/scenarios

import ./account { joined, signed_in }  // so that stet eval has them
import ./helpers { change_airport }
import ./showcase { busy_morning, month_later }  // so that stet eval has them

// Put any settings that the server needs here, as in "LIMIT=5".
pub fn server_settings() -> List<Text> {
  [
    "ADMIN_EMAIL=admin@example.com",
    "ADMIN_PASSWORD=a-password",
    "SMTP={scenarios.mail_relay_address("smtp")}",
    "MAIL_FROM=app@example.com",
    "SITE_URL=https://app.example",
  ]
}

// Starts the server and runs a scene, at an airport that's on UTC. `stet eval` needs this to be the
// only function here that does so.
pub fn play(scene: fn()) {
  scenarios.run(main, settings: server_settings(), () => {
    change_airport(it => { it.time_zone = "UTC" })
    scene()
  })
}
