// Scenes run the real main on a simulated network, disk and clock. Each starts on 2027-03-01, just
// after 09:00 UTC. `stet eval` looks for `play` here, and the other shared helpers are in helpers/.
import server/scenarios { kill, start }
import ./helpers/accounts { invited, joined, signed_in }  // so that stet eval has them
import ./helpers/filing { file_report, report_of }        // so that stet eval has them

// Starts the server and runs a scene. Its first coordinator is `signed_in("admin")`.
pub fn play(scene: fn()) { scenarios.run(main, settings: usual_settings(), scene) }

pub fn usual_settings() -> List<Text> {
  [
    "ADMIN_EMAIL=admin@example.com",
    "ADMIN_PASSWORD=a-password",
    "SMTP={scenarios.mail_relay_address("smtp")}",
    "MAIL_FROM=app@example.com",
    "SITE_URL=https://app.example",
  ]
}

pub fn restart() {
  kill()
  start([])
}
