// Scenes run the real main on a simulated network, disk and clock.
import server/scenarios
import ./callers { joined }  // so that stet eval has it

// Starts the server and runs a scene. It begins on Monday 2027-03-01, just after 09:00 UTC.
pub fn play(scene: fn(), zone: Str = "UTC0") {
  settings: [Str] = [
    "ADMIN_EMAIL=clerk@example.com",
    "ADMIN_PASSWORD=a-password",
    "SMTP={scenarios.mail_relay_address("smtp")}",
    "TZ={zone}",
    "MAIL_FROM=app@example.com",
    "SITE_URL=https://app.example",
  ]

  scenarios.run(main, settings: settings, scene)
}
