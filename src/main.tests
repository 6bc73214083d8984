// Scenes run the real main on a simulated network, disk and clock.
import server/scenarios

// Starts the server and runs a scene. It's Monday 1 March 2027, and Mo is the manager.
pub fn play(scene: fn()) {
  settings: [Str] = [
    "ADMIN_EMAIL=mo@example.com",
    "ADMIN_PASSWORD=a-password",
    "SMTP={scenarios.mail_relay_address("smtp")}",
    "MAIL_FROM=app@example.com",
    "SITE_URL=https://app.example",
  ]

  scenarios.run(main, settings: settings, scene)
}
