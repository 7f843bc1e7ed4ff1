// Scenes run the real main on a simulated network, disk and clock.
import server/http
import server/scenarios
import ./helpers { joined }  // so that stet eval has it

// Starts the server and runs a scene.
pub fn play(scene: fn()) { scenarios.run(main, settings: scene_settings(), scene) }

// The same, on a server that gives closing these limits.
pub fn play_within(closing_limits: http.Options, scene: fn()) {
  scenarios.run(() => {
    serve(closing_limits)
    0
  }, settings: scene_settings(), scene)
}

// Every scene's server has an admin, and sends its mail to a simulated relay.
fn scene_settings() -> List<Text> {
  [
    "ADMIN_EMAIL=admin@example.com",
    "ADMIN_PASSWORD=a-password",
    "SMTP={scenarios.mail_relay_address("smtp")}",
    "MAIL_FROM=app@example.com",
    "SITE_URL=https://app.example",
  ]
}
