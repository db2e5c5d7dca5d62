// Scenes run the real main on a simulated network, disk and clock.
import server/scenarios
import ./account { joined }  // so that stet eval has it

pub const admin_settings: List<Text> = [
  "ADMIN_EMAIL=admin@example.com", "ADMIN_PASSWORD=a-password",
]

// Starts the server, with an admin, and runs a scene.
pub fn play(scene: fn()) { play_with(admin_settings, scene) }

// Put any settings that the server always needs here, as in "LIMIT=5".
pub fn play_with(more_settings: [Text], scene: fn()) {
  mail: [Str] = [
    "SMTP={scenarios.mail_relay_address("smtp")}",
    "MAIL_FROM=app@example.com",
    "SITE_URL=https://app.example",
  ]

  scenarios.run(main, settings: mail.list() + more_settings.map(it => it[..]), scene)
}
