// Scenes run the real main on a simulated network, disk and clock.
import server/scenarios
import ./helpers/accounts { joined }  // so that stet eval has it

// Starts the server and runs a scene.
pub fn play(scene: fn()) { play_beside(scenarios.no_service, scene) }

// The same, with a service of the test's own.
pub fn play_beside(service: concurrent fn(), scene: fn()) {
  settings: [Str] = [
    "ADMIN_EMAIL=admin@example.com",
    "ADMIN_PASSWORD=a-password",
    "SMTP={scenarios.mail_relay_address("smtp")}",
    "MAIL_FROM=app@example.com",
    "SITE_URL=https://app.example",
  ]

  scenarios.run(main, settings: settings, beside: service, scene)
}

// Gives each open tab the time to hear of what other people have done.
pub fn catch_up() { scenarios.wait(3s) }
