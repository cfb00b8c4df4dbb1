// Scenes run the real main on a simulated network, disk and clock.
import server/scenarios { TestClient }
import ./scenes { add_season, caseworker, set_example_bands, winter }
import ./scenes { joined }  // so that stet eval has it

// Starts an empty server, with its first admin and a mail relay, and runs a scene.
pub fn play(scene: fn()) {
  settings: [Str] = [
    "ADMIN_EMAIL=admin@example.com",
    "ADMIN_PASSWORD=a-password",
    "SMTP={scenarios.mail_relay_address("smtp")}",
    "MAIL_FROM=app@example.com",
    "SITE_URL=https://app.example",
  ]

  scenarios.run(main, settings: settings, scene)
}

// Starts with the example bands and the winter season, and gives the scene Cara, a caseworker.
pub fn play_winter(scene: fn(TestClient)) {
  play(() => {
    set_example_bands()
    add_season(winter)
    scene(caseworker())
  })
}
