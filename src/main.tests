// Scenes run the real main on a simulated network, disk and clock.
import server/scenarios
import ./account { joined }  // so that stet eval has it

// Starts the server and runs a scene. Put any settings that the server needs here, as in "LIMIT=5".
pub fn play(scene: fn()) {
  settings: [Str] = [
    "ADMIN_EMAIL=admin@example.com",
    "ADMIN_PASSWORD=a-password",
    "SMTP={scenarios.mail_relay_address("smtp")}",
    "MAIL_FROM=app@example.com",
    "SITE_URL=https://app.example",
  ]

  scenarios.run(main, settings: settings, scene)
}

test "the first admin has the name that the settings give" with scenarios {
  settings: [Str] = [
    "ADMIN_NAME=Priya Nair",
    "ADMIN_EMAIL=priya@example.com",
    "ADMIN_PASSWORD=a-password",
  ]
  scenarios.run(main, settings: settings, () => {
    expect account.signed_in("priya").send(Server.account.me()).name == "Priya Nair"
  })
}
