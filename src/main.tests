// Scenes run the real main on a simulated network, disk and clock.
import server/scenarios
import ./cast { open_salon }
import ./people

// Starts the server and runs a scene. Give this no other parameter, or `stet eval` won't use it,
// and its scenes will have no owner.
pub fn play(scene: fn()) { play_with(autostart: true, scene) }

// Put any settings that the server needs here, as in "LIMIT=5".
pub fn play_with(autostart: Bool = true, scene: fn()) {
  settings: [Str] = [
    "OWNER_EMAIL=owner@example.com",
    "OWNER_PASSWORD=a-password",
    "SMTP={scenarios.mail_relay_address("smtp")}",
    "MAIL_FROM=app@example.com",
    "SITE_URL=https://app.example",
  ]

  scenarios.run(main, autostart: autostart, settings: settings, scene)
}

test "a scene's salon opens with an owner, an apprentice and a stylist" with scenarios {
  play(() => {
    everyone = open_salon().0.client.send(Server.people.list())
    expect everyone.map(it => (it.name, it.role))
      == [("Owner", :owner), ("Ann", :apprentice), ("Sam", :stylist)]
  })
}
