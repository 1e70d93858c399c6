// Scenes run the real main on a simulated network, disk and clock.
import server/scenarios { Checkpoint, checkpoint, wait }
import ./scene { Crew }  // so that stet eval has it

// Starts the server and runs a scene. It begins at 3 am in the yard, in the night of February 28.
pub fn play(scene: fn()) { play_on([], scene) }

// The same, on the folder of data that an earlier release left after a scene of its own. This one
// begins two days after the start, and is given that moment.
pub fn play_upgraded(saved: [(Str, [u8])], scene: fn(Checkpoint)) {
  paths = saved.map(file => "data/{file.0}")
  play_on(List.filled_by(saved.size, i => (paths[i][..], saved[i].1)), () => {
    started = checkpoint()
    wait(48h)  // Scenes use the same idempotency keys, so that one's have to expire.
    scene(started)
  })
}

fn play_on(files: [(Str, [u8])], scene: fn()) {
  settings: [Str] = [
    "ADMIN_EMAIL=manager@example.com",
    "ADMIN_PASSWORD=a-password",
    "SMTP={scenarios.mail_relay_address("smtp")}",
    "MAIL_FROM=app@example.com",
    "SITE_URL=https://app.example",
  ]

  scenarios.run(main, settings: settings, files: files, scene)
}
