// Scenes run the real main on a simulated network, disk and clock.
import server/scenarios
import ./outbox { leave_old_letters }

// Starts the server and runs a scene. It's Monday 1 March 2027, and Mo is the manager.
pub fn play(scene: fn()) {
  given = scene_settings()
  scenarios.run(main, settings: given.map(it => it[..]), scene)
}

// Finds letters that an earlier version left, each time that it starts.
pub fn upgraded_main() -> u8 {
  save_as_earlier_release() catch e { panic("{e}") }
  main()
}

fn save_as_earlier_release() {
  with saved_state.Store = database.open(state.store_options) {
    people.add_first_manager()
    leave_old_letters()
    database.close()
  }
}

pub fn scene_settings() -> List<Text> {
  [
    "ADMIN_EMAIL=mo@example.com",
    "ADMIN_PASSWORD=a-password",
    "SMTP={scenarios.mail_relay_address("smtp")}",
    "MAIL_FROM=app@example.com",
    "SITE_URL=https://app.example",
  ]
}
