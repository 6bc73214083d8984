// mail_order.tests has the scenes for letters that this version queues.
import tasks
import server/scenarios { checkpoint, set_peer, start, wait }
import ./helpers { letters_to }
import ./main { scene_settings, upgraded_main }

with scenarios

// An earlier version made a job of each letter at once, and didn't save its time.
pub fn leave_old_letters() {
  for text in ["First.", "Second.", "Third."] {
    database.change(rules.no_caller(), (_, tx) => {
      to_id = tx.members.list().items[0].id
      Letters {}.add(edit tx, to_id, Letter { to_id, subject: "News", text })
    })

    _ = tasks.sleep(1s)
  }
}

test "letters that an earlier version left are sent in order too, each with its own time" {
  given = scene_settings()
  scenarios.run(upgraded_main, autostart: false, settings: given.map(it => it[..]), () => {
    since = checkpoint()
    set_peer("smtp", :status(451))
    start([])
    wait(30s)
    expect since.outgoing_calls("RCPT mo@example.com").size == 1
    set_peer("smtp", :ok)
    wait(10m)
    sent = letters_to("Mo", since)
    expect sent.map(it => it.lines()[0]) == ["First.", "Second.", "Third."]
    for i, letter in sent { expect letter.contains("1 March 2027 at 09:00:0{i} ") }
  })
}
