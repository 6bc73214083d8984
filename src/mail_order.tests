// Each person's letters go in the order of the changes, and say when those were made.
import server/scenarios { Checkpoint, checkpoint, kill, set_peer, start, wait }
import ./account { manager }
import ./cover { booking, march_week, post_march, wait_until }
import ./first_day { changing_day }
import ./letters { letter_to }
import ./main { play }
import ./people { doctor }
import ./releasing { releasing }

with scenarios

// The mails that the relay has taken for them, in order.
pub fn letters_to(name: Str, since: Checkpoint) -> List<Text> {
  since.outgoing_calls("MAIL {name.lower_ascii()}@example.com").map(mail => copy mail.body)
}

test "after an outage and a restart, a stand-in's letters come in order, each with its own time" {
  play(() => {
    (mo, _) = (post_march(:ordinary, [8]), doctor("Bo"))
    booked = checkpoint()
    mo.send(booking("Bo", 9))
    expect letter_to("bo", booked).contains("has booked you")
    since = checkpoint()
    set_peer("smtp", :down)
    wait_until("2027-03-01T09:05:00Z")
    mo.send(changing_day("Bo", 9, 10))
    wait(20m)
    mo.send(releasing(march_week(8)))
    wait(20m)
    mo.send(booking("Bo", 11))
    kill()
    start([])
    set_peer("smtp", :ok)
    wait(2h)
    sent = letters_to("Bo", since)
    expect sent.size == 3
    expect sent[0].contains("It's now Wednesday 10 March 2027")
    expect sent[1].contains("has released you from 8–14 Mar 2027")
    expect sent[2].contains("as the stand-in for 8–14 Mar 2027, from Thursday 11 March 2027")
    for i, minute in ["09:05", "09:25", "09:45"] {
      expect sent[i].contains("This change was made on Monday 1 March 2027 at {minute}:")
    }
  })
}

test "a letter that's deferred once holds up that doctor's next, and nobody else's" {
  play(() => {
    (mo, _, _) = (post_march(:ordinary, [8, 15]), doctor("Bo"), doctor("Cy"))
    since = checkpoint()
    set_peer("smtp", :status(451))
    mo.send(booking("Bo", 9))
    wait(5s)
    set_peer("smtp", :ok)
    wait(55s)
    mo.send(changing_day("Bo", 9, 11))
    mo.send(booking("Cy", 15))
    wait(5s)
    expect letters_to("Cy", since).size == 1 and letters_to("Bo", since) == []
    wait(10m)
    sent = letters_to("Bo", since)
    expect sent.size == 2
    expect sent[0].contains("has booked you") and sent[1].contains("It's now Thursday 11 March")
  })
}
