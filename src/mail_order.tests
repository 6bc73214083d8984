// Each person's letters go in the order of the changes, and say when those were made.
import tasks
import server/scenarios { Checkpoint, PeerResponse, checkpoint, kill, set_peer, start, wait }
import ./helpers {
  booking, calling, changing_day, doctor, giving_back, letter_to, letters_to, post_weeks,
  releasing_week, reserve,
}
import ./history
import ./main { play }
import ./season { march_week, march_weeks, wait_until }

with scenarios

test "after an outage and a restart, a stand-in's letters come in order, each with its own time" {
  play(() => {
    (mo, _) = (post_weeks(march_weeks([8]), :ordinary), doctor("Bo"))
    booked = checkpoint()
    mo.send(booking("Bo", 9))
    expect letter_to("Bo", booked).contains("has booked you")
    since = checkpoint()
    set_peer("smtp", :down)
    wait_until("2027-03-01T09:05:00Z")
    mo.send(changing_day("Bo", 9, 10))
    wait(20m)
    mo.send(releasing_week(march_week(8)))
    wait(20m)
    mo.send(booking("Bo", 11))
    kill()
    start([])
    set_peer("smtp", :ok)
    wait(2h)
    sent = letters_to("Bo", since)
    expect sent.size == 3
    expect sent[0].contains("It's now Wednesday 10 March 2027")
    expect sent[1].contains("has released you from 8–14 Mar 2027")
    expect sent[2].contains("as the stand-in for 8–14 Mar 2027, from Thursday 11 March 2027")
    for i, minute in ["09:05", "09:25", "09:45"] {
      expect sent[i].contains("This change was made on Monday 1 March 2027 at {minute}:")
      expect since.outgoing_calls("MAIL bo@")[i].header("date").contains("01 Mar 2027 {minute}:")
    }
  })
}

test "a letter that's deferred once holds up that doctor's next, and nobody else's" {
  play(() => {
    (mo, _, _) = (post_weeks(march_weeks([8, 15]), :ordinary), doctor("Bo"), doctor("Cy"))
    since = checkpoint()
    set_peer("smtp", :status(451))
    mo.send(booking("Bo", 9))
    wait(5s)
    set_peer("smtp", :ok)
    wait(55s)
    mo.send(changing_day("Bo", 9, 11))
    mo.send(booking("Cy", 15))
    wait(5s)
    expect letters_to("Cy", since).size == 1 and letters_to("Bo", since) == []
    wait(10m)
    sent = letters_to("Bo", since)
    expect sent.size == 2
    expect sent[0].contains("has booked you") and sent[1].contains("It's now Thursday 11 March")
  })
}

test "a call's letter that's dropped after an outage doesn't hold up the stand-in's later ones" {
  play(() => {
    (mo, _, _) = (post_weeks(march_weeks([8]), :ordinary), doctor("Bo"), doctor("Cy"))
    since = checkpoint()
    set_peer("smtp", :down)
    mo.send(calling(8))
    wait(10m)
    mo.send(booking("Bo", 9))
    wait(10m)
    mo.send(changing_day("Bo", 9, 10))
    set_peer("smtp", :ok)
    wait(2h)
    sent = letters_to("Bo", since)
    expect sent.size == 2 and letters_to("Cy", since) == []
    expect sent[0].contains("has booked you") and sent[1].contains("It's now Wednesday 10 March")
  })
}

type StandIn = bo | cy
type Relay = down | deferring | refusing | working
type Event = change(StandIn) | give_back | call | relay(Relay) | pause | restart

table Relay.response(self) -> PeerResponse {
  :down      => :down
  :deferring => :status(451)
  :refusing  => :status(552)
  :working   => :ok
}

// A letter that someone should get, by some of its words and the minute of its change.
data Due { to: Text, words: Text, minute: Int }

// Bo and Cy are each booked, given another day and released in turn. Ann gives a week back, which
// mails the manager, and a call for cover mails all three doctors.
test "whatever the relay does, each person gets their letters in the order of the changes" (
  events: [Event; 12],
) {
  set_time_limit(5m)
  play(() => {
    mo = post_weeks(march_weeks([1, 8, 15, 22]), :ordinary)
    (ann, _, _) = (doctor("Ann"), doctor("Bo"), doctor("Cy"))
    since = checkpoint()
    var due = List<Due>(), turns = [0, 0], minute = 0, is_called = false
    for event in [Event.relay(:deferring)] + events[..] {
      minute += if event is :pause { 20 } else { 1 }
      wait_until("2027-03-01T{time_at(minute)}:00Z")
      match event {
        :change(who) => {
          monday = 8 + Int(who) * 7
          (call, words) = match turns[Int(who)] % 3 {
            0 => (booking(who.name, monday), "has booked you")
            1 => (changing_day(who.name, monday, monday + 1), "has changed your first day")
            else => (releasing_week(march_week(monday)), "has released you")
          }

          mo.send(call)
          turns[Int(who)] += 1
          due.push(Due { to: who.name, words, minute })
        }
        :give_back => {
          ann.send(reserve(march_week(22)))
          ann.send(giving_back(ann, march_week(22)))
          due.push(Due { to: "mo", words: "has given back", minute })
        }
        :call => if not is_called {
          mo.send(calling(1))
          is_called = true
          for to in ["ann", "bo", "cy"] { due.push(Due { to, words: "needs a stand-in", minute }) }
        }
        :relay(relay) => set_peer("smtp", relay.response(), optional: true)
        :pause => {}
        :restart => start([])
      }
    }

    set_peer("smtp", :ok, optional: true)
    wait(2h)
    for name in ["ann", "bo", "cy", "mo"] {
      (sent, theirs) = (letters_to(name, since), due.filter(it => it.to == name))
      expect sent.size == theirs.size
      for i, letter in theirs { expect sent[i].contains(letter.words) }
      for i, letter in theirs { expect sent[i].contains("2027 at {time_at(letter.minute)}:") }
    }
  })
}

// The time of day, that many minutes after the scene began.
fn time_at(minute: Int) -> Text {
  "{(9 + minute / 60).zero_pad(2)}:{(minute % 60).zero_pad(2)}"
}

test "letters about changes that are made at once go in the order that the history has them" {
  play(() => {
    (mo, _) = (post_weeks(march_weeks([1, 8, 15]), :ordinary), doctor("Bo"))
    (since, bookings) = (checkpoint(), [2, 9, 16].map(day => booking("Bo", day)))
    simulate(only: [], () => {
      _ = tasks.map_index(3, i => mo.post_call(bookings[i]).status())
    })

    wait(1m)
    (sent, made) = (letters_to("Bo", since), mo.send(Server.history.recent()).reversed())
    expect sent.size == 3
    for i, entry in made { expect sent[i].contains(entry.weeks) }
  })
}
