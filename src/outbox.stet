// Keeps each person's letters in order, from the change that causes one until the relay takes it.
// Letters have names and addresses in them, so only this module and its parts can read them.
import error
import json { Json }
import smtp
import server/backend { Tx }
import server/jobs
import server/mail
import server/rules
import server/store
import ./access
import ./island_time { date_and_time_at, week_at }
import ./mail_settings { Mailer }
import ./state { database }

part outbox_sending, outbox_upgrade

// A letter with a `call_id` is only sent while that call for cover is open. `changed_at` is set
// when it's queued, and so is only missing from one that an earlier version left.
pub data Letter {
  to_id: Text,
  subject: Text,
  text: Text,
  is_for_managers: Bool = false,
  call_id: Text? = none,
  changed_at: Moment? = none,
}

Letter is Json { is_saved = true }

data Letters {}

Letters is jobs.Queue {
  name = "letters"
  Value = Letter
}

// Jobs run in any order, so only a person's oldest letter is a job, and the rest wait here.
pub type Outbox {
  waiting: store.Table<(Text, Int), Letter> = store.Table(),  // by who it's to, and its number
  next_number: Int = 0,
}

pub Outbox is store.Tables

pub fn Outbox.new() -> Outbox { Outbox {} }

pub fn Outbox.add(edit self, edit tx: Tx, letter: Letter) {
  dated = Letter { ..letter, changed_at: letter.changed_at else tx.now }
  @waiting.put((letter.to_id, @next_number), dated)
  @next_number += 1
  @start_next(edit tx, letter.to_id)
}

// Makes a job of this person's oldest letter, unless they still have one.
fn Outbox.start_next(edit self, edit tx: Tx, to_id: Str) {
  if Letters {}.count_for(tx, to_id) > 0 { return }
  [(key, oldest)] = @waiting.all().under(to_id).limit(1).to_list() else return
  @waiting.remove(key)
  Letters {}.add(edit tx, to_id, oldest)
}
