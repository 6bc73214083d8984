// Hands each letter to the relay, if it's still wanted.
part of outbox

// Runs until the server stops. If mail isn't set up, account_mail.stet logs why, and letters wait.
pub fn send_all() {
  mailer = mail_settings.mailer() catch _ { return }
  site_url = mail_settings.site_url() catch _ { return }

  // Even a refusal is tried again, since it may only mean a full mailbox or a spent quota.
  options = jobs.Options { waits: jobs.doubling(1s, 1h), give_up: :not_ever }

  // allow(mass-assignment): a job's letter was written by this server.
  Letters {}.run(
    database,
    :one_peer,
    job => send(mailer, site_url, job),
    (db, tx, sent, _) => db.outbox.start_next(edit tx, sent.to_id),
    options: options,
  )
}

fn send(mailer: Mailer, site_url: Href, job: jobs.Job<Letter>) {
  member = database.members().get(job.value.to_id) else return

  // They may have left while the letter waited.
  if job.value.is_for_managers and not access.gets_managers_mail(member) { return }
  if job.value.call_id is some(id) and not (access.may_stand_in(member) and is_call_open(id)) {
    return
  }

  address = smtp.Address.parse_international(member.name)
    else fail jobs.give_up(error.other("that isn't an email address"))
  link: Href = "{site_url}/weeks"

  // Mail can be overtaken after it leaves, so both its text and its Date give the change's time.
  changed_at = job.value.changed_at else job.added_at
  stamp: Text = "This change was made on {date_and_time_at(changed_at)}."
  message = smtp.Mail {
    sender: smtp.Mailbox { name: "", address: mailer.sender },
    to: [smtp.Mailbox { name: "", address }],
    subject: job.value.subject,
    text: "{job.value.text}\n\n{stamp}\n\n{link}\n",
  }

  jobs.require_sent(
    mail.try_send_smtp(mailer.relay, job.idempotency_key, message, date: changed_at)
  )
}

fn is_call_open(call_id: Str) -> Bool {
  this_week = week_at(Clock.now())
  database.state().cover_calls.all().from(this_week).values().any(call => call.id == call_id)
}
