// Takes over the letters that an earlier version left unsent.
part of outbox

// That version made a job of every letter at once. This puts any that it left in order.
pub fn line_up_old_letters() {
  database.change(rules.no_caller(), (db, tx) => {
    for member in tx.members.list().items {
      if Letters {}.count_for(tx, member.id) < 2 { continue }
      var left = List<jobs.Job<Letter>>()

      // allow(mass-assignment): a job's letter was written by this server.
      while Letters {}.first_for(tx, member.id) is some(job) {
        Letters {}.cancel(edit tx, job)
        left.push(job)
      }

      for job in left.sorted_by(it => it.added_at) {
        db.outbox.add(edit tx, Letter { ..job.value, changed_at: job.added_at })
      }
    }
  })
}
