// These tests break each rule on purpose. The mutations never do, so nothing else would notice if a
// rule were weakened or removed.

// Returns whether the rules let this person make the edit. "mo" is the manager.
fn is_allowed(user_id: Str, make_edit: fn(edit State)) -> Bool {
  role: Role = if user_id == "mo" { :manager } else { :doctor }
  var before = State {}
  before.postings.put(20, Posting { kind: :ordinary })
  var after = copy before, tx = saved_state.fake_tx(user_id, Moment.epoch(), role.rank())
  make_edit(edit after)
  saved_state.run_rules(before, after, edit tx)
  tx.broken_rule is none
}

test "only a manager can set someone else's name" {
  expect is_allowed(each("ann", "mo"), db => db.names.put("ann", "Ann"))
  expect not is_allowed("bo", db => db.names.put("ann", "Ann"))
}

test "only a manager posts, marks or withdraws a week" {
  who = each("mo", "ann", "")
  expect is_allowed(who, db => db.postings.put(21, Posting { kind: :hard })) == (who == "mo")
  expect is_allowed(who, db => db.postings.put(20, Posting { kind: :hard })) == (who == "mo")
  expect is_allowed(who, db => db.postings.remove(20)) == (who == "mo")
}
