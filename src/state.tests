// These tests break each rule in rules.stet on purpose. The mutations never do, so nothing else
// would notice if a rule were weakened or removed.

const start = Moment.epoch()

// Returns whether the rules let `user_id` make this edit.
fn is_allowed(user_id: Str, role: Role = :member, make_edit: fn(edit State)) -> Bool {
  before = State {}
  var after = copy before, tx = saved_state.fake_tx(user_id, start, role.rank())
  make_edit(edit after)
  saved_state.run_rules(before, after, edit tx)
  tx.broken_rule is none
}

test "only staff can set someone else's name" {
  ann = Profile("Ann", "ann@example.com")
  expect is_allowed("ann", db => db.profiles.put("ann", ann))
  expect not is_allowed("bo", db => db.profiles.put("ann", ann))
  expect is_allowed("bo", :staff, db => db.profiles.put("ann", ann))
}

test "nobody changes who two other people know" {
  expect not is_allowed("cy", db => db.contacts.put(("ann", "bo"), start))
}
