// These tests break each rule in rules.stet on purpose. The mutations never do, so nothing else
// would notice if a rule were weakened or removed.

const start = Moment.epoch()

// Ann has asked Bo to be her contact, and Cy and Di are contacts already.
fn sample_state() -> State {
  var db = State {}
  for id in ["ann", "bo", "cy", "di"] { db.profiles.put(id, Profile(id, "{id}@example.com")) }
  db.requests.put(("ann", "bo@example.com"), start)
  connect(edit db, "cy", "di")
  db
}

fn connect(edit db: State, one: Str, other: Str) {
  db.contacts.put((one, other), start)
  db.contacts.put((other, one), start)
}

// Returns whether the rules let `user_id` make this edit to the sample.
fn is_allowed(user_id: Str, role: Role = :member, make_edit: fn(edit State)) -> Bool {
  before = sample_state()
  var after = copy before, tx = saved_state.fake_tx(user_id, start, role.rank())
  make_edit(edit after)
  saved_state.run_rules(before, after, edit tx)
  tx.broken_rule is none
}

test "only staff can set someone else's name" {
  ann = Profile("Ann", "ann@example.com")
  expect is_allowed("ann", db => db.profiles.put("ann", ann))
  expect not is_allowed("bo", db => db.profiles.put("ann", ann))
  expect is_allowed("bo", :staff, db => db.profiles.put("ann", ann))
}

test "nobody asks or answers in another's name" {
  expect is_allowed("cy", db => db.requests.put(("cy", "bo@example.com"), start))
  expect not is_allowed("bo", db => db.requests.put(("cy", "bo@example.com"), start))
  expect is_allowed(each("ann", "bo"), db => db.requests.remove(("ann", "bo@example.com")))
  expect not is_allowed("cy", db => db.requests.remove(("ann", "bo@example.com")))
}

test "two people become contacts only when both have agreed" {
  expect is_allowed("bo", db => connect(edit db, "ann", "bo"))
  expect not is_allowed(each("ann", "cy"), db => connect(edit db, "ann", "bo"))
  expect not is_allowed("cy", db => connect(edit db, "ann", "cy"))
  expect not is_allowed("bo", db => {
    db.contacts.remove(("cy", "di"))
    db.contacts.remove(("di", "cy"))
  })
}

test "your contacts have you as a contact" {
  expect not is_allowed("bo", db => db.contacts.put(("bo", "ann"), start))
  expect not is_allowed("cy", db => db.contacts.remove(("cy", "di")))
}
