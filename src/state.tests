// These tests break each rule in `State.rules` on purpose. The routes never do, so nothing else
// would notice if a rule were weakened or removed.

fn school() -> State {
  var state = State {}
  state.people.put("tess", Person { name: "Tess", role: :teacher, token_hash: "a1" })
  state.students.put("sam", Student { name: "Sam", guardians: ["gil"] })
  state.classes.put("art", Class { name: "Art", period: "1", teacher: "tess" })
  state
}

// Returns whether the rules let this user make this edit to `school()`.
fn is_allowed(user_id: Str, make_edit: fn(edit State)) -> Bool {
  before = school()
  role = if user_id == "office" { office_role } else { 0 }
  var after = copy before, tx = saved_state.fake_tx(user_id, Moment.epoch(), role)
  make_edit(edit after)
  saved_state.run_rules(before, after, edit tx)
  tx.broken_rule is none
}

test "only the office changes the school's records" {
  user = each("office", "tess", "gil", "")
  expect is_allowed(user, state => state.people.remove("tess")) == (user == "office")
  expect is_allowed(user, state => state.students.remove("sam")) == (user == "office")
  expect is_allowed(user, state => state.classes.remove("art")) == (user == "office")
}
