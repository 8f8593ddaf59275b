// These tests break each rule in `State.rules` on purpose. The routes never do, so nothing else
// would notice if a rule were weakened or removed.

fn example() -> State {
  var state = State {}
  for name in ["a", "b"] { state.systems.insert(name, System { key_hash: name }) }
  state
}

// Returns the rule that this edit of the example breaks, or "" if it's allowed. `who` is "staff" or
// a system's name.
fn broken_rule(who: Str, make_edit: fn(edit State)) -> Text {
  before = example()
  var after = copy before
  var tx = if who == "staff" {
    saved_state.fake_tx("rosa", Moment.epoch(), staff_role)
  } else {
    saved_state.fake_tx(caller_id_of(who), Moment.epoch(), system_role)
  }

  make_edit(edit after)
  saved_state.run_rules(before, after, edit tx)
  if tx.broken_rule is some(broken) { "{broken.text()}" } else { "" }
}

test "only staff give out or revoke keys" {
  rule = "only staff give out or revoke keys"
  name = each("a", "new")
  expect broken_rule("staff", state => state.systems.put(name, System { key_hash: "k" })) == ""
  expect broken_rule("a", state => state.systems.put(name, System { key_hash: "k" })) == rule
}
