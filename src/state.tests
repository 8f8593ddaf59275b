// These tests break each rule in `State.rules` on purpose. The routes never do, so nothing else
// would notice if a rule were weakened or removed.
import ./counts { Count }

fn example() -> State {
  var state = State {}
  for name in ["a", "b"] { state.systems.insert(name, System { key_hash: name }) }
  add(edit state, "a", 1, sending(5))
  add(edit state, "b", 1, Backup { ..unsent(), is_damaged: true })
  add(edit state, "b", 2, unsent())
  state
}

fn unsent() -> Backup { Backup { ..sending(0), counts: Frozen.of(Counts {}) } }

fn sending(count: Count) -> Backup {
  Backup {
    counts: Frozen.of(Counts { sent: Map.of_pairs([("b", count)]) }),
    file: attachments.fake_file("contents"),
    uploaded_at: Moment.epoch(),
  }
}

fn add(edit state: State, system: Str, number: Int, take backup: Backup) {
  state.backups.insert((system, number), backup)
  _ = state.systems.update(system, row => { row.last_number = number })
}

// Returns the rule that this edit of the example breaks, or "" if it's allowed. `who` is "staff" or
// a system's name.
fn broken_rule(who: Str, make_edit: fn(edit State)) -> Text {
  broken_from(example(), who, make_edit)
}

fn broken_from(before: State, who: Str, make_edit: fn(edit State)) -> Text {
  var after = copy before
  var tx = if who == "staff" {
    saved_state.fake_tx("rosa", Moment.epoch(), staff_role)
  } else {
    saved_state.fake_tx(caller_id_of(who), Moment.epoch(), system_role)
  }

  make_edit(edit after)
  saved_state.run_rules(before, after, edit tx)
  if tx.broken_rule is some(broken) { "{broken.text()}" } else { "" }
}

test "only staff give out or revoke keys" {
  rule = "only staff give out or revoke keys"
  name = each("a", "new")
  expect broken_rule("staff", state => state.systems.put(name, System { key_hash: "k" })) == ""
  expect broken_rule("a", state => state.systems.put(name, System { key_hash: "k" })) == rule
}

test "only a system adds its own backups" {
  rule = "only a system adds its own backups"
  expect broken_rule("a", state => add(edit state, "a", 2, sending(5))) == ""
  expect broken_rule(each("b", "staff"), state => add(edit state, "a", 2, sending(5))) == rule
}

test "a new backup has the next number, and no lower count" {
  rule = "a new backup has the next number, and no lower count"
  expect broken_rule("a", state => add(edit state, "a", each(0, 3), sending(5))) == rule
  expect broken_rule("a", state => add(edit state, "a", 2, sending(4))) == rule
  expect broken_rule("a", state => state.backups.insert(("a", 2), sending(5))) == rule
}

test "a backup only changes when staff mark it damaged" {
  rule = "a backup only changes when staff mark it damaged"
  damaged = Backup { ..sending(5), is_damaged: true }
  expect broken_rule("staff", state => state.backups.put(("a", 1), damaged)) == ""
  expect broken_rule("a", state => state.backups.put(("a", 1), damaged)) == rule
  expect broken_rule("staff", state => state.backups.put(("b", 1), unsent())) == rule

  other_file = Backup { ..sending(5), file: attachments.fake_file("other") }
  expect broken_rule("staff", state => state.backups.put(("a", 1), sending(6))) == rule
  expect broken_rule("staff", state => state.backups.put(("a", 1), other_file)) == rule
}

test "only staff remove backups" {
  expect broken_rule("staff", state => state.backups.remove(("b", 1))) == ""
  expect broken_rule("b", state => state.backups.remove(("b", 1))) == "only staff remove backups"
}

test "no member of the current set is removed" {
  rule = "no member of the current set is removed"
  expect broken_rule("staff", state => state.backups.remove(("a", 1))) == rule
  expect broken_rule("staff", state => state.backups.remove(("b", 2))) == rule
}

test "a system that's in use is never removed" {
  rule = "a system that's in use is never removed"
  expect broken_rule("staff", state => state.systems.remove(each("a", "b"))) == rule
}

fn opened() -> Restore { :open(Map.of_pairs([("a", 1), ("b", 2)])) }

fn with_restore(take restore: Restore) -> State {
  var state = example()
  state.restores.insert(1, restore)
  state
}

test "restores open one at a time, and then only end" {
  rule = "restores open one at a time, and then only end"
  (open, canceled) = (with_restore(opened()), with_restore(:canceled))
  expect broken_from(open, "staff", state => state.restores.put(1, :canceled)) == ""
  expect broken_from(open, "staff", state => state.restores.put(1, :open(Map()))) == rule
  expect broken_from(open, "staff", state => state.restores.put(2, opened())) == rule
  expect broken_from(canceled, "staff", state => state.restores.put(2, opened())) == ""
  expect broken_from(canceled, "staff", state => state.restores.put(each(1, 3), opened())) == rule
  expect broken_from(canceled, "staff", state => state.restores.remove(1)) == rule
}

test "only staff open or end a restore" {
  rule = "only staff open or end a restore"
  expect broken_rule("a", state => state.restores.put(1, opened())) == rule
  expect broken_from(with_restore(opened()), "a", state => state.restores.put(1, :canceled)) == rule
}

test "no system comes or goes while a restore is open" {
  rule = "no system comes or goes while a restore is open"
  (open, canceled, new) =
    (with_restore(opened()), with_restore(:canceled), System { key_hash: "k" })
  expect broken_from(open, "staff", state => state.systems.put("c", new)) == rule
  expect broken_from(canceled, "staff", state => state.systems.put("c", new)) == ""
}

test "no backup is removed while a restore is open" {
  rule = "no backup is removed while a restore is open"
  (open, canceled) = (with_restore(opened()), with_restore(:canceled))
  expect broken_from(open, "staff", state => state.backups.remove(("b", 1))) == rule
  expect broken_from(canceled, "staff", state => state.backups.remove(("b", 1))) == ""
}

test "a new backup was taken since the last finished restore" {
  rule = "a new backup was taken since the last finished restore"
  restored = State { ..example(), last_finished: 1 }
  (current, other) =
    (Backup { ..sending(5), restore: 1 }, Backup { ..sending(5), restore: each(0, 2) })
  expect broken_from(restored, "a", state => add(edit state, "a", 2, current)) == ""
  expect broken_from(restored, "a", state => add(edit state, "a", 2, other)) == rule
}
