// These call the policy directly. pruning.tests has it behind its route.
import server/attachments
import ./counts { Counts }
import ./state { Backup, System }

const batch_size = 1_000

fn prune_batch(edit state: State, keep: Keep, limit: Size) -> Pruned {
  members = current_set.of(state).members()
  prune(edit state, members, Policy { keep_older: keep }, Moment.epoch(), limit)
}

test "pruning in batches ends where pruning at once does" {
  var state = State {}
  state.systems.insert("a", System { key_hash: "a", last_number: 6 })
  for number in 1..=6 { state.backups.insert(("a", number), backup_with(Counts {})) }
  expect prune_batch(edit state, 1, limit: 2).more and state.backups.size() == 4
  expect not prune_batch(edit state, 1, limit: 2).more
  expect state.backups.all().keys().map(key => key.1) == [5, 6]
}

test "damaged backups that are kept as a last resort aren't more to remove" {
  var state = State {}
  for name in ["a", "b"] {
    state.systems.insert(name, System { key_hash: name, last_number: 3 })
    for number in 1..=3 {
      state.backups.insert((name, number), Backup { ..backup_with(Counts {}), is_damaged: true })
    }
  }

  expect state.backups.update(("a", 1), row => row.is_damaged = false)
  expect prune_batch(edit state, 1, limit: 1).more
  expect not prune_batch(edit state, 1, limit: 1).more
  expect state.backups.all().keys() == [("a", 1), ("b", 1), ("b", 2), ("b", 3)]

  expect state.backups.update(("a", 1), row => row.is_damaged = true)
  expect prune_batch(edit state, 0, limit: 2).more
  expect not prune_batch(edit state, 0, limit: 2).more and state.backups.size() == 0
}

test "a backup is kept until it's exactly keep_seconds old, and isn't more to remove" {
  var state = State {}
  now = Moment.from_seconds(1_000)
  state.systems.insert("a", System { key_hash: "a", last_number: 6 })

  // The clock was set back between some of these.
  for at, age in [60s - 1ms, 60s, -1h, 60s + 1ms, 0s, 1h] {
    state.backups.insert(("a", at + 1), Backup { ..backup_with(Counts {}), uploaded_at: now - age })
  }

  members = current_set.of(state).members()
  pruned = prune(edit state, members, Policy { keep_older: 0, keep_seconds: 60 }, now, limit: 2)
  expect pruned.removed.map(id => id.number) == [2, 4] and not pruned.more

  rest = prune(edit state, members, Policy { keep_older: 0 }, now, batch_size)
  expect rest.removed.map(id => id.number) == [1, 3, 5]
}

const names = ["a", "b", "c"]

type Site = Int where 0 <= it < 3
type Few = Int where 0 <= it <= 3

// One system's next backup, with how many more messages it has exchanged with each of the others.
data Upload { site: Site, sent: [Few; 2], received: [Few; 2], is_damaged: Bool }

// Each system's first backup has no counts, so there's always a set.
fn vault_after(uploads: [Upload]) -> State {
  var state = State {}
  for site, name in names {
    var counts = Counts {}
    own = uploads.filter(each => each.site == site)
    state.systems.insert(name, System { key_hash: name, last_number: own.size + 1 })
    state.backups.insert((name, 1), backup_with(counts))
    for at, next in own {
      for other, peer in names.filter(each => each != name) {
        counts.sent[peer] = counts.sent_to(peer) + next.sent[other]
        counts.received[peer] = counts.received_from(peer) + next.received[other]
      }

      backup = Backup { ..backup_with(counts), is_damaged: next.is_damaged }
      state.backups.insert((name, at + 2), backup)
    }
  }

  state
}

fn backup_with(counts: Counts) -> Backup {
  Backup { counts: Frozen.of(counts), file: attachments.fake_file(), uploaded_at: Moment.epoch() }
}

fn marked(take state: State, member: Member) -> State {
  expect state.backups.update((member.system, member.backup.number), row => row.is_damaged = true)
  state
}

// Only a member's mark changes the set, so this covers every choice of that many backups.
fn expect_same_sets(whole: State, pruned: State, marks: Int) {
  members = current_set.of(whole).members()
  expect current_set.of(pruned).members() == members
  if marks == 0 { return }
  for member in members {
    expect_same_sets(marked(copy whole, member), marked(copy pruned, member), marks - 1)
  }
}

test "after pruning, any keep_older marks give the set that they would have given" (
  uploads: List<Upload>,
  keep: Few,
) {
  whole = vault_after(uploads)
  var pruned = copy whole
  _ = prune_batch(edit pruned, keep, batch_size)
  expect_same_sets(whole, pruned, keep)
}
