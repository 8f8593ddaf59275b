// Pruning's policy. Two kinds of backup are removable:
// - A damaged one, unless its system has nothing better.
// - A superseded one, which is sound but older than its system's member, unless it's kept as a
//   fallback, as one of the last few, or for being young.
// A sound backup that's newer than the set stays, as another system's next upload may let it in.
part proofs/retention

import json { Json }
import ./backups { BackupId }
import ./current_set
import ./fallback { is_member, is_no_newer, outlasts }
import ./recovery { Candidate, Member }
import ./state { State }

// How many backups may turn out to be damaged, with recovery no worse off for the pruning.
pub type Keep = Int where it >= 0

pub type Seconds = Int where it >= 0

// A sound backup stays for `keep_seconds`, however many are uploaded after it. With `undone`, the
// undone backups are treated as damaged. Without it, they stay unless marked.
pub data Policy is Json { keep_older: Keep, keep_seconds: Seconds = 0, undone: Bool = false }

pub data Pruned is Json { removed: List<BackupId>, more: Bool }

// Removes up to `limit` of the removable backups. These claims are the owner's promises.
pub fn prune(
  edit state: State,
  members: [Member],
  policy: Policy,
  now: Moment,
  limit: Size,
) -> Pruned {
  proved require are_members(state, members)
  spec keep = policy.keep_older

  // Every member stays.
  claim every member in members {
    current_set.is_candidate(state, member.system, member.backup, :current)
  }

  // Whichever `keep` backups or fewer are marked next, any set that they would have left is still
  // there, or else a newer one is. So the newest is the same as without this pruning.
  claim every marks: List<BackupId>, set: List<Member> {
    if (old state).counts_never_shrink()
        and marks.size <= keep
        and outlasts(old state, set, marks) {
      any kept: List<Member> { outlasts(state, kept, marks) and is_no_newer(set, kept) }
    }
  }

  // Unless staff ask to keep nothing, no system is left without a backup.
  claim every id: BackupId {
    if keep > 0 and is_stored(old state, id) {
      any left: BackupId { left.system == id.system and is_stored(state, left) }
    }
  }

  // Nor does one that has no sound backup lose any, since any might be the last that can be read.
  claim every id: BackupId {
    if keep > 0
        and is_stored(old state, id)
        and not current_set.has_sound_backup(old state, id.system) {
      is_stored(state, id)
    }
  }

  // However much was uploaded after it, no sound backup goes while it's young.
  claim every id: BackupId {
    if (old state).has_sound(id.system, id.number) and is_young(old state, policy, now, id) {
      is_stored(state, id)
    }
  }

  // It removes only what the policy lets go, and says whether any of that is left.
  spec last_step = fallback.of(old state, members, keep)
  claim every id in result.removed { is_removable(old state, members, last_step, policy, now, id) }
  claim result.more == any id: BackupId {
    is_removable(old state, members, last_step, policy, now, id) and is_stored(state, id)
  }

  // The reply is a true account of one batch.
  claim is_batch(old state, state, result, limit)

  earliest = fallback.of(state, members, policy.keep_older)
  pruned = remove_batch(edit state, removable(state, members, earliest, policy, now), limit)
  proof sets_remain(old state, state, members, earliest, policy, now)
  proof a_backup_remains(old state, state, members, earliest, policy, now)
  pruned
}

// The damaged backups come first, and then each system's superseded ones. `earliest` is the set
// that's `keep_older` steps back from `members`.
fn removable(
  state: State,
  members: [Member],
  earliest: [Member],
  policy: Policy,
  now: Moment,
) -> List<BackupId> {
  proved require are_members(state, members) and earliest.size == members.size
  claim every id: BackupId {
    result.has(id) == is_removable(state, members, earliest, policy, now, id)
  }

  claim every id in result { state.has_awaiting(id.system) or not is_member(members, id) }
  claim has_no_repeats(result)

  var found = removable_damaged(state, policy)
  for at, member in members {
    invariant every id in found { state.has_awaiting(id.system) or not is_member(members, id) }
    invariant every id: BackupId {
      found.has(id) == is_removable(state, members[..at], earliest, policy, now, id)
    }

    invariant has_no_repeats(found)

    found.append(removable_superseded(state, member, earliest[at].backup.number, policy, now))
  }

  found
}

// Unless staff ask to keep nothing, this leaves out a system that has no sound backup, since the
// records don't say which of its others can still be read.
fn removable_damaged(state: State, policy: Policy) -> List<BackupId> {
  claim every id: BackupId { result.has(id) == is_removable_damaged(state, policy, id) }
  claim has_no_repeats(result)

  var found = List<BackupId>(), with_sound = Set<Text>()
  for row in state.backups.all() {
    invariant every id: BackupId {
      found.has(id)
        == (counts_as_damaged(state, policy, id)
          and not _rest.rows_left().has((id.system, id.number)))
    }

    invariant every system in with_sound { current_set.has_sound_backup(state, system) }
    invariant every system: Text, number: Int {
      if state.has_sound(system, number) {
        with_sound.has(system) or _rest.rows_left().has((system, number))
      }
    }

    (system, number) = row.key()
    if state.is_sound(system, number, row.value()) {
      with_sound.add(system)
    } else if row.value().is_damaged or policy.undone {
      found.push(BackupId { system, number })
    }
  }

  found.retain(id => policy.keep_older == 0 or with_sound.has(id.system))
  found
}

// The sound backups before this member that no part of the policy keeps. `earliest` is the number
// that its system falls back to.
fn removable_superseded(
  state: State,
  member: Member,
  earliest: Int,
  policy: Policy,
  now: Moment,
) -> List<BackupId> {
  claim every id: BackupId {
    result.has(id) == is_removable_superseded(state, member, earliest, policy, now, id)
  }

  claim has_no_repeats(result)

  older = current_set.sound_backups(state, member.system, member.backup.number - 1)

  // So counting from the list's end is counting the stored backups in between.
  prove lists_older(state, member, older)
  prove every at in 0..older.size {
    sound_between(state, member, older[at].number) == older.size - at - 1
  } by {
    count_is_position(state, member, older, older[at].number, at + 1)
  }

  var found = List<BackupId>()
  for at, backup in older {
    invariant every id: BackupId {
      found.has(id)
        == (is_removable_superseded(state, member, earliest, policy, now, id)
          and every left in at..older.size { id.number < older[left].number })
    }

    id = BackupId { system: member.system, number: backup.number }
    is_fallback = backup.number >= earliest
    is_among_last = older.size - at <= policy.keep_older
    if is_fallback or is_among_last or is_kept_for_age(state, policy, now, id) { continue }
    found.push(id)
  }

  found
}

fn is_kept_for_age(state: State, policy: Policy, now: Moment, id: BackupId) -> Bool {
  claim result == is_young(state, policy, now, id)

  // 0 keeps nothing extra, even if the clock has been set back and an age is negative.
  if policy.keep_seconds == 0 { return false }

  row = state.backups.get((id.system, id.number)) else panic("a superseded backup is stored")
  (now - row.uploaded_at).seconds() < policy.keep_seconds
}

// The bookkeeping, which knows nothing of the policy. It removes the first `limit` of these.
fn remove_batch(edit state: State, take ids: List<BackupId>, limit: Size) -> Pruned {
  proved require has_no_repeats(ids) and every id in ids { is_stored(state, id) }
  claim is_batch(old state, state, result, limit)
  claim every id in result.removed { (old ids).has(id) }
  claim result.more == any id in old ids { is_stored(state, id) }

  more = ids.size > limit
  spec all = ids
  ids.truncate(limit)

  // The first that was cut off is still there to be removed.
  prove if more { is_stored(state, all[limit]) and not ids.has(all[limit]) }

  for id in ids { state.backups.remove((id.system, id.number)) }

  Pruned { removed: ids, more }
}

// The terms of the claims, from NOTES.md's words.

// They're a recovery set, or else there's none to be had.
spec fn are_members(state: State, members: [Member]) -> Bool {
  if not members.is_empty() { return current_set.is_recovery_set(state, members, :current) }
  every set: List<Member> {
    if state.counts_never_shrink() and current_set.is_recovery_set(state, set, :current) {
      set.is_empty()
    }
  }
}

spec fn is_removable(
  state: State,
  members: [Member],
  earliest: [Member],
  policy: Policy,
  now: Moment,
  id: BackupId,
) -> Bool {
  is_removable_damaged(state, policy, id) or any at in 0..min(members.size, earliest.size) {
    is_removable_superseded(state, members[at], earliest[at].backup.number, policy, now, id)
  }
}

spec fn is_removable_damaged(state: State, policy: Policy, id: BackupId) -> Bool {
  counts_as_damaged(state, policy, id)
    and (policy.keep_older == 0 or current_set.has_sound_backup(state, id.system))
}

spec fn counts_as_damaged(state: State, policy: Policy, id: BackupId) -> Bool {
  state.backups.row((id.system, id.number)) is some(row)
    and (row.is_damaged or (policy.undone and state.has_undone(id.system, id.number)))
}

// It's older than the member and than `earliest`, at least `keep_older` sound backups lie between
// it and the member, and it isn't young.
spec fn is_removable_superseded(
  state: State,
  member: Member,
  earliest: Int,
  policy: Policy,
  now: Moment,
  id: BackupId,
) -> Bool {
  id.system == member.system
    and state.has_sound(id.system, id.number)
    and id.number < min(member.backup.number, earliest)
    and sound_between(state, member, id.number) >= policy.keep_older
    and not is_young(state, policy, now, id)
}

// It was uploaded later than `keep_seconds` ago, and that isn't 0.
spec fn is_young(state: State, policy: Policy, now: Moment, id: BackupId) -> Bool {
  policy.keep_seconds > 0
    and state.backups.row((id.system, id.number)) is some(row)
    and row.uploaded_at.micros() > now.micros() - policy.keep_seconds * 1_000_000
}

spec fn sound_between(state: State, member: Member, after: Int) -> Int {
  decreases max(member.backup.number - after, 0)

  if after + 1 >= member.backup.number { return 0 }
  sound_between(state, member, after + 1)
    + if state.has_sound(member.system, after + 1) { 1 } else { 0 }
}

// Backups were removed, and nothing else has changed. `removed` lists just those, once each. There
// are at most `limit`, and it's a full batch if there's more.
spec fn is_batch(before: State, after: State, pruned: Pruned, limit: Int) -> Bool {
  identical(after.systems, before.systems)
    and (every key: (Text, Int) {
      after.backups.row(key) is none or identical(after.backups.row(key), before.backups.row(key))
    })
    and (every id: BackupId {
      pruned.removed.has(id) == (is_stored(before, id) and not is_stored(after, id))
    })
    and has_no_repeats(pruned.removed)
    and pruned.removed.size <= limit
    and (pruned.removed.size == limit or not pruned.more)
}

spec fn is_stored(state: State, id: BackupId) -> Bool {
  state.backups.row((id.system, id.number)) is not none
}

spec fn has_no_repeats(ids: [BackupId]) -> Bool {
  every j in 0..ids.size {
    every i in 0..j { ids[i] != ids[j] }
  }
}
