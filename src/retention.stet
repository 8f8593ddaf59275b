// Pruning's policy, which says what stays and removes the rest. A sound backup that's newer than
// the set always stays, because another system's next upload may let it in.
part proofs/retention

import json { Json }
import ./backups { BackupId }
import ./current_set
import ./fallback { is_member, is_no_newer, outlasts }
import ./recovery { Candidate, Member }
import ./state { State }

// How many backups may turn out to be damaged, with recovery no worse off for the pruning.
pub type Keep = Int where it >= 0

pub type Seconds = Int where it >= 0

// A sound backup stays for `keep_seconds`, however many are uploaded after it. With `undone`, the
// undone backups are treated as damaged. Without it, they stay unless marked.
pub data Policy is Json { keep_older: Keep, keep_seconds: Seconds = 0, undone: Bool = false }

pub data Pruned is Json { removed: List<BackupId>, more: Bool }

pub fn prune(
  edit state: State,
  members: [Member],
  policy: Policy,
  now: Moment,
  limit: Size,
) -> Pruned {
  proved require are_members(state, members)
  spec keep = policy.keep_older
  spec last_step = fallback.of(old state, members, keep)
  claim every member in members {
    current_set.is_candidate(state, member.system, member.backup, :current)
  }

  // Whichever `keep` backups or fewer are marked next, any set that they would have left is still
  // there, or else a newer one is. So the newest is the same as without this pruning.
  claim every marks: List<BackupId>, set: List<Member> {
    if (old state).counts_never_shrink()
        and marks.size <= keep
        and outlasts(old state, set, marks) {
      any kept: List<Member> { outlasts(state, kept, marks) and is_no_newer(set, kept) }
    }
  }

  // Unless staff ask to keep nothing, no system is left without a backup.
  claim every id: BackupId {
    if keep > 0 and is_stored(old state, id) {
      any left: BackupId { left.system == id.system and is_stored(state, left) }
    }
  }

  // Nor does one that has no sound backup lose any, since any might be the last that can be read.
  claim every id: BackupId {
    if keep > 0
        and is_stored(old state, id)
        and not current_set.has_sound_backup(old state, id.system) {
      is_stored(state, id)
    }
  }

  // However much was uploaded after it, no sound backup goes while it's young.
  claim every id: BackupId {
    if (old state).has_sound(id.system, id.number) and is_young(old state, policy, now, id) {
      is_stored(state, id)
    }
  }

  // A sound backup goes only if its system's member is newer, and an undone one only if it's marked
  // or staff asked.
  claim every system: Text, number: Int {
    if state.backups.row((system, number)) is none {
      may_go(old state, members, policy, system, number)
    }
  }

  // It only removes backups, and leaves the rest as they were.
  claim identical(state.systems, old state.systems)
  claim every key: (Text, Int) {
    state.backups.row(key) is none
      or identical(state.backups.row(key), (old state).backups.row(key))
  }

  // It lists just what it removed, and removes only what the policy lets go.
  claim every id: BackupId {
    result.removed.has(id) == (is_stored(old state, id) and not is_stored(state, id))
  }

  claim every id in result.removed { is_unneeded(old state, members, last_step, policy, now, id) }

  // It removes all of those, or else a full batch, and then says that there's more.
  claim result.more == any id: BackupId {
    is_unneeded(old state, members, last_step, policy, now, id) and is_stored(state, id)
  }

  claim has_no_repeats(result.removed)
  claim result.removed.size <= limit and (result.removed.size == limit or not result.more)

  earliest = fallback.of(state, members, policy.keep_older)
  var unneeded = scrap(state, policy)
  for at, member in members {
    invariant every id in unneeded { state.has_awaiting(id.system) or not is_member(members, id) }

    invariant every id: BackupId {
      unneeded.has(id) == is_unneeded(state, members[..at], earliest, policy, now, id)
    }

    invariant has_no_repeats(unneeded)

    older = outdated(state, member, policy.keep_older, earliest[at].backup.number)
    unneeded.append(old_enough(state, older, policy, now))
  }

  more = unneeded.size > limit
  spec all = unneeded
  unneeded.truncate(limit)

  // The first that was cut off is still there to be removed.
  prove if more {
    is_unneeded(state, members, earliest, policy, now, all[limit]) and not unneeded.has(all[limit])
  }

  for id in unneeded { state.backups.remove((id.system, id.number)) }

  proof sets_remain(old state, state, members, earliest, policy, now)
  proof a_backup_remains(old state, state, members, earliest, policy, now)
  Pruned { removed: unneeded, more }
}

// The backups that count as damaged. Unless staff ask to keep nothing, that leaves out a system
// that has no sound one, since the records don't say which of its backups can still be read.
fn scrap(state: State, policy: Policy) -> List<BackupId> {
  claim every id: BackupId { result.has(id) == is_scrap(state, policy, id) }
  claim has_no_repeats(result)

  var found = List<BackupId>(), with_sound = Set<Text>()
  for row in state.backups.all() {
    invariant every id: BackupId {
      found.has(id)
        == (counts_as_damaged(state, policy, id)
          and not _rest.rows_left().has((id.system, id.number)))
    }

    invariant every system in with_sound { current_set.has_sound_backup(state, system) }
    invariant every system: Text, number: Int {
      if state.has_sound(system, number) {
        with_sound.has(system) or _rest.rows_left().has((system, number))
      }
    }

    (system, number) = row.key()
    if state.is_sound(system, number, row.value()) {
      with_sound.add(system)
    } else if row.value().is_damaged or policy.undone {
      found.push(BackupId { system, number })
    }
  }

  found.retain(id => policy.keep_older == 0 or with_sound.has(id.system))
  found
}

// The sound backups that are older than this member, apart from the newest `keep` of those, and any
// from number `earliest` on.
fn outdated(state: State, member: Member, keep: Keep, earliest: Int) -> List<BackupId> {
  claim every id: BackupId {
    result.has(id) == is_outdated(state, member, keep, earliest, id)
  }

  claim has_no_repeats(result)

  var older = current_set.sound_backups(state, member.system, member.backup.number - 1)

  // So counting from the list's end is counting the stored backups in between.
  prove lists_older(state, member, older)
  prove every at in 0..older.size {
    sound_between(state, member, older[at].number) == older.size - at - 1
  } by {
    count_is_position(state, member, older, older[at].number, at + 1)
  }

  older.truncate(max(older.size - keep, 0))
  older.retain(backup => backup.number < earliest)
  older.map(backup => BackupId { system: member.system, number: backup.number })
}

fn old_enough(
  state: State,
  take ids: List<BackupId>,
  policy: Policy,
  now: Moment,
) -> List<BackupId> {
  claim every id: BackupId {
    result.has(id) == ((old ids).has(id) and not is_young(state, policy, now, id))
  }

  claim if has_no_repeats(old ids) { has_no_repeats(result) }

  // 0 keeps nothing extra, even if the clock has been set back and an age is negative.
  if policy.keep_seconds == 0 { return ids }

  ids.filter(id => {
    row = state.backups.get((id.system, id.number)) else panic("an outdated backup is stored")
    (now - row.uploaded_at).seconds() >= policy.keep_seconds
  })
}

// They're a recovery set, or else there's none to be had.
spec fn are_members(state: State, members: [Member]) -> Bool {
  if not members.is_empty() { return current_set.is_recovery_set(state, members, :current) }
  every set: List<Member> {
    if state.counts_never_shrink() and current_set.is_recovery_set(state, set, :current) {
      set.is_empty()
    }
  }
}

spec fn may_go(state: State, members: [Member], policy: Policy, system: Str, number: Int) -> Bool {
  row = state.backups.row((system, number)) else return true
  if row.is_damaged { return true }
  if state.has_undone(system, number) { return policy.undone }
  any member in members { member.system == system and number < member.backup.number }
}

spec fn is_unneeded(
  state: State,
  members: [Member],
  earliest: [Member],
  policy: Policy,
  now: Moment,
  id: BackupId,
) -> Bool {
  if is_scrap(state, policy, id) { return true }
  not is_young(state, policy, now, id) and any at in 0..min(members.size, earliest.size) {
    is_outdated(state, members[at], policy.keep_older, earliest[at].backup.number, id)
  }
}

// It was uploaded later than `keep_seconds` ago, and that isn't 0.
spec fn is_young(state: State, policy: Policy, now: Moment, id: BackupId) -> Bool {
  policy.keep_seconds > 0
    and state.backups.row((id.system, id.number)) is some(row)
    and row.uploaded_at.micros() > now.micros() - policy.keep_seconds * 1_000_000
}

spec fn is_scrap(state: State, policy: Policy, id: BackupId) -> Bool {
  counts_as_damaged(state, policy, id)
    and (policy.keep_older == 0 or current_set.has_sound_backup(state, id.system))
}

// It's older than the member and than `earliest`, and at least `keep` sound backups lie between it
// and the member.
spec fn is_outdated(state: State, member: Member, keep: Int, earliest: Int, id: BackupId) -> Bool {
  id.system == member.system
    and state.has_sound(id.system, id.number)
    and id.number < min(member.backup.number, earliest)
    and sound_between(state, member, id.number) >= keep
}

spec fn sound_between(state: State, member: Member, after: Int) -> Int {
  decreases max(member.backup.number - after, 0)

  if after + 1 >= member.backup.number { return 0 }
  sound_between(state, member, after + 1)
    + if state.has_sound(member.system, after + 1) { 1 } else { 0 }
}

spec fn is_stored(state: State, id: BackupId) -> Bool {
  state.backups.row((id.system, id.number)) is not none
}

spec fn counts_as_damaged(state: State, policy: Policy, id: BackupId) -> Bool {
  state.backups.row((id.system, id.number)) is some(row)
    and (row.is_damaged or (policy.undone and state.has_undone(id.system, id.number)))
}

spec fn has_no_repeats(ids: [BackupId]) -> Bool {
  every j in 0..ids.size {
    every i in 0..j { ids[i] != ids[j] }
  }
}
