// The lemmas for the claims in retention.stet.
part of retention

// `older` is the sound backups before the member, in order.
spec fn lists_older(state: State, member: Member, older: [Candidate]) -> Bool {
  (every backup in older {
    backup.number < member.backup.number and state.has_sound(member.system, backup.number)
  })
    and (every number: Int {
      if number < member.backup.number and state.has_sound(member.system, number) {
        any backup in older { backup.number == number }
      }
    })
    and every j in 0..older.size {
      every i in 0..j { older[i].number < older[j].number }
    }
}

// If `next` is where the list passes `after`, the rest of the list is what lies between.
proof fn count_is_position(
  state: State,
  member: Member,
  older: [Candidate],
  after: Int,
  next: Int,
) {
  require lists_older(state, member, older), 0 <= next <= older.size
  require every at in 0..older.size { (older[at].number <= after) == (at < next) }
  decreases max(member.backup.number - after, 0)
  claim sound_between(state, member, after) == older.size - next

  if after + 1 < member.backup.number {
    count_is_position(
      state,
      member,
      older,
      after + 1,
      if state.has_sound(member.system, after + 1) { next + 1 } else { next },
    )
  }
}

// Only removable backups have gone, and nothing else has changed.
spec fn is_pruned(
  before: State,
  after: State,
  members: [Member],
  earliest: [Member],
  policy: Policy,
  now: Moment,
) -> Bool {
  identical(after.systems, before.systems) and every id: BackupId {
    identical(after.backups.row((id.system, id.number)), before.backups.row((id.system, id.number)))
      or (is_removable(before, members, earliest, policy, now, id) and not is_stored(after, id))
  }
}

// Any set that goes no further back than `earliest` is still there.
proof fn sets_remain(
  before: State,
  after: State,
  members: [Member],
  earliest: [Member],
  policy: Policy,
  now: Moment,
) {
  require is_pruned(before, after, members, earliest, policy, now)
  require members.is_empty()
    or (current_set.is_recovery_set(before, members, :current)
      and current_set.is_recovery_set(before, earliest, :current))
  claim every set: List<Member> {
    if current_set.is_recovery_set(before, set, :current)
        and (members.is_empty() or is_no_newer(earliest, set)) {
      current_set.is_recovery_set(after, set, :current)
    }
  } by {
    if current_set.is_recovery_set(before, set, :current)
        and (members.is_empty() or is_no_newer(earliest, set)) {
      prove every member in set {
        before.has_awaiting(member.system)
          or not is_removable(before, members, earliest, policy, now, BackupId {
            system: member.system,
            number: member.backup.number,
          })
      }
    }
  }
}

// A system keeps a sound backup, or else all that it had.
proof fn a_backup_remains(
  before: State,
  after: State,
  members: [Member],
  earliest: [Member],
  policy: Policy,
  now: Moment,
) {
  require is_pruned(before, after, members, earliest, policy, now)
  claim every id: BackupId {
    if policy.keep_older > 0 and is_stored(before, id) {
      any left: BackupId { left.system == id.system and is_stored(after, left) }
    }
  } by {
    if policy.keep_older > 0 and is_stored(before, id) {
      prove every other: BackupId {
        if other.system == id.system and before.has_sound(other.system, other.number) {
          any left: BackupId { left.system == id.system and is_stored(after, left) }
        }
      } by {
        a_sound_one_remains(before, after, members, earliest, policy, now, other)
      }
    }
  }
}

// A sound backup only goes if there's a newer one.
proof fn a_sound_one_remains(
  before: State,
  after: State,
  members: [Member],
  earliest: [Member],
  policy: Policy,
  now: Moment,
  id: BackupId,
) {
  require is_pruned(before, after, members, earliest, policy, now)
  require policy.keep_older > 0, before.has_sound(id.system, id.number)
  decreases Int.max_value() - id.number
  claim any left: BackupId { left.system == id.system and is_stored(after, left) }

  if not is_stored(after, id) {
    prove every member in members {
      if member.system == id.system and sound_between(before, member, id.number) > 0 {
        any left: BackupId { left.system == id.system and is_stored(after, left) }
      }
    } by {
      a_sound_one_remains(before, after, members, earliest, policy, now, BackupId {
        system: id.system,
        number: next_sound(before, member, id.number),
      })
    }
  }
}

spec fn next_sound(state: State, member: Member, after: Int) -> Int {
  decreases max(member.backup.number - after, 0)
  claim if sound_between(state, member, after) > 0 {
    result > after and state.has_sound(member.system, result)
  }

  if after + 1 >= member.backup.number or state.has_sound(member.system, after + 1) {
    return after + 1
  }

  next_sound(state, member, after + 1)
}
