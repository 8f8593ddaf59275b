// Why registering a system leaves the set as it was. No backup has heard from it, so any set from
// before is still one once it has the blank backup, and any from after was one without it.
part of systems

spec fn is_added(before: State, after: State, name: Str) -> Bool {
  identical(after.backups, before.backups)
    and after.systems.differs_only_at(before.systems, name)
    and before.systems.row(name) is none
    and after.systems.row(name) is some(system)
    and system.last_number == 0
    and system.undone.is_empty()
}

// The same backups, for the systems that this vault has.
spec fn carried_to(state: State, set: [Member]) -> [Member] {
  state.systems.entries().map(entry => Member { system: entry.0, backup: backup_of(set, entry.0) })
}

spec fn backup_of(set: [Member], system: Str) -> Candidate {
  if set.find_where(member => member.system == system) is some(at) {
    set[at].backup
  } else {
    Candidate.blank()
  }
}

proof fn carries_forward(before: State, after: State, name: Str, set: [Member]) {
  require before.is_valid(), is_added(before, after, name), is_recovery_set(before, set, :current)
  claim is_recovery_set(after, carried_to(after, set), :current)
}

proof fn carries_back(before: State, after: State, name: Str, set: [Member]) {
  require before.is_valid(), is_added(before, after, name), is_recovery_set(after, set, :current)
  claim is_recovery_set(before, carried_to(before, set), :current)

  prove every kept in carried_to(before, set) {
    any member in set {
      member.system == kept.system and identical(member.backup, kept.backup)
    }
  } by {
    current_set.has_every_system(after, set, :current)
  }
}

proof fn set_is_kept(before: State, after: State, name: Str) {
  require is_added(before, after, name)
  claim if before.is_valid() and current_set.of(before) is :found(was) {
    current_set.of(after) is :found(now) and has_backups_of(now, was) and has_backups_of(was, now)
  }

  if before.is_valid() and current_set.of(before) is :found(was) {
    carries_forward(before, after, name, was)
    prove after.counts_never_shrink()
    if current_set.of(after) is :found(now) {
      carries_back(before, after, name, now)
      same_backups(before, after, name, was, now)
    }
  }
}

// Each is at least as new as the other.
proof fn same_backups(before: State, after: State, name: Str, was: [Member], now: [Member]) {
  require is_added(before, after, name),
    is_recovery_set(before, was, :current),
    is_recovery_set(after, now, :current)
  require fallback.is_no_newer(carried_to(after, was), now),
    fallback.is_no_newer(carried_to(before, now), was)
  claim has_backups_of(now, was) and has_backups_of(was, now)

  current_set.names_are_distinct(before, was.map(member => member.system))
  current_set.names_are_distinct(after, now.map(member => member.system))
}
