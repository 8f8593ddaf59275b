// Why the current set is the one that a restore has just finished with. It's still a set, and every
// newer backup has been undone.
part of restores

proof fn set_is_current(before: State, after: State, set: [Member], at_most: Map<Text, Int>) {
  require current_set.is_set_at(before, set, at_most)
  require identical(after.backups, before.backups), undoes_after(before, after, set)
  claim if before.is_valid() {
    current_set.of(after) is :found(now) and is_same_set(now, set)
  }

  if before.is_valid() {
    is_still_a_set(before, after, set, at_most)
    prove after.counts_never_shrink()
    if current_set.of(after) is :found(now) { none_is_newer(before, after, set, now) }
  }
}

proof fn is_still_a_set(before: State, after: State, set: [Member], at_most: Map<Text, Int>) {
  require before.is_valid(), current_set.is_set_at(before, set, at_most)
  require identical(after.backups, before.backups), undoes_after(before, after, set)
  claim current_set.is_recovery_set(after, set)

  current_set.has_distinct_systems(before, set.map(member => member.system))
  prove every member in set {
    current_set.is_candidate(after, member.system, member.backup, Map())
  }
}

proof fn none_is_newer(before: State, after: State, set: [Member], other: [Member]) {
  require before.is_valid(),
    identical(after.backups, before.backups),
    undoes_after(before, after, set)
  require current_set.is_recovery_set(after, set), current_set.is_recovery_set(after, other)
  claim fallback.is_no_newer(other, set)
}
