// Why the current set is the one that a restore has just finished with. It's still a set, and every
// newer backup has been undone.
part of restores

proof fn set_is_current(before: State, after: State, set: [Member], scope: Scope) {
  require current_set.is_recovery_set(before, set, scope)
  require identical(after.backups, before.backups), undoes_after(before, after, set)
  claim if before.is_valid() {
    current_set.of(after) is :found(now) and is_same_set(now, set)
  }

  if before.is_valid() { is_still_a_set(before, after, set, scope) }
}

proof fn is_still_a_set(before: State, after: State, set: [Member], scope: Scope) {
  require before.is_valid(), current_set.is_recovery_set(before, set, scope)
  require identical(after.backups, before.backups), undoes_after(before, after, set)
  claim current_set.is_recovery_set(after, set, :current)

  current_set.names_are_distinct(before, set.map(member => member.system))
}
