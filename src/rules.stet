// The rules that are checked on every change, which saves nothing if it breaks one. `State.rules`
// calls each of these groups, and state.tests breaks each rule on purpose.
part of state

fn guard_systems(before: State, after: State, edit tx: Tx) {
  same_keys =
    after.systems.all_changes(before.systems, (_, was, now) => was?.key_hash == now?.key_hash)
  tx.guard_rule("only staff give out or revoke keys", same_keys or tx.role == staff_role)

  only_unused = after.systems.all_changes(before.systems, (name, _, now) => {
    now is not none or not before.is_in_use(name)
  })

  tx.guard_rule("a system that's in use is never removed", only_unused)
}

// These are about adding a backup, or changing one.
fn guard_backups(before: State, after: State, edit tx: Tx) {
  added_by_owner = after.backups.all_changes(before.backups, ((system, _), was, _) => {
    was is not none or (tx.role == system_role and tx.user_id == caller_id_of(system))
  })

  tx.guard_rule("only a system adds its own backups", added_by_owner)

  in_order = after.backups.all_changes(before.backups, ((system, number), was, now) => {
    added = now else return true
    was is not none
      or (before.systems.get(system)?.last_number == number - 1
        and after.systems.get(system)?.last_number == number
        and before.counts_carry_on(system, added.counts))
  })

  tx.guard_rule("a new backup has the next number, and no lower count", in_order)

  up_to_date = after.backups.all_changes(before.backups, (_, was, now) => {
    was is not none or now?.restore == after.last_finished
  })

  tx.guard_rule("a new backup was taken since the last finished restore", up_to_date)

  only_marked = after.backups.all_changes(before.backups, (_, was, now) => {
    old_backup = was else return true
    now is none
      or now == old_backup
      or (tx.role == staff_role and now == Backup { ..old_backup, is_damaged: true })
  })

  tx.guard_rule("a backup only changes when staff mark it damaged", only_marked)
}

fn guard_restores(before: State, after: State, edit tx: Tx) {
  in_turn = after.restores.all_changes(before.restores, (number, was, now) => match (was, now) {
    (none, some(:open(_))) => before.open_restore() is none and number == before.restores.size() + 1
    (some(:open(_)), some(:canceled | :finished(_))) => true
    else => was == now
  })

  tx.guard_rule("restores open one at a time, and then only end", in_turn)

  same_restores = after.restores.all_changes(before.restores, (_, was, now) => was == now)
  tx.guard_rule("only staff open or end a restore", same_restores or tx.role == staff_role)

  same_systems =
    after.systems.all_changes(before.systems, (_, was, now) => (was is none) == (now is none))
  is_free = before.open_restore() is none
  tx.guard_rule("no system comes or goes while a restore is open", same_systems or is_free)
}

// It's inline so that its last two rules are proved of each route, as well as checked.
inline fn guard_removals(before: State, after: State, edit tx: Tx) {
  // Most changes remove no backup, and mustn't pay for the search below.
  if after.backups.all_changes(before.backups, (_, _, now) => now is not none) { return }

  tx.guard_rule("only staff remove backups", tx.role == staff_role)

  is_free = before.open_restore() is none
  kept_backups = tx.keeps_rule("no backup is removed while a restore is open", is_free)
  proved require kept_backups

  members = current_set.of(before).members()
  set_remains = members.all(member => {
    member.is_awaiting() or after.backups.has((member.system, member.backup.number))
  })

  kept_set = tx.keeps_rule("no member of the current set is removed", set_remains)
  proved require kept_set
}
