// The stored data, and the rules that every change to it has to pass.
import error
import server/attachments
import server/saved_state { Tx }
import server/store
import ./backups { BackupId }
import ./counts { Count, Counts }
import ./current_set
import ./resend { Resend }

pub const max_systems = 50
pub const max_backups_per_system = 2_000

// Names go into paths and into lists of counts, so they have no punctuation that those use.
pub type SystemName = Text
  where is_system_name(it), "must be 1 to 64 lowercase letters, digits, hyphens or underscores"

fn is_system_name(text: Str) -> Bool {
  1 <= text.size <= 64 and text.bytes.all(byte => byte is 'a'..='z' | '0'..='9' | '-' | '_')
}

// `last_number` is that of its latest upload, which may have been pruned since. `undone` has the
// numbers that restores have undone. They're kept here, and not on each backup, so that finishing a
// restore is one small change however many it undoes.
pub data System { key_hash: Text, last_number: Count = 0, undone: List<Span> = [] }

// The numbers above `after`, up to and including `through`.
pub data Span { after: Int, through: Int }

// It has never uploaded, or not since a restore that had it awaiting. Only such a restore undoes
// from the very first number.
pub fn System.is_awaiting(self) -> Bool {
  @last_number == 0 or @undone.any(span => span.after == 0 and span.through == @last_number)
}

pub data SystemIndexes { key_hash: store.Index<Text> }

SystemIndexes is store.Indexes<Text, System> {
  fn add_keys(edit self, _name: Text, system: System) { @key_hash.add_unique(system.key_hash) }
}

pub data Backup {
  counts: Frozen<Counts>,
  file: attachments.File,
  uploaded_at: Moment,
  is_damaged: Bool = false,
  restore: Count = 0,  // the last that had finished when the backup was taken
}

// An open restore has the highest number that each system's backup may have, which is 0 for one
// that's awaiting in it. Its set is worked out from those each time, so that it follows marks.
pub type Restore = open(at_most: Map<Text, Int>) | canceled | finished(Restored)

// It's saved, since pruning may remove the backups that it came from.
pub data Restored { members: List<BackupId>, resend: List<Resend>, awaiting: List<Text> = [] }

pub type State {
  pub systems: store.Table<Text, System, store.InMemory, SystemIndexes> = store.Table(),  // by name
  pub backups: store.Table<(Text, Int), Backup> = store.Table(),  // by system and number
  pub restores: store.Table<Int, Restore> = store.Table(),  // by number, from 1
  pub last_finished: Count = 0,  // that restore's number, or 0 for none
}

pub State is store.Tables

pub const database = saved_state.Database<State>.new()

// A sound backup is one that's neither marked damaged nor undone. Only those go into a set.
// `backup` is the row that's stored under this system and number.
pub fn State.is_sound(self, system: Str, number: Int, backup: Backup) -> Bool {
  claim if @backups.row((system, number)) is some(row) and identical(row, backup) {
    result == @has_sound(system, number)
  }

  not backup.is_damaged and not @is_undone(system, number)
}

pub fn State.is_undone(self, system: Str, number: Int) -> Bool {
  claim result == @has_undone(system, number)

  @systems.read(system, row => row.undone.any(span => span.after < number <= span.through)) == true
}

// Whether none of these counts is lower than in the system's latest sound backup. No other binds
// it, since a damaged one's counts may be wrong, and an undone one's are from another history.
pub fn State.counts_carry_on(self, system: Str, counts: Counts) -> Bool {
  claim if @counts_never_shrink() { result == @has_none_higher(system, counts) }

  for row in @backups.all().under(system).reversed() {
    invariant every number: Int {
      if @has_sound(system, number) { _rest.rows_left().has((system, number)) }
    }

    if not @is_sound(system, row.key().1, row.value()) { continue }

    // This is the latest sound backup, so no other has a higher count.
    spec latest = row.key().1
    prove @backups.row((system, latest)) is some(backup) and identical(backup, row.value())
    prove every number: Int {
      if @has_sound(system, number) { number <= latest }
    }

    prove every number: Int {
      if @counts_never_shrink()
          and @backups.row((system, number)) is some(backup)
          and @has_sound(system, number) {
        backup.counts.is_within(row.value().counts)
      }
    }

    return counts.can_follow(row.value().counts)
  }

  true
}

// Only the latest restore can be open, since none opens until the one before has ended.
pub fn State.open_restore(self) -> Int? {
  claim every number: Int {
    if @is_valid() {
      (result == number) == (@restores.row(number) is some(:open(_)))
    }
  }

  latest = @restores.size()
  if @restores.read(latest, restore => restore is :open(_)) == true { latest } else { none }
}

// Whether the system has ever uploaded, or a stored backup has a count for it.
pub fn State.is_in_use(self, name: Str) -> Bool {
  claim if @systems.row(name) is some(system) and system.last_number > 0 { result }
  claim if @has_count_from(name) { result }

  if @systems.get(name) is some(system) and system.last_number > 0 { return true }
  for row in @backups.all() {
    if row.value().counts.sent.has(name) or row.value().counts.received.has(name) { return true }
  }

  false
}

pub spec fn State.has_undone(self, system: Str, number: Int) -> Bool {
  @systems.row(system) is some(row)
    and any span in row.undone { span.after < number and number <= span.through }
}

// A name that isn't registered counts too, so registering it changes nothing here.
pub spec fn State.has_awaiting(self, system: Str) -> Bool {
  row = @systems.row(system) else return true
  row.last_number == 0
    or any span in row.undone { span.after == 0 and span.through == row.last_number }
}

pub spec fn State.has_count_from(self, sender: Str) -> Bool {
  any key: (Text, Int) {
    @backups.row(key) is some(row) and row.counts.received.has(sender)
  }
}

// It's stored, and is neither marked damaged nor undone.
pub spec fn State.has_sound(self, system: Str, number: Int) -> Bool {
  Int.min_value() <= number <= Int.max_value()
    and @backups.row((system, number))?.is_damaged == false
    and not @has_undone(system, number)
}

// No sound backup of the system has a count that's higher than in these.
pub spec fn State.has_none_higher(self, system: Str, counts: Counts) -> Bool {
  every number: Int {
    if @backups.row((system, number)) is some(row) and @has_sound(system, number) {
      row.counts.is_within(counts)
    }
  }
}

// Without this, two consistent sets could each be the newer one for a different system.
pub spec fn State.counts_never_shrink(self) -> Bool {
  every system: Text, earlier: Int, later: Int {
    if earlier < later
        and @backups.row((system, earlier)) is some(first)
        and @has_sound(system, earlier)
        and @backups.row((system, later)) is some(second)
        and @has_sound(system, later) {
      first.counts.is_within(second.counts)
    }
  }
}

// True of a new vault, and after every change.
pub spec fn State.is_valid(self) -> Bool {
  @counts_never_shrink()
    and @has_restores_in_order()
    and @has_no_lost_history()
    and (every sender: Text {
      if @has_count_from(sender) { @systems.row(sender) is not none }
    })
    and every name: Text, number: Int {
      if @backups.row((name, number)) is not none or @has_undone(name, number) {
        @systems.row(name) is some(system) and 1 <= number <= system.last_number
      }
    }
}

// Only the latest can be open, its limits let no later upload in, and `last_finished` is what it
// says.
spec fn State.has_restores_in_order(self) -> Bool {
  (@last_finished == 0 or @restores.row(@last_finished) is some(:finished(_)))
    and every number: Int {
      if @restores.row(number) is some(restore) {
        1 <= number <= @restores.size() and match restore {
          :open(at_most) => number == @restores.size() and every name: Text {
            if at_most.get(name) is some(highest) { highest <= @last_number_of(name) }
          }
          :canceled => true
          :finished(_) => number <= @last_finished
        }
      }
    }
}

// A backup is from a history that a restore undid if it came after that restore's member, or its
// system was awaiting there, and it was taken before the restore finished. None of those is sound,
// so none is in any set.
spec fn State.has_no_lost_history(self) -> Bool {
  every restore: Int, system: Text, number: Int {
    if @restores.row(restore) is some(:finished(restored))
        and (is_after(restored.members, system, number) or restored.awaiting.has(system))
        and @backups.row((system, number)) is some(backup)
        and backup.restore < restore {
      @has_undone(system, number)
    }
  }
}

spec fn is_after(members: [BackupId], system: Str, number: Int) -> Bool {
  any member in members { member.system == system and member.number < number }
}

// A stored backup keeps its file, counts, time and any mark, and a number that's been used, even by
// a backup that was pruned, is never given to another. What's undone stays undone.
pub spec fn State.keeps_history_of(self, before: State) -> Bool {
  (every name: Text, number: Int {
    if @backups.row((name, number)) is some(now) {
      match before.backups.row((name, number)) {
        some(was) => identical(now.file, was.file)
          and identical(now.counts, was.counts)
          and now.uploaded_at == was.uploaded_at
          and now.restore == was.restore
          and (now.is_damaged or not was.is_damaged)
        none => number > before.last_number_of(name)
      }
    }
  })
    and (every name: Text { @last_number_of(name) >= before.last_number_of(name) })
    and every name: Text, number: Int {
      if before.has_undone(name, number) { @has_undone(name, number) }
    }
}

// A restore that has ended stays as it is, an open one keeps its limits, and only finishing one
// undoes a backup.
spec fn State.keeps_restores_of(self, before: State) -> Bool {
  (every number: Int {
    if before.restores.row(number) is some(was) {
      @restores.row(number) is some(now)
        and (identical(now, was) or (was is :open(_) and now is not :open(_)))
    }
  })
    and every name: Text, number: Int {
      if @last_finished == before.last_finished {
        @has_undone(name, number) == before.has_undone(name, number)
      }
    }
}

// Unless a restore finishes, no system becomes awaiting, and one stops just when it uploads.
spec fn State.keeps_awaiting_of(self, before: State) -> Bool {
  @last_finished != before.last_finished or every name: Text {
    @has_awaiting(name) == (before.has_awaiting(name) and not @has_new_backup(before, name))
  }
}

spec fn State.has_new_backup(self, before: State, system: Str) -> Bool {
  any number: Int {
    @backups.row((system, number)) is not none and before.backups.row((system, number)) is none
  }
}

pub spec fn State.last_number_of(self, name: Str) -> Int { @systems.row(name)?.last_number else 0 }

pub proof fn new_state_is_valid() { claim State {}.is_valid() }

pub const system_role = 0
pub const staff_role = 1

// The id that a system signs in with. The prefix keeps it apart from the names of staff.
pub fn caller_id_of(system: Str) -> Text { "system:{system}" }

pub State is saved_state.Stored {
  keeps_files = true

  fn check_caller(self, user: saved_state.AppUser, _now: Moment) {
    hash = user.key_hash else return
    if @systems.find(it => it.key_hash, hash) is none { fail error.new(401, code: "key_revoked") }
  }

  fn rules(before: State, after: State, edit tx: Tx) {
    // A new table won't compile until it's listed here.
    State { systems, backups, restores, last_finished } = after

    same_keys = systems.all_changes(before.systems, (_, was, now) => was?.key_hash == now?.key_hash)
    tx.guard_rule("only staff give out or revoke keys", same_keys or tx.role == staff_role)

    only_unused = systems.all_changes(before.systems, (name, _, now) => {
      now is not none or not before.is_in_use(name)
    })

    tx.guard_rule("a system that's in use is never removed", only_unused)

    added_by_owner = backups.all_changes(before.backups, ((system, _), was, _) => {
      was is not none or (tx.role == system_role and tx.user_id == caller_id_of(system))
    })

    tx.guard_rule("only a system adds its own backups", added_by_owner)

    in_order = backups.all_changes(before.backups, ((system, number), was, now) => {
      added = now else return true
      was is not none
        or (before.systems.get(system)?.last_number == number - 1
          and systems.get(system)?.last_number == number
          and before.counts_carry_on(system, added.counts))
    })

    tx.guard_rule("a new backup has the next number, and no lower count", in_order)

    up_to_date = backups.all_changes(before.backups, (_, was, now) => {
      was is not none or now?.restore == last_finished
    })

    tx.guard_rule("a new backup was taken since the last finished restore", up_to_date)

    only_marked = backups.all_changes(before.backups, (_, was, now) => {
      old_backup = was else return true
      now is none
        or now == old_backup
        or (tx.role == staff_role and now == Backup { ..old_backup, is_damaged: true })
    })

    tx.guard_rule("a backup only changes when staff mark it damaged", only_marked)

    in_turn = restores.all_changes(before.restores, (number, was, now) => match (was, now) {
      (none, some(:open(_))) =>
        before.open_restore() is none and number == before.restores.size() + 1
      (some(:open(_)), some(:canceled | :finished(_))) => true
      else => was == now
    })

    tx.guard_rule("restores open one at a time, and then only end", in_turn)

    same_restores = restores.all_changes(before.restores, (_, was, now) => was == now)
    tx.guard_rule("only staff open or end a restore", same_restores or tx.role == staff_role)

    same_systems =
      systems.all_changes(before.systems, (_, was, now) => (was is none) == (now is none))
    is_free = before.open_restore() is none
    tx.guard_rule("no system comes or goes while a restore is open", same_systems or is_free)

    if not backups.all_changes(before.backups, (_, _, now) => now is not none) {
      tx.guard_rule("only staff remove backups", tx.role == staff_role)

      kept_backups = tx.keeps_rule("no backup is removed while a restore is open", is_free)
      proved require kept_backups

      members = current_set.of(before).members()
      set_remains = members.all(member => {
        member.is_awaiting() or backups.has((member.system, member.backup.number))
      })

      kept_set = tx.keeps_rule("no member of the current set is removed", set_remains)
      proved require kept_set
    }

    if not tx.skips_proof {
      proved require if before.is_valid() { after.is_valid() }
      proved require if before.is_valid() { after.keeps_history_of(before) }
      proved require if before.is_valid() { after.keeps_restores_of(before) }
      proved require if before.is_valid() { after.keeps_awaiting_of(before) }
    }
  }
}
