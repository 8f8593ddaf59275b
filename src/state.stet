// The stored data, and the questions that the vault asks of it. rules.stet has what's checked on
// every change, and invariants.stet has what's proved of every change.
part invariants, rules

import error
import server/attachments
import server/saved_state { Tx }
import server/store
import ./backups { BackupId }
import ./counts { Count, Counts }
import ./current_set
import ./resend { Resend }
import ./scope { blank_number }

pub const max_systems = 50
pub const max_backups_per_system = 2_000

// Names go into paths and into lists of counts, so they have no punctuation that those use.
pub type SystemName = Text
  where is_system_name(it), "must be 1 to 64 lowercase letters, digits, hyphens or underscores"

fn is_system_name(text: Str) -> Bool {
  1 <= text.size <= 64 and text.bytes.all(byte => byte is 'a'..='z' | '0'..='9' | '-' | '_')
}

// `last_number` is that of its latest upload, which may have been pruned since. `undone` has the
// numbers that restores have undone. They're kept here, and not on each backup, so that finishing a
// restore is one small change however many it undoes.
pub data System { key_hash: Text, last_number: Count = 0, undone: List<Span> = [] }

// The numbers above `after`, up to and including `through`.
pub data Span { after: Int, through: Int }

// It has never uploaded, or not since a restore that had it awaiting. Only such a restore undoes
// from the very first number.
pub fn System.is_awaiting(self) -> Bool {
  @last_number == blank_number
    or @undone.any(span => span.after == blank_number and span.through == @last_number)
}

pub data SystemIndexes { key_hash: store.Index<Text> }

SystemIndexes is store.Indexes<Text, System> {
  fn add_keys(edit self, _name: Text, system: System) { @key_hash.add_unique(system.key_hash) }
}

pub data Backup {
  counts: Frozen<Counts>,
  file: attachments.File,
  uploaded_at: Moment,
  is_damaged: Bool = false,
  restore: Count = 0,  // the last that had finished when the backup was taken
}

// An open restore has the highest number that each system's backup may have (see scope.stet). Its
// set is worked out from those each time, so that it follows marks.
pub type Restore = open(at_most: Map<Text, Int>) | canceled | finished(Restored)

// It's saved, since pruning may remove the backups that it came from.
pub data Restored { members: List<BackupId>, resend: List<Resend>, awaiting: List<Text> = [] }

pub type State {
  pub systems: store.Table<Text, System, store.InMemory, SystemIndexes> = store.Table(),  // by name
  pub backups: store.Table<(Text, Int), Backup> = store.Table(),  // by system and number
  pub restores: store.Table<Int, Restore> = store.Table(),  // by number, from 1
  pub last_finished: Count = 0,  // that restore's number, or 0 for none
}

pub State is store.Tables

pub const database = saved_state.Database<State>.new()

// A sound backup is one that's neither marked damaged nor undone. Only those go into a set.
// `backup` is the row that's stored under this system and number.
pub fn State.is_sound(self, system: Str, number: Int, backup: Backup) -> Bool {
  claim if @backups.row((system, number)) is some(row) and identical(row, backup) {
    result == @has_sound(system, number)
  }

  not backup.is_damaged and not @is_undone(system, number)
}

pub fn State.is_undone(self, system: Str, number: Int) -> Bool {
  claim result == @has_undone(system, number)

  @systems.read(system, row => row.undone.any(span => span.after < number <= span.through)) == true
}

// Whether none of these counts is lower than in the system's latest sound backup. No other binds
// it, since a damaged one's counts may be wrong, and an undone one's are from another history.
pub fn State.counts_carry_on(self, system: Str, counts: Counts) -> Bool {
  claim if @counts_never_shrink() { result == @has_none_higher(system, counts) }

  for row in @backups.all().under(system).reversed() {
    invariant every number: Int {
      if @has_sound(system, number) { _rest.rows_left().has((system, number)) }
    }

    if not @is_sound(system, row.key().1, row.value()) { continue }

    // This is the latest sound backup, so no other has a higher count.
    spec latest = row.key().1
    prove @backups.row((system, latest)) is some(backup) and identical(backup, row.value())
    prove every number: Int {
      if @has_sound(system, number) { number <= latest }
    }

    prove every number: Int {
      if @counts_never_shrink()
          and @backups.row((system, number)) is some(backup)
          and @has_sound(system, number) {
        backup.counts.is_within(row.value().counts)
      }
    }

    return counts.can_follow(row.value().counts)
  }

  true
}

// Only the latest restore can be open, since none opens until the one before has ended.
pub fn State.open_restore(self) -> Int? {
  claim every number: Int {
    if @is_valid() {
      (result == number) == (@restores.row(number) is some(:open(_)))
    }
  }

  latest = @restores.size()
  if @restores.read(latest, restore => restore is :open(_)) == true { latest } else { none }
}

// Whether the system has ever uploaded, or a stored backup has a count for it.
pub fn State.is_in_use(self, name: Str) -> Bool {
  claim if @systems.row(name) is some(system) and system.last_number > 0 { result }
  claim if @has_count_from(name) { result }

  if @systems.get(name) is some(system) and system.last_number > 0 { return true }
  for row in @backups.all() {
    if row.value().counts.sent.has(name) or row.value().counts.received.has(name) { return true }
  }

  false
}

// The terms of the claims. Some have a twin above, as `has_undone` has `is_undone`. The twin is the
// code that runs, and its claim says that the two agree. They're written apart on purpose: if a
// claim called the running code, a slip there would change both, and still be proved.

pub spec fn State.has_undone(self, system: Str, number: Int) -> Bool {
  @systems.row(system) is some(row)
    and any span in row.undone { span.after < number and number <= span.through }
}

// A name that isn't registered counts too, so registering it changes nothing here.
pub spec fn State.has_awaiting(self, system: Str) -> Bool {
  row = @systems.row(system) else return true
  row.last_number == 0
    or any span in row.undone { span.after == 0 and span.through == row.last_number }
}

pub spec fn State.has_count_from(self, sender: Str) -> Bool {
  any key: (Text, Int) {
    @backups.row(key) is some(row) and row.counts.received.has(sender)
  }
}

// It's stored, and is neither marked damaged nor undone.
pub spec fn State.has_sound(self, system: Str, number: Int) -> Bool {
  Int.min_value() <= number <= Int.max_value()
    and @backups.row((system, number))?.is_damaged == false
    and not @has_undone(system, number)
}

// No sound backup of the system has a count that's higher than in these.
pub spec fn State.has_none_higher(self, system: Str, counts: Counts) -> Bool {
  every number: Int {
    if @backups.row((system, number)) is some(row) and @has_sound(system, number) {
      row.counts.is_within(counts)
    }
  }
}

pub spec fn State.last_number_of(self, name: Str) -> Int { @systems.row(name)?.last_number else 0 }

pub const system_role = 0
pub const staff_role = 1

// The id that a system signs in with. The prefix keeps it apart from the names of staff.
pub fn caller_id_of(system: Str) -> Text { "system:{system}" }

pub State is saved_state.Stored {
  keeps_files = true

  fn check_caller(self, user: saved_state.AppUser, _now: Moment) {
    hash = user.key_hash else return
    if @systems.find(it => it.key_hash, hash) is none { fail error.new(401, code: "key_revoked") }
  }

  fn rules(before: State, after: State, edit tx: Tx) {
    // A new table won't compile until it's listed here. Give it its rules in rules.stet.
    State { systems: _, backups: _, restores: _, last_finished: _ } = after

    guard_systems(before, after, edit tx)
    guard_backups(before, after, edit tx)
    guard_restores(before, after, edit tx)
    guard_removals(before, after, edit tx)

    if not tx.skips_proof {
      proved require if before.is_valid() { after.is_valid() }
      proved require if before.is_valid() { after.keeps_history_of(before) }
      proved require if before.is_valid() { after.keeps_restores_of(before) }
      proved require if before.is_valid() { after.keeps_awaiting_of(before) }
    }
  }
}
