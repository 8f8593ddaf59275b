// What's true of every vault, and of every change to one. `State.rules` has each route prove these,
// and nothing checks them as the server runs.
part of state

// True of a new vault, and after every change.
pub spec fn State.is_valid(self) -> Bool {
  @counts_never_shrink()
    and @has_restores_in_order()
    and @has_no_lost_history()
    and @has_only_registered_senders()
    and @has_only_issued_numbers()
}

// Without this, two consistent sets could each be the newer one for a different system.
pub spec fn State.counts_never_shrink(self) -> Bool {
  every system: Text, earlier: Int, later: Int {
    if earlier < later
        and @backups.row((system, earlier)) is some(first)
        and @has_sound(system, earlier)
        and @backups.row((system, later)) is some(second)
        and @has_sound(system, later) {
      first.counts.is_within(second.counts)
    }
  }
}

// Only the latest can be open, its limits let no later upload in, and `last_finished` is what it
// says.
spec fn State.has_restores_in_order(self) -> Bool {
  (@last_finished == 0 or @restores.row(@last_finished) is some(:finished(_)))
    and every number: Int {
      if @restores.row(number) is some(restore) {
        1 <= number <= @restores.size() and match restore {
          :open(at_most) => number == @restores.size() and every name: Text {
            if at_most.get(name) is some(highest) { highest <= @last_number_of(name) }
          }
          :canceled => true
          :finished(_) => number <= @last_finished
        }
      }
    }
}

// A backup is from a history that a restore undid if it came after that restore's member, or its
// system was awaiting there, and it was taken before the restore finished. None of those is sound,
// so none is in any set.
spec fn State.has_no_lost_history(self) -> Bool {
  every restore: Int, system: Text, number: Int {
    if @restores.row(restore) is some(:finished(restored))
        and (is_after(restored.members, system, number) or restored.awaiting.has(system))
        and @backups.row((system, number)) is some(backup)
        and backup.restore < restore {
      @has_undone(system, number)
    }
  }
}

spec fn is_after(members: [BackupId], system: Str, number: Int) -> Bool {
  any member in members { member.system == system and member.number < number }
}

// No backup has heard from a name that isn't registered. So a new system, which has sent nothing,
// can't disagree with any, and registering it leaves the set as it was.
spec fn State.has_only_registered_senders(self) -> Bool {
  every sender: Text {
    if @has_count_from(sender) { @systems.row(sender) is not none }
  }
}

// Every number that's stored or undone is one that a registered system has been given. So its next
// number is free and isn't undone already, and no backup has the 0 that stands for awaiting.
spec fn State.has_only_issued_numbers(self) -> Bool {
  every name: Text, number: Int {
    if @backups.row((name, number)) is not none or @has_undone(name, number) {
      @systems.row(name) is some(system) and 1 <= number <= system.last_number
    }
  }
}

// A stored backup keeps its file, counts, time and any mark, and a number that's been used, even by
// a backup that was pruned, is never given to another. What's undone stays undone.
pub spec fn State.keeps_history_of(self, before: State) -> Bool {
  (every name: Text, number: Int {
    if @backups.row((name, number)) is some(now) {
      match before.backups.row((name, number)) {
        some(was) => identical(now.file, was.file)
          and identical(now.counts, was.counts)
          and now.uploaded_at == was.uploaded_at
          and now.restore == was.restore
          and (now.is_damaged or not was.is_damaged)
        none => number > before.last_number_of(name)
      }
    }
  })
    and (every name: Text { @last_number_of(name) >= before.last_number_of(name) })
    and every name: Text, number: Int {
      if before.has_undone(name, number) { @has_undone(name, number) }
    }
}

// A restore that has ended stays as it is, an open one keeps its limits, and only finishing one
// undoes a backup.
spec fn State.keeps_restores_of(self, before: State) -> Bool {
  (every number: Int {
    if before.restores.row(number) is some(was) {
      @restores.row(number) is some(now)
        and (identical(now, was) or (was is :open(_) and now is not :open(_)))
    }
  })
    and every name: Text, number: Int {
      if @last_finished == before.last_finished {
        @has_undone(name, number) == before.has_undone(name, number)
      }
    }
}

// Unless a restore finishes, no system becomes awaiting, and one stops just when it uploads.
spec fn State.keeps_awaiting_of(self, before: State) -> Bool {
  @last_finished != before.last_finished or every name: Text {
    @has_awaiting(name) == (before.has_awaiting(name) and not @has_new_backup(before, name))
  }
}

spec fn State.has_new_backup(self, before: State, system: Str) -> Bool {
  any number: Int {
    @backups.row((system, number)) is not none and before.backups.row((system, number)) is none
  }
}
