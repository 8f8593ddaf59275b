// The earlier sets that recovery falls back on when members are marked damaged.
part proofs/fallback

import ./backups { BackupId }
import ./current_set { are_histories_of, is_at, is_recovery_set, members_at }
import ./recovery { History, is_consistent, Member }
import ./state { State }

// The set that's `steps` steps back from `members`. It's empty if that is.
pub fn of(state: State, members: [Member], steps: Int) -> List<Member> {
  proved require steps >= 0 and (members.is_empty() or is_recovery_set(state, members, :current))
  spec has_set = not members.is_empty() and state.counts_never_shrink()
  claim if members.is_empty() {
    result.is_empty()
  } else {
    is_recovery_set(state, result, :current)
  }

  // It takes that many steps, or stops early once no system can go back.
  claim if has_set {
    any taken in 0..steps + 1 {
      is_steps_back(state, members, taken, result) and (taken == steps or is_oldest(state, result))
    }
  }

  // So it takes more marks than that to force any system further back.
  claim every marks: List<BackupId>, set: List<Member> {
    if has_set and marks.size <= steps and outlasts(state, set, marks) {
      is_matched(state, set, marks, result)
    }
  }

  if members.is_empty() { return [] }

  histories = current_set.histories_of(state, :current)
  oldest = recovery.oldest_consistent(histories) else panic("the members are a consistent set")
  var choice = positions_of(state, histories, members)
  proof current_set.counts_grow(state, histories, :current)
  proof current_set.set_is_choice(state, histories, choice, members, :current)

  // It takes one mark to force a system back from `members`, and another for each step.
  prove if has_set { takes_more_marks(state, members, 0) }
  spec var reached = members
  spec var taken = 0
  for step in 0..steps {
    invariant taken == step
    invariant if has_set { is_steps_back(state, members, taken, reached) }
    invariant if has_set { takes_more_marks(state, reached, taken) }

    if choice == oldest { break }
    next = step_back(histories, choice, oldest)
    spec next_set = members_at(histories, next)
    proof is_one_step(
      state,
      histories,
      oldest,
      members_at(histories, oldest),
      choice,
      reached,
      next,
      next_set,
    )
    proof next_mark(state, reached, taken, next_set)
    spec reached = next_set
    spec taken += 1
    choice = next
  }

  last = members_at(histories, choice)
  prove identical(last, reached)
  prove if has_set and taken < steps { is_oldest(state, last) } by {
    is_oldest_set(state, histories, oldest, last)
  }

  last
}

fn positions_of(state: State, histories: [History], members: [Member]) -> List<Size> {
  proved require are_histories_of(state, histories, :current)
    and is_recovery_set(state, members, :current)
  claim is_at(histories, result, members)

  List.filled_by(members.size, at => {
    histories[at].backups.find_where(backup => backup.number == members[at].backup.number)
      else panic("a member is a sound backup")
  })
}

// No consistent set has an older backup for any system than `oldest` has, so a system can go back
// just when it isn't there yet.
fn step_back(histories: [History], from: [Size], oldest: [Size]) -> List<Size> {
  proved require is_consistent(histories, from) and is_consistent(histories, oldest)
  claim is_consistent(histories, result)
  claim if recovery.sends_never_shrink(histories) {
    is_newest_below(histories, from, oldest, result)
  }

  limit: List<Size> = List.filled_by(from.size, at => max(from[at] - 1, oldest[at]))
  :found(choice) =
    recovery.newest_within(histories, limit) else panic("the oldest set is within the limit")
  choice
}

// The terms of the claims, from NOTES.md's words.

spec fn is_steps_back(state: State, from: [Member], steps: Int, to: [Member]) -> Bool {
  decreases max(steps, 0)

  if steps <= 0 { return identical(from, to) }
  any before: List<Member> {
    is_steps_back(state, from, steps - 1, before) and is_step_back(state, before, to)
  }
}

// "The step ends at the newest consistent set that does so."
spec fn is_step_back(state: State, from: [Member], to: [Member]) -> Bool {
  goes_back(state, from, to) and every other: List<Member> {
    if goes_back(state, from, other) { is_no_newer(other, to) }
  }
}

// "Each system takes an older backup if any consistent set has one for it, and the rest stay."
spec fn goes_back(state: State, from: [Member], to: [Member]) -> Bool {
  is_recovery_set(state, to, :current) and every at in 0..to.size {
    if can_go_back(state, from, at) {
      number_at(to, at) < number_at(from, at)
    } else {
      number_at(to, at) == number_at(from, at)
    }
  }
}

spec fn can_go_back(state: State, from: [Member], at: Int) -> Bool {
  any set: List<Member> {
    is_recovery_set(state, set, :current) and number_at(set, at) < number_at(from, at)
  }
}

spec fn is_oldest(state: State, set: [Member]) -> Bool {
  every at in 0..set.size { not can_go_back(state, set, at) }
}

// The marks leave a set that's at least as new as `set`, and goes no further back than `floor`.
pub spec fn is_matched(state: State, set: [Member], marks: [BackupId], floor: [Member]) -> Bool {
  any kept: List<Member> {
    outlasts(state, kept, marks) and is_no_newer(set, kept) and is_no_newer(floor, kept)
  }
}

// It's a recovery set, and would still be one if these backups were marked damaged.
pub spec fn outlasts(state: State, set: [Member], marks: [BackupId]) -> Bool {
  is_recovery_set(state, set, :current) and every mark in marks { not is_member(set, mark) }
}

pub spec fn is_member(members: [Member], id: BackupId) -> Bool {
  any member in members {
    member.system == id.system and member.backup.number == id.number
  }
}

pub spec fn is_no_newer(set: [Member], than: [Member]) -> Bool {
  set.size == than.size
    and every at in 0..set.size { set[at].backup.number <= than[at].backup.number }
}

spec fn number_at(set: [Member], at: Int) -> Int { set.get(at)?.backup.number else 0 }
