// Why the search takes the steps that NOTES.md describes, and why K of them are enough for K
// marks.
part of fallback

// The search goes by positions, and the claims by stored backups.

spec fn is_below(choice: [Size], from: [Size], oldest: [Size]) -> Bool {
  choice.size == from.size
    and choice.size == oldest.size
    and every at in 0..choice.size { choice[at] <= max(from[at] - 1, oldest[at]) }
}

spec fn is_newest_below(histories: [History], from: [Size], oldest: [Size], to: [Size]) -> Bool {
  is_below(to, from, oldest) and every other: List<Size> {
    if is_consistent(histories, other) and is_below(other, from, oldest) {
      recovery.is_no_newer(other, to)
    }
  }
}

spec fn is_lowest(histories: [History], oldest: [Size]) -> Bool {
  every other: List<Size> {
    if is_consistent(histories, other) { recovery.is_no_newer(oldest, other) }
  }
}

proof fn same_order(
  state: State,
  histories: [History],
  a: [Size],
  a_set: [Member],
  b: [Size],
  b_set: [Member],
) {
  require are_histories_of(state, histories, :current),
    is_at(histories, a, a_set),
    is_at(histories, b, b_set)
  claim every at in 0..histories.size {
    (a[at] < b[at]) == (number_at(a_set, at) < number_at(b_set, at))
      and (a[at] == b[at]) == (number_at(a_set, at) == number_at(b_set, at))
  }
}

proof fn is_oldest_set(state: State, histories: [History], oldest: [Size], floor: [Member]) {
  require are_histories_of(state, histories, :current), is_at(histories, oldest, floor)
  require is_lowest(histories, oldest)
  claim is_oldest(state, floor)
  claim every set: List<Member> {
    if is_recovery_set(state, set, :current) { is_no_newer(floor, set) }
  }

  current_set.sets_are_choices(state, histories, :current)
}

proof fn is_one_step(
  state: State,
  histories: [History],
  oldest: [Size],
  floor: [Member],
  from: [Size],
  from_set: [Member],
  to: [Size],
  to_set: [Member],
) {
  require are_histories_of(state, histories, :current), is_at(histories, oldest, floor)
  require is_at(histories, from, from_set), is_at(histories, to, to_set)
  require is_consistent(histories, oldest),
    is_recovery_set(state, from_set, :current),
    is_recovery_set(state, to_set, :current)
  claim if is_lowest(histories, oldest) and is_newest_below(histories, from, oldest, to) {
    is_step_back(state, from_set, to_set)
  }

  if is_lowest(histories, oldest) and is_newest_below(histories, from, oldest, to) {
    current_set.sets_are_choices(state, histories, :current)
    is_oldest_set(state, histories, oldest, floor)
    same_order(state, histories, oldest, floor, from, from_set)
    prove every at in 0..from.size { can_go_back(state, from_set, at) == (oldest[at] < from[at]) }
    prove every other: List<Member> {
      if goes_back(state, from_set, other) { is_no_newer(other, to_set) }
    } by {
      if goes_back(state, from_set, other) {
        spec choice = current_set.positions(histories, other)
        same_order(state, histories, choice, other, from, from_set)
        prove is_below(choice, from, oldest)
      }
    }
  }
}

// Take any set that outlasts some marks, and give each system the newer of its backup there and its
// backup at the end of a step. That's a set too, so it can only be ruled out by a mark on the
// step's backup, for a system that can go back. The next step takes that system past the mark, so
// each step needs another.

// Only more than `steps` marks, on these backups or newer ones, can force a system further back.
spec fn takes_more_marks(state: State, floor: [Member], steps: Int) -> Bool {
  every marks: List<BackupId>, set: List<Member> {
    if outlasts(state, set, marks) {
      is_matched(state, set, marks, floor) or marks.count(mark => is_within(floor, mark)) > steps
    }
  }
}

spec fn is_within(floor: [Member], id: BackupId) -> Bool {
  any member in floor {
    member.system == id.system and member.backup.number <= id.number
  }
}

spec fn newer_of(a: [Member], b: [Member]) -> [Member] {
  range_list(0, min(a.size, b.size)).map(at => {
    if a[at].backup.number < b[at].backup.number { b[at] } else { a[at] }
  })
}

proof fn same_systems(state: State, a: [Member], b: [Member]) {
  require is_recovery_set(state, a, :current), is_recovery_set(state, b, :current)
  claim a.size == b.size and every i in 0..a.size {
    every j in 0..b.size { (a[i].system == b[j].system) == (i == j) }
  }
}

proof fn newer_is_a_set(state: State, a: [Member], b: [Member]) {
  require state.counts_never_shrink(),
    is_recovery_set(state, a, :current),
    is_recovery_set(state, b, :current)
  claim is_recovery_set(state, newer_of(a, b), :current)

  same_systems(state, a, b)
  prove every at in 0..a.size {
    a[at].backup.counts.is_within(newer_of(a, b)[at].backup.counts)
      and b[at].backup.counts.is_within(newer_of(a, b)[at].backup.counts)
  }
}

// The mark is on one of `floor`'s members, where `set` has an older backup.
spec fn forces_back(mark: BackupId, floor: [Member], set: [Member]) -> Bool {
  any at in 0..floor.size {
    floor[at].system == mark.system
      and floor[at].backup.number == mark.number
      and number_at(set, at) < mark.number
  }
}

proof fn matched_or_marked(state: State, set: [Member], marks: [BackupId], floor: [Member]) {
  require state.counts_never_shrink(),
    is_recovery_set(state, floor, :current),
    outlasts(state, set, marks)
  claim is_matched(state, set, marks, floor) or any mark in marks { forces_back(mark, floor, set) }

  newer_is_a_set(state, set, floor)
  if not any mark in marks { forces_back(mark, floor, set) } {
    prove outlasts(state, newer_of(set, floor), marks)
  }
}

proof fn next_mark(state: State, from: [Member], steps: Int, to: [Member]) {
  require is_recovery_set(state, from, :current)

  spec is_next = state.counts_never_shrink()
    and takes_more_marks(state, from, steps)
    and is_step_back(state, from, to)
  claim if is_next { takes_more_marks(state, to, steps + 1) }

  prove every marks: List<BackupId>, set: List<Member> {
    if is_next and outlasts(state, set, marks) {
      is_matched(state, set, marks, to) or marks.count(mark => is_within(to, mark)) > steps + 1
    }
  } by {
    if is_next and outlasts(state, set, marks) { passes_a_mark(state, set, marks, from, to) }
  }
}

proof fn passes_a_mark(
  state: State,
  set: [Member],
  marks: [BackupId],
  from: [Member],
  to: [Member],
) {
  require state.counts_never_shrink(), outlasts(state, set, marks)
  require is_recovery_set(state, from, :current), goes_back(state, from, to)
  claim if is_matched(state, set, marks, from) { is_matched(state, set, marks, to) }
  claim is_matched(state, set, marks, to)
    or marks.count(mark => is_within(to, mark)) > marks.count(mark => is_within(from, mark))

  same_systems(state, from, to)
  prove is_no_newer(to, from)
  matched_or_marked(state, set, marks, to)

  count_grows(marks, from, to)
}

proof fn count_grows(marks: [BackupId], from: [Member], to: [Member]) {
  require every mark in marks {
    if is_within(from, mark) { is_within(to, mark) }
  }

  spec growth =
    marks.count(mark => is_within(to, mark)) - marks.count(mark => is_within(from, mark))
  claim growth >= 0
  claim if any mark in marks { is_within(to, mark) and not is_within(from, mark) } { growth > 0 }

  if marks.size > 0 { count_grows(marks[..marks.size - 1], from, to) }
}
