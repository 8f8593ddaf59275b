// The earlier sets that recovery falls back on when members are marked damaged.
import ./current_set { is_recovery_set }
import ./recovery { History, Member }
import ./state { State }

// The set that's `steps` steps back from `members`. It's empty if that is.
pub fn of(state: State, members: [Member], steps: Int) -> List<Member> {
  if members.is_empty() { return [] }

  histories = current_set.histories_of(state)
  oldest = recovery.oldest_consistent(histories) else panic("the members are a consistent set")
  var choice: List<Size> = List.filled_by(members.size, at => {
    histories[at].backups.find_where(backup => backup.number == members[at].backup.number)
      else panic("a member is a sound backup")
  })

  for _ in 0..steps {
    if choice == oldest { break }
    choice = step_back(histories, choice, oldest)
  }

  current_set.members_at(histories, choice)
}

// No consistent set has an older backup for any system than `oldest` has, so a system can go back
// just when it isn't there yet.
fn step_back(histories: [History], from: [Size], oldest: [Size]) -> List<Size> {
  limit: List<Size> = List.filled_by(from.size, at => max(from[at] - 1, oldest[at]))
  :found(choice) =
    recovery.newest_within(histories, limit) else panic("the oldest set is within the limit")
  choice
}
