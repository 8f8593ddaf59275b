// The recovery set of the stored backups. It's worked out each time and never saved, so it can't be
// out of date.
part proofs/current_set

import ./backups { BackupId }
import ./recovery { Candidate, History, Member }
import ./state { State }

pub type Verdict =
  | found(List<Member>)  // every system, even one that's awaiting, in the order of their names
  | no_backup(system: Text)
  | ran_out(receiver: Text, sender: Text)

// It's empty if there's no set.
pub fn Verdict.members(self) -> List<Member> {
  // Pruning, its claims and its rule all call this, so a slip here would hide from them.
  claim if self is :found(members) { identical(result, members) } else { result.is_empty() }

  if self is :found(members) { members } else { [] }
}

// The set's backups, of which an awaiting system has none.
pub fn backups_in(set: [Member]) -> List<BackupId> {
  claim are_backups_in(result, set)

  stored = set.filter(member => not member.is_awaiting())
  stored.map(member => BackupId { system: member.system, number: member.backup.number })
}

pub fn awaiting_in(set: [Member]) -> List<Text> {
  claim are_awaiting_in(result, set)

  set.filter(member => member.is_awaiting()).map(member => member.system)
}

pub fn of(state: State) -> Verdict {
  claim if result is :found(members) { is_recovery_set(state, members) }
  claim every other: List<Member> {
    if state.counts_never_shrink() and is_recovery_set(state, other) {
      result is :found(members)
        and members.size == other.size
        and every at in 0..other.size { other[at].backup.number <= members[at].backup.number }
    }
  }

  // If there's no set, the system that's named has no sound backup, or has run out of them.
  claim if result is :no_backup(system) {
    not state.has_awaiting(system) and not has_sound_backup(state, system)
  }

  claim if result is :ran_out(receiver, sender) and state.counts_never_shrink() {
    has_sound_backup(state, receiver) and has_run_out(histories_of(state), receiver, sender)
  }

  histories = histories_of(state)
  proof counts_grow(state, histories, Map())
  proof sets_are_choices(state, histories, Map())
  prove every history in histories {
    if history.backups.size > 0 and not is_awaiting(state, history.system, Map()) {
      state.has_sound(history.system, history.backups[0].number)
    }
  }

  verdict_on(state, histories, recovery.newest_consistent(histories))
}

// The newest set in which no system's backup has a higher number than `at_most` gives that system.
pub fn within(state: State, at_most: Map<Text, Int>) -> Verdict {
  claim if result is :found(members) {
    is_set_at(state, members, at_most) and fits(members, at_most)
  }

  claim every other: List<Member> {
    if state.counts_never_shrink() and is_set_at(state, other, at_most) and fits(other, at_most) {
      result is :found(members)
        and members.size == other.size
        and every at in 0..other.size { other[at].backup.number <= members[at].backup.number }
    }
  }

  histories = histories_of(state, at_most)
  proof counts_grow(state, histories, at_most)
  proof sets_are_choices(state, histories, at_most)

  var limit = List<Size>()
  for done, history in histories {
    invariant limit.size == done and every at in 0..done {
      limit[at] < histories[at].backups.size and every position, backup in histories[at].backups {
        (position <= limit[at]) == is_allowed(at_most, histories[at].system, backup.number)
      }
    }

    highest = at_most.get(history.system) else return :no_backup(history.system)
    newest = history.backups.find_last_where(backup => backup.number <= highest)
    limit.push(newest else return :no_backup(history.system))
  }

  verdict_on(state, histories, recovery.newest_within(histories, limit), at_most)
}

fn verdict_on(
  state: State,
  histories: [History],
  outcome: recovery.Outcome,
  at_most: Map<Text, Int> = Map(),
) -> Verdict {
  proved require are_histories_at(state, histories, at_most)
  proved require if outcome is :found(choice) { recovery.is_choice(histories, choice) }

  match outcome {
    :found(choice) => {
      members = members_at(histories, choice)
      proof set_is_choice(state, histories, choice, members, at_most)
      :found(members)
    }
    :no_backup(system) => :no_backup(histories[system].system)
    :ran_out(receiver, sender) => :ran_out(histories[receiver].system, histories[sender].system)
  }
}

pub fn members_at(histories: [History], choice: [Size]) -> List<Member> {
  proved require recovery.is_choice(histories, choice)
  claim is_at(histories, choice, result)

  List.filled_by(histories.size, at => {
    Member { system: histories[at].system, backup: histories[at].backups[choice[at]] }
  })
}

// A restore's limits say who is awaiting in it, whatever they've uploaded since.
pub fn histories_of(state: State, at_most: Map<Text, Int> = Map()) -> List<History> {
  claim are_histories_at(state, result, at_most)

  state.systems.all().to_list().map(((system, row)) => {
    is_blank = if at_most.get(system) is some(highest) { highest == 0 } else { row.is_awaiting() }
    if is_blank {
      History { system, backups: [Candidate.blank()] }
    } else {
      history_of(state, system)
    }
  })
}

// The system's sound backups.
pub fn history_of(state: State, system: Str) -> History {
  claim result.system == system
  claim every backup in result.backups { is_sound_candidate(state, system, backup) }
  claim every number: Int {
    if state.has_sound(system, number) {
      any backup in result.backups { backup.number == number }
    }
  }

  claim every later in 0..result.backups.size {
    every earlier in 0..later {
      result.backups[earlier].number < result.backups[later].number
    }
  }

  rows = state.backups.all().under(system).to_list()
  prove every later in 0..rows.size {
    every earlier in 0..later { rows[earlier].0.1 < rows[later].0.1 }
  }

  var backups = List<Candidate>()
  for at, ((_, number), row) in rows {
    invariant every backup in backups { is_sound_candidate(state, system, backup) }
    invariant every backup in backups {
      every left in at..rows.size { backup.number < rows[left].0.1 }
    }

    invariant every done in 0..at {
      not state.has_sound(system, rows[done].0.1)
        or any backup in backups { backup.number == rows[done].0.1 }
    }

    invariant every later in 0..backups.size {
      every earlier in 0..later { backups[earlier].number < backups[later].number }
    }

    if not state.is_sound(system, number, row) { continue }
    backups.push(Candidate { number, counts: row.counts })
  }

  History { system, backups }
}

pub spec fn is_recovery_set(state: State, members: [Member]) -> Bool {
  is_set_at(state, members, Map())
}

// One backup for each system, and none has received more from another than that has sent. Here and
// below, `at_most` only says who is awaiting. It's a restore's limits, or else empty.
pub spec fn is_set_at(state: State, members: [Member], at_most: Map<Text, Int>) -> Bool {
  members.map(member => member.system) == state.systems.entries().map(entry => entry.0)
    and (every member in members { is_candidate(state, member.system, member.backup, at_most) })
    and every receiver in members {
      every sender in members {
        receiver.system == sender.system
          or (receiver.backup.counts.received.get(sender.system) else 0)
            <= (sender.backup.counts.sent.get(receiver.system) else 0)
      }
    }
}

pub spec fn fits(members: [Member], at_most: Map<Text, Int>) -> Bool {
  every member in members { is_allowed(at_most, member.system, member.backup.number) }
}

pub spec fn is_allowed(at_most: Map<Text, Int>, system: Str, number: Int) -> Bool {
  at_most.get(system) is some(highest) and number <= highest
}

pub spec fn is_awaiting(state: State, system: Str, at_most: Map<Text, Int>) -> Bool {
  if at_most.get(system) is some(highest) { highest == 0 } else { state.has_awaiting(system) }
}

pub spec fn is_candidate(
  state: State,
  system: Str,
  backup: Candidate,
  at_most: Map<Text, Int>,
) -> Bool {
  if is_awaiting(state, system, at_most) {
    identical(backup, Candidate.blank())
  } else {
    is_sound_candidate(state, system, backup)
  }
}

// Both lists keep the set's order.
pub spec fn are_backups_in(ids: [BackupId], set: [Member]) -> Bool {
  stored = set.filter(member => member.backup.number != 0)
  ids.size == stored.size and every at, member in stored {
    ids[at].system == member.system and ids[at].number == member.backup.number
  }
}

pub spec fn are_awaiting_in(names: [Text], set: [Member]) -> Bool {
  names == set.filter(member => member.backup.number == 0).map(member => member.system)
}

// It's stored with these counts, and is neither marked damaged nor undone.
pub spec fn is_sound_candidate(state: State, system: Str, backup: Candidate) -> Bool {
  state.backups.row((system, backup.number)) is some(row)
    and state.has_sound(system, backup.number)
    and identical(row.counts, backup.counts)
}

pub spec fn has_sound_backup(state: State, system: Str) -> Bool {
  any number: Int { state.has_sound(system, number) }
}

spec fn has_run_out(histories: [History], receiver: Str, sender: Str) -> Bool {
  any to in 0..histories.size {
    any from in 0..histories.size {
      histories[to].system == receiver
        and histories[from].system == sender
        and recovery.has_run_out(histories, to, from)
    }
  }
}

pub spec fn are_histories_of(state: State, histories: [History]) -> Bool {
  are_histories_at(state, histories, Map())
}

// Each system's sound backups in order, or just the blank one if it's awaiting.
spec fn are_histories_at(state: State, histories: [History], at_most: Map<Text, Int>) -> Bool {
  histories.map(history => history.system) == state.systems.entries().map(entry => entry.0)
    and every history in histories {
      (every backup in history.backups { is_candidate(state, history.system, backup, at_most) })
        and (if is_awaiting(state, history.system, at_most) {
          history.backups.size == 1
        } else {
          every number: Int {
            if state.has_sound(history.system, number) {
              any backup in history.backups { backup.number == number }
            }
          }
        })
        and every later in 0..history.backups.size {
          every earlier in 0..later {
            history.backups[earlier].number < history.backups[later].number
          }
        }
    }
}

// The members are the backups at these positions.
pub spec fn is_at(histories: [History], choice: [Size], members: [Member]) -> Bool {
  choice.size == histories.size
    and members.size == histories.size
    and every at in 0..histories.size {
      choice[at] < histories[at].backups.size
        and members[at].system == histories[at].system
        and identical(members[at].backup, histories[at].backups[choice[at]])
    }
}
