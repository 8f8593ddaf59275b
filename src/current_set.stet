// The recovery set of the stored backups, or of those that an open restore allows. It's worked out
// each time and never saved, so it can't be out of date.
part proofs/current_set

import ./backups { BackupId }
import ./recovery { Candidate, History, Member }
import ./scope { Scope }
import ./state { State }

pub type Verdict =
  | found(List<Member>)  // every system, even one that's awaiting, in the order of their names
  | no_backup(system: Text)
  | ran_out(receiver: Text, sender: Text)

// It's empty if there's no set.
pub fn Verdict.members(self) -> List<Member> {
  // Pruning, its claims and its rule all call this, so a slip here would hide from them.
  claim if self is :found(members) { identical(result, members) } else { result.is_empty() }

  if self is :found(members) { members } else { [] }
}

// The set's backups, of which an awaiting system has none.
pub fn backups_in(set: [Member]) -> List<BackupId> {
  claim are_backups_in(result, set)

  stored = set.filter(member => not member.is_awaiting())
  stored.map(member => BackupId { system: member.system, number: member.backup.number })
}

pub fn awaiting_in(set: [Member]) -> List<Text> {
  claim are_awaiting_in(result, set)

  set.filter(member => member.is_awaiting()).map(member => member.system)
}

pub fn of(state: State, scope: Scope = :current) -> Verdict {
  claim if result is :found(members) { is_recovery_set(state, members, scope) }
  claim every other: List<Member> {
    if state.counts_never_shrink() and is_recovery_set(state, other, scope) {
      result is :found(members)
        and members.size == other.size
        and every at in 0..other.size { other[at].backup.number <= members[at].backup.number }
    }
  }

  // If there's no set, the system that's named has no sound backup in scope, or has run out of
  // them.
  claim if result is :no_backup(system) {
    not scope.has_awaiting(state, system) and not has_sound_in_scope(state, system, scope)
  }

  claim if result is :ran_out(receiver, sender) and state.counts_never_shrink() {
    has_sound_in_scope(state, receiver, scope)
      and has_run_out(histories_of(state, scope), receiver, sender)
  }

  histories = histories_of(state, scope)
  proof counts_grow(state, histories, scope)
  proof sets_are_choices(state, histories, scope)
  prove every history in histories {
    if history.backups.size > 0 and not scope.has_awaiting(state, history.system) {
      state.has_sound(history.system, history.backups[0].number)
    }
  }

  match recovery.newest_consistent(histories) {
    :found(choice) => {
      members = members_at(histories, choice)
      proof set_is_choice(state, histories, choice, members, scope)
      :found(members)
    }
    :no_backup(system) => :no_backup(histories[system].system)
    :ran_out(receiver, sender) => :ran_out(histories[receiver].system, histories[sender].system)
  }
}

pub fn members_at(histories: [History], choice: [Size]) -> List<Member> {
  proved require recovery.is_choice(histories, choice)
  claim is_at(histories, choice, result)

  List.filled_by(histories.size, at => {
    Member { system: histories[at].system, backup: histories[at].backups[choice[at]] }
  })
}

pub fn histories_of(state: State, scope: Scope) -> List<History> {
  claim are_histories_of(state, result, scope)

  state.systems.all().to_list().map(((system, _)) => history_of(state, system, scope))
}

fn history_of(state: State, system: Str, scope: Scope) -> History {
  claim result.system == system and is_history(state, result, scope)

  if scope.is_awaiting(state, system) { return History { system, backups: [Candidate.blank()] } }
  highest = scope.limit_for(system) else return History { system, backups: [] }
  History { system, backups: sound_backups(state, system, highest) }
}

// The system's sound backups, from its oldest up to and including number `highest`.
pub fn sound_backups(state: State, system: Str, highest: Int) -> List<Candidate> {
  claim every backup in result {
    is_sound_candidate(state, system, backup) and backup.number <= highest
  }

  claim every number: Int {
    if state.has_sound(system, number) and number <= highest {
      any backup in result { backup.number == number }
    }
  }

  claim are_in_order(result)

  rows = state.backups.all().under(system).to_list()
  prove every later in 0..rows.size {
    every earlier in 0..later { rows[earlier].0.1 < rows[later].0.1 }
  }

  var backups = List<Candidate>()
  for at, ((_, number), row) in rows {
    invariant every backup in backups {
      is_sound_candidate(state, system, backup) and backup.number <= highest
    }

    invariant every backup in backups {
      every left in at..rows.size { backup.number < rows[left].0.1 }
    }

    invariant every done in 0..at {
      rows[done].0.1 > highest
        or not state.has_sound(system, rows[done].0.1)
        or any backup in backups { backup.number == rows[done].0.1 }
    }

    if number > highest or not state.is_sound(system, number, row) { continue }
    backups.push(Candidate { number, counts: row.counts })
  }

  backups
}

// One candidate for each system, and none has received more from another than that has sent.
pub spec fn is_recovery_set(state: State, members: [Member], scope: Scope) -> Bool {
  members.map(member => member.system) == state.systems.entries().map(entry => entry.0)
    and (every member in members { is_candidate(state, member.system, member.backup, scope) })
    and every receiver in members {
      every sender in members {
        receiver.system == sender.system
          or (receiver.backup.counts.received.get(sender.system) else 0)
            <= (sender.backup.counts.sent.get(receiver.system) else 0)
      }
    }
}

// An awaiting system's only candidate is the blank one.
pub spec fn is_candidate(state: State, system: Str, backup: Candidate, scope: Scope) -> Bool {
  if scope.has_awaiting(state, system) {
    identical(backup, Candidate.blank())
  } else {
    is_sound_candidate(state, system, backup) and scope.allows(system, backup.number)
  }
}

// Both lists keep the set's order.
pub spec fn are_backups_in(ids: [BackupId], set: [Member]) -> Bool {
  stored = set.filter(member => not member.is_blank())
  ids.size == stored.size and every at, member in stored {
    ids[at].system == member.system and ids[at].number == member.backup.number
  }
}

pub spec fn are_awaiting_in(names: [Text], set: [Member]) -> Bool {
  names == set.filter(member => member.is_blank()).map(member => member.system)
}

// It's stored with these counts, and is neither marked damaged nor undone.
pub spec fn is_sound_candidate(state: State, system: Str, backup: Candidate) -> Bool {
  state.backups.row((system, backup.number)) is some(row)
    and state.has_sound(system, backup.number)
    and identical(row.counts, backup.counts)
}

pub spec fn has_sound_backup(state: State, system: Str) -> Bool {
  any number: Int { state.has_sound(system, number) }
}

spec fn has_sound_in_scope(state: State, system: Str, scope: Scope) -> Bool {
  any number: Int {
    state.has_sound(system, number) and scope.allows(system, number)
  }
}

spec fn has_run_out(histories: [History], receiver: Str, sender: Str) -> Bool {
  any to in 0..histories.size {
    any from in 0..histories.size {
      histories[to].system == receiver
        and histories[from].system == sender
        and recovery.has_run_out(histories, to, from)
    }
  }
}

pub spec fn are_histories_of(state: State, histories: [History], scope: Scope) -> Bool {
  histories.map(history => history.system) == state.systems.entries().map(entry => entry.0)
    and every history in histories { is_history(state, history, scope) }
}

// It has all of its system's candidates, in order.
spec fn is_history(state: State, history: History, scope: Scope) -> Bool {
  (every backup in history.backups { is_candidate(state, history.system, backup, scope) })
    and are_in_order(history.backups)
    and if scope.has_awaiting(state, history.system) {
      history.backups.size == 1
    } else {
      every number: Int {
        if state.has_sound(history.system, number) and scope.allows(history.system, number) {
          any backup in history.backups { backup.number == number }
        }
      }
    }
}

spec fn are_in_order(backups: [Candidate]) -> Bool {
  every later in 0..backups.size {
    every earlier in 0..later { backups[earlier].number < backups[later].number }
  }
}

// The members are the backups at these positions.
pub spec fn is_at(histories: [History], choice: [Size], members: [Member]) -> Bool {
  choice.size == histories.size
    and members.size == histories.size
    and every at in 0..histories.size {
      choice[at] < histories[at].backups.size
        and members[at].system == histories[at].system
        and identical(members[at].backup, histories[at].backups[choice[at]])
    }
}
