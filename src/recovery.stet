// Finds the newest backups that agree with one another.
//
// Systems and backups go by position here. A choice is a list with an entry for each history, which
// is the position of the backup that's chosen from it.
import ./counts { Counts }
import ./scope { blank_number }

// A backup that may go into a recovery set. Every search copies these out of the store, so the
// counts are shared with their row.
pub data Candidate { number: Int, counts: Frozen<Counts> }

// One system's candidates, from oldest to newest.
pub data History { system: Text, backups: List<Candidate> }

// One system's place in a set.
pub data Member { system: Text, backup: Candidate }

// A system that's awaiting would come back having sent and received nothing. This stands for that,
// so the others have to agree with it as with any backup.
pub fn Candidate.blank() -> Candidate {
  claim result.number == 0 and result.counts.sent.is_empty() and result.counts.received.is_empty()

  Candidate { number: blank_number, counts: Frozen.of(Counts {}) }
}

pub fn Member.is_awaiting(self) -> Bool {
  claim result == @is_blank()

  @backup.number == blank_number
}

// The claims' term for that. It holds an awaiting system's place, and has no stored backup.
pub spec fn Member.is_blank(self) -> Bool { @backup.number == 0 }

pub type Outcome =
  | found(List<Size>)
  | no_backup(system: Size)
  // Even the receiver's oldest backup has more from the sender than the sender can account for.
  | ran_out(receiver: Size, sender: Size)

pub fn newest_consistent(histories: [History]) -> Outcome {
  claim terminates
  claim if result is :found(choice) { is_consistent(histories, choice) }
  claim every other: List<Size> {
    if sends_never_shrink(histories) and is_consistent(histories, other) {
      result is :found(choice) and is_no_newer(other, choice)
    }
  }

  // If there's no set, the system that's named is really the one in the way.
  claim (result is :no_backup(_)) == histories.any(history => history.backups.is_empty())
  claim if result is :no_backup(system) {
    system < histories.size and histories[system].backups.is_empty()
  }

  claim if result is :ran_out(receiver, sender) {
    receiver < histories.size
      and sender < histories.size
      and if receipts_never_shrink(histories) { has_run_out(histories, receiver, sender) }
  }

  if histories.find_where(history => history.backups.is_empty()) is some(system) {
    return :no_backup(system)
  }

  newest_within(histories, histories.map(history => history.backups.size - 1))
}

// Starts from `limit`, and steps back any system that has received a message that the sender's
// backup hasn't sent. No older backup of the sender has sent it either, so each step is forced.
pub fn newest_within(histories: [History], limit: List<Size>) -> Outcome {
  proved require is_choice(histories, limit)
  claim terminates
  claim result is not :no_backup(_)
  claim if result is :found(choice) {
    is_consistent(histories, choice) and is_no_newer(choice, limit)
  }

  claim every other: List<Size> {
    if sends_never_shrink(histories)
        and is_consistent(histories, other)
        and is_no_newer(other, limit) {
      result is :found(choice) and is_no_newer(other, choice)
    }
  }

  claim if result is :ran_out(receiver, sender) {
    receiver < histories.size
      and sender < histories.size
      and if is_latest(histories, limit) and receipts_never_shrink(histories) {
        has_run_out(histories, receiver, sender)
      }
  }

  var choice = limit

  // A step back can only upset the pairs that include its system, so only those are checked again.
  var unchecked = List.filled(histories.size, true)
  spec var steps = 0
  while unchecked.find(true) is some(system) {
    decreases choice.sum() * 2 + unchecked.count(it => it)

    // Two systems that have both been checked agree.
    invariant every receiver in 0..histories.size {
      every sender in 0..histories.size {
        unchecked[receiver] or unchecked[sender] or agrees(histories, choice, receiver, sender)
      }
    }

    // No consistent choice has been stepped past.
    invariant every other: List<Size> {
      if sends_never_shrink(histories)
          and is_consistent(histories, other)
          and is_no_newer(other, limit) {
        is_no_newer(other, choice)
      }
    }

    // Every step back so far was forced.
    invariant if is_latest(histories, limit) {
      every each in 0..histories.size {
        is_forced_back(histories, each, choice[each], Steps { count: steps })
      }
    }

    if find_disagreement(histories, choice, system) is some((receiver, sender)) {
      if choice[receiver] == 0 { return :ran_out(receiver, sender) }
      spec steps += 1
      choice[receiver] -= 1
      unchecked[receiver] = true
    } else {
      unchecked[system] = false
    }
  }

  :found(choice)
}

// The same search from the other end. It starts from each system's oldest backup, and moves on any
// that hasn't yet sent a message that another has received. It's none if there's no set.
pub fn oldest_consistent(histories: [History]) -> List<Size>? {
  claim if result is some(choice) { is_consistent(histories, choice) }
  claim every other: List<Size> {
    if receipts_never_shrink(histories) and is_consistent(histories, other) {
      result is some(choice) and is_no_newer(choice, other)
    }
  }

  if histories.any(history => history.backups.is_empty()) { return none }

  var choice = List.filled(histories.size, Size(0)), unchecked = List.filled(histories.size, true)
  while unchecked.find(true) is some(system) {
    invariant every receiver in 0..histories.size {
      every sender in 0..histories.size {
        unchecked[receiver] or unchecked[sender] or agrees(histories, choice, receiver, sender)
      }
    }

    invariant every other: List<Size> {
      if receipts_never_shrink(histories) and is_consistent(histories, other) {
        is_no_newer(choice, other)
      }
    }

    if find_disagreement(histories, choice, system) is some((_, sender)) {
      if choice[sender] == histories[sender].backups.size - 1 { return none }
      choice[sender] += 1
      unchecked[sender] = true
    } else {
      unchecked[system] = false
    }
  }

  choice
}

// Returns a receiver and a sender that disagree, one of which is `system`.
fn find_disagreement(histories: [History], choice: [Size], system: Size) -> (Size, Size)? {
  proved require is_choice(histories, choice) and system < histories.size
  claim match result {
    some((receiver, sender)) => receiver < histories.size
      and sender < histories.size
      and not agrees(histories, choice, receiver, sender)
    none => every peer in 0..histories.size {
      agrees(histories, choice, system, peer) and agrees(histories, choice, peer, system)
    }
  }

  name = histories[system].system
  own = histories[system].backups[choice[system]].counts
  for peer, history in histories {
    if peer == system { continue }
    theirs = history.backups[choice[peer]].counts
    if own.received_from(history.system) > theirs.sent_to(name) { return (system, peer) }
    if theirs.received_from(name) > own.sent_to(history.system) { return (peer, system) }
  }

  none
}

// The terms of the claims, from SPEC.md's words. They call nothing that the search does.

pub spec fn is_choice(histories: [History], choice: [Size]) -> Bool {
  choice.size == histories.size
    and every system in 0..histories.size { choice[system] < histories[system].backups.size }
}

// "No system has received more from another than that other has sent."
pub spec fn is_consistent(histories: [History], choice: [Size]) -> Bool {
  is_choice(histories, choice) and every receiver in 0..histories.size {
    every sender in 0..histories.size { agrees(histories, choice, receiver, sender) }
  }
}

spec fn agrees(histories: [History], choice: [Size], receiver: Int, sender: Int) -> Bool {
  receiver == sender
    or received(histories, receiver, choice.get(receiver) else 0, sender)
      <= sent(histories, sender, choice.get(sender) else 0, receiver)
}

spec fn is_latest(histories: [History], choice: [Size]) -> Bool {
  every system in 0..choice.size { choice[system] == backup_count(histories, system) - 1 }
}

pub spec fn is_no_newer(choice: [Size], than: [Size]) -> Bool {
  choice.size == than.size and every system in 0..choice.size { choice[system] <= than[system] }
}

// Every backup of the receiver has more from the sender than the sender's newest usable one has
// sent.
pub spec fn has_run_out(histories: [History], receiver: Int, sender: Int) -> Bool {
  receiver != sender and any last in 0..backup_count(histories, sender) {
    (any steps: Steps { is_forced_back(histories, sender, last, steps) })
      and every at in 0..backup_count(histories, receiver) {
        received(histories, receiver, at, sender) > sent(histories, sender, last, receiver)
      }
  }
}

spec data Steps { count: Int }

// Each of the system's backups after `last` has received more than some sender had sent, once that
// sender had been forced back itself. That took fewer steps, so the reasons can't go in a circle.
// "It's in no consistent set" wouldn't do here, since when there's no set that's true of them all.
spec fn is_forced_back(histories: [History], system: Int, last: Int, steps: Steps) -> Bool {
  decreases max(steps.count, 0)

  every at in last + 1..backup_count(histories, system) {
    any sender in 0..histories.size {
      any theirs in 0..backup_count(histories, sender) {
        sender != system
          and received(histories, system, at, sender) > sent(histories, sender, theirs, system)
          and any fewer in 0..steps.count {
            is_forced_back(histories, sender, theirs, Steps { count: fewer })
          }
      }
    }
  }
}

// These two follow from `State.counts_never_shrink`, which every change to the vault keeps true.
pub spec fn sends_never_shrink(histories: [History]) -> Bool {
  every sender in 0..histories.size {
    every receiver in 0..histories.size {
      every later in 0..histories[sender].backups.size {
        every earlier in 0..later {
          sent(histories, sender, earlier, receiver) <= sent(histories, sender, later, receiver)
        }
      }
    }
  }
}

pub spec fn receipts_never_shrink(histories: [History]) -> Bool {
  every receiver in 0..histories.size {
    every sender in 0..histories.size {
      every later in 0..histories[receiver].backups.size {
        every earlier in 0..later {
          received(histories, receiver, earlier, sender)
            <= received(histories, receiver, later, sender)
        }
      }
    }
  }
}

spec fn backup_count(histories: [History], system: Int) -> Int {
  histories.get(system)?.backups.size else 0
}

spec fn sent(histories: [History], sender: Int, at: Int, receiver: Int) -> Int {
  backup = histories.get(sender)?.backups.get(at) else return 0
  peer = histories.get(receiver) else return 0
  backup.counts.sent.get(peer.system) else 0
}

spec fn received(histories: [History], receiver: Int, at: Int, sender: Int) -> Int {
  backup = histories.get(receiver)?.backups.get(at) else return 0
  peer = histories.get(sender) else return 0
  backup.counts.received.get(peer.system) else 0
}
