// The messages that are in flight once a recovery set is restored: the sender's backup remembers
// sending them, and the receiver's hasn't seen them.
import json { Json }
import ./recovery { Member }

// Messages from one system to another are numbered from 1, and the range includes both ends.
pub data Resend is Json { from: Text, to: Text, first: Int, last: Int }

pub fn ranges(members: [Member]) -> List<Resend> {
  proved require has_distinct_systems(members)

  // No message is lost.
  claim covers_every_gap(result, members)

  // Nothing is resent that had arrived, or was never sent.
  claim has_only_gaps(result, members)

  // No pair has two ranges, so nothing is resent twice.
  claim has_distinct_pairs(result)

  var found = List<Resend>()
  for at, sender in members {
    invariant every range in found {
      every left in at..members.size { range.from != members[left].system }
    }

    found.append(ranges_from(sender, members))
  }

  found
}

fn ranges_from(sender: Member, members: [Member]) -> List<Resend> {
  proved require has_distinct_systems(members)

  claim every receiver in members {
    if is_in_flight(sender, receiver) {
      any range in result { is_gap(range, sender, receiver) }
    }
  }

  claim every range in result {
    any receiver in members {
      is_in_flight(sender, receiver) and is_gap(range, sender, receiver)
    }
  }

  claim has_distinct_pairs(result)

  var found = List<Resend>()
  for at, receiver in members {
    invariant every range in found {
      every left in at..members.size { range.to != members[left].system }
    }

    if between(sender, receiver) is some(range) { found.push(range) }
  }

  found
}

fn between(sender: Member, receiver: Member) -> Resend? {
  sent = sender.backup.counts.sent_to(receiver.system)
  received = receiver.backup.counts.received_from(sender.system)
  if sender.system == receiver.system or received >= sent { return none }
  Resend { from: sender.system, to: receiver.system, first: received + 1, last: sent }
}

pub spec fn covers_every_gap(list: [Resend], members: [Member]) -> Bool {
  every sender in members {
    every receiver in members {
      if is_in_flight(sender, receiver) {
        any range in list { is_gap(range, sender, receiver) }
      }
    }
  }
}

pub spec fn has_only_gaps(list: [Resend], members: [Member]) -> Bool {
  every range in list {
    any sender in members {
      any receiver in members {
        is_in_flight(sender, receiver) and is_gap(range, sender, receiver)
      }
    }
  }
}

spec fn is_in_flight(sender: Member, receiver: Member) -> Bool {
  sender.system != receiver.system
    and (receiver.backup.counts.received.get(sender.system) else 0)
      < (sender.backup.counts.sent.get(receiver.system) else 0)
}

spec fn is_gap(range: Resend, sender: Member, receiver: Member) -> Bool {
  range.from == sender.system
    and range.to == receiver.system
    and range.first == (receiver.backup.counts.received.get(sender.system) else 0) + 1
    and range.last == (sender.backup.counts.sent.get(receiver.system) else 0)
}

pub spec fn has_distinct_systems(members: [Member]) -> Bool {
  every j in 0..members.size {
    every i in 0..j { members[i].system != members[j].system }
  }
}

pub spec fn has_distinct_pairs(list: [Resend]) -> Bool {
  every j in 0..list.size {
    every i in 0..j { list[i].from != list[j].from or list[i].to != list[j].to }
  }
}
