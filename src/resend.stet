// The messages that are in flight once a recovery set is restored: the sender's backup remembers
// sending them, and the receiver's hasn't seen them.
import json { Json }
import ./recovery { Member }

// Messages from one system to another are numbered from 1, and the range includes both ends.
pub data Resend is Json { from: Text, to: Text, first: Int, last: Int }

pub fn ranges(members: [Member]) -> List<Resend> {
  // No message is lost.
  claim every sender in members {
    every receiver in members {
      if is_in_flight(sender, receiver) {
        any range in result { is_gap(range, sender, receiver) }
      }
    }
  }

  // Nothing is resent that had arrived, or was never sent.
  claim every range in result {
    any sender in members {
      any receiver in members {
        is_in_flight(sender, receiver) and is_gap(range, sender, receiver)
      }
    }
  }

  members.flat_map(sender => members.filter_map(receiver => between(sender, receiver)))
}

fn between(sender: Member, receiver: Member) -> Resend? {
  sent = sender.backup.counts.sent_to(receiver.system)
  received = receiver.backup.counts.received_from(sender.system)
  if sender.system == receiver.system or received >= sent { return none }
  Resend { from: sender.system, to: receiver.system, first: received + 1, last: sent }
}

spec fn is_in_flight(sender: Member, receiver: Member) -> Bool {
  sender.system != receiver.system
    and (receiver.backup.counts.received.get(sender.system) else 0)
      < (sender.backup.counts.sent.get(receiver.system) else 0)
}

spec fn is_gap(range: Resend, sender: Member, receiver: Member) -> Bool {
  range.from == sender.system
    and range.to == receiver.system
    and range.first == (receiver.backup.counts.received.get(sender.system) else 0) + 1
    and range.last == (sender.backup.counts.sent.get(receiver.system) else 0)
}
