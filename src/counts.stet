// How many messages a system had exchanged with each other system when it made a backup.

pub type Count = Int where it >= 0

// Both maps go by the other system's name. One that isn't listed counts as 0.
pub data Counts { sent: Map<Text, Count> = Map(), received: Map<Text, Count> = Map() }

pub fn Counts.sent_to(self, peer: Str) -> Count { @sent.get(peer) else 0 }

pub fn Counts.received_from(self, peer: Str) -> Count { @received.get(peer) else 0 }

pub fn Counts.peers(self) -> List<Text> { @sent.keys() + @received.keys() }

// Whether one system could have had `earlier`, and then these counts.
pub fn Counts.can_follow(self, earlier: Counts) -> Bool {
  claim result == earlier.is_within(self)

  earlier.sent.all((peer, count) => @sent_to(peer) >= count)
    and earlier.received.all((peer, count) => @received_from(peer) >= count)
}

pub spec fn Counts.is_within(self, later: Counts) -> Bool {
  every peer: Text {
    (@sent.get(peer) else 0) <= (later.sent.get(peer) else 0)
      and (@received.get(peer) else 0) <= (later.received.get(peer) else 0)
  }
}

// Reads a list such as "stockroom:12,payroll:3". Returns none if it's malformed, or has a name
// twice.
pub fn parse_list(text: Str) -> Map<Text, Count>? {
  var by_peer = Map<Text, Count>()
  if text.is_empty() { return by_peer }
  for entry in text.split(',') {
    (peer, digits) = entry.cut(':')
    count = try Int.of(try (try digits).to_u64())
    if peer.is_empty() or by_peer.has(peer) { return none }
    by_peer[peer] = count
  }

  by_peer
}
