// How many messages a system had exchanged with each other system when it made a backup.

pub type Count = Int where it >= 0

// Both maps go by the other system's name. One that isn't listed counts as 0.
pub data Counts { sent: Map<Text, Count> = Map(), received: Map<Text, Count> = Map() }

pub fn Counts.sent_to(self, peer: Str) -> Count { @sent.get(peer) else 0 }

pub fn Counts.received_from(self, peer: Str) -> Count { @received.get(peer) else 0 }

pub fn Counts.peers(self) -> List<Text> { @sent.keys() + @received.keys() }

// Whether one system could have had `earlier`, and then these counts.
pub fn Counts.can_follow(self, earlier: Counts) -> Bool {
  claim result == earlier.is_within(self)

  earlier.sent.all((peer, count) => @sent_to(peer) >= count)
    and earlier.received.all((peer, count) => @received_from(peer) >= count)
}

pub spec fn Counts.is_within(self, later: Counts) -> Bool {
  every peer: Text {
    (@sent.get(peer) else 0) <= (later.sent.get(peer) else 0)
      and (@received.get(peer) else 0) <= (later.received.get(peer) else 0)
  }
}

// Reads a list such as "stockroom:12,payroll:3". Returns none if it's malformed, or has a name
// twice.
pub fn parse_list(text: Str) -> Map<Text, Count>? {
  claim (result is not none) == is_list(text)
  claim if result is some(by_peer) { lists(text, by_peer) }

  var by_peer = Map<Text, Count>()
  if text.is_empty() { return by_peer }
  spec entries = entries_of(text)
  spec var done = 0
  for entry in text.split(',') {
    invariant 0 <= done <= entries.size and _rest.remaining() == entries[done..]
    invariant are_entries(entries[..done]) and has_just(by_peer, entries[..done])

    prove entry == entries[done]
    (peer, digits) = entry.cut(':')
    count = try Int.of(try (try digits).to_u64())
    if peer.is_empty() or by_peer.has(peer) { return none }
    by_peer[peer] = count
    spec done += 1
  }

  by_peer
}

pub spec fn is_list(text: Str) -> Bool { are_entries(entries_of(text)) }

// The map has each of the text's counts under its name, and nothing else.
pub spec fn lists(text: Str, by_peer: Map<Text, Count>) -> Bool {
  has_just(by_peer, entries_of(text))
}

spec fn are_entries(entries: [[u8]]) -> Bool {
  (every entry in entries { name_in(entry).size > 0 and count_in(entry) is not none })
    and every j in 0..entries.size {
      every i in 0..j { name_in(entries[i]) != name_in(entries[j]) }
    }
}

spec fn has_just(by_peer: Map<Text, Count>, entries: [[u8]]) -> Bool {
  (every entry in entries {
    any peer, count in by_peer { name_in(entry) == peer.bytes and count_in(entry) == count }
  })
    and every peer, count in by_peer {
      any entry in entries { name_in(entry) == peer.bytes and count_in(entry) == count }
    }
}

spec fn entries_of(text: Str) -> [[u8]] {
  if text.is_empty() { [] } else { text.parts(',') }
}

spec fn name_in(entry: [u8]) -> [u8] { entry.cut(':').0 }

spec fn count_in(entry: [u8]) -> Int? {
  digits = try entry.cut(':').1
  if digits.is_empty() or not every byte in digits { byte is '0'..='9' } { return none }
  if value_of_digits(digits, 10) < 1 << 63 { value_of_digits(digits, 10) } else { none }
}
