// How many messages a system had exchanged with each other system when it made a backup.

pub type Count = Int where it >= 0

// Both maps go by the other system's name. One that isn't listed counts as 0.
pub data Counts { sent: Map<Text, Count> = Map(), received: Map<Text, Count> = Map() }

pub fn Counts.sent_to(self, peer: Str) -> Count { @sent.get(peer) else 0 }

pub fn Counts.received_from(self, peer: Str) -> Count { @received.get(peer) else 0 }
