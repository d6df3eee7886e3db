// What made-up traffic and a replay have in common. Each makes its packets a chunk at a time, and
// has a record of what every connection sent.
import ./packet { Flow, Packet, min_packet_size }

// A chunk of this many packets fits in the fastest cache.
pub const chunk_size = 256

// With many connections, few but the busy ones are in the cache. So a connection's counters are
// fetched this many packets before they're needed.
pub const prefetch_distance = 32

pub fn new_chunk() -> List<Packet> { List.filled(chunk_size, Packet.new(0, min_packet_size, 0)) }

// What one connection has sent. The audit compares this with what the workers counted.
pub data Sent { flow: Flow, packets: Int, bytes: Int }
