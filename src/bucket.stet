// The state of the connections in one bucket, and the work that's done on each of their packets.
import ./packet { Connection, Packet, max_packet_size }

pub data Usage {
  packets: Int = 0,
  bytes: Int = 0,
  next_sequence: Int = 0,

  // Counts the packets that didn't have the expected sequence number.
  out_of_order: Int = 0,

  // Covers every payload so far, in order.
  checksum: u64 = 0,
}

pub type Bucket { pub readonly connections: Map<Connection, Usage> }

pub fn Bucket.new() -> Bucket { Bucket { connections: Map() } }

// `passes` is how many times to read the packet's payload.
pub fn Bucket.record(edit self, packet: Packet, passes: u8) {
  edit usage = @connections.get_or_insert(packet.connection, Usage {})
  usage.packets += 1
  usage.bytes += packet.size
  if packet.sequence != usage.next_sequence { usage.out_of_order += 1 }
  usage.next_sequence = packet.sequence + 1
  usage.checksum = inspect(usage.checksum, packet, passes)
}

// Every packet's payload is the start of this.
const payload: List<u64> =
  List.filled_by(max_packet_size.ceil_div(8), i => u64(i + 1) *% 0x9e37_79b9_7f4a_7c15)

// Stands in for a gateway's real work, such as encryption, and like that takes a time that grows
// with the packet's size.
fn inspect(previous: u64, packet: Packet, passes: u8) -> u64 {
  var checksum = mix(previous, u64(packet.sequence))
  for _ in 0..passes {
    for word in payload[..Int(packet.size).ceil_div(8)] { checksum = mix(checksum, word) }
  }

  checksum
}

fn mix(checksum: u64, word: u64) -> u64 {
  ((checksum ^ word) *% 0xbf58_476d_1ce4_e5b9).rotate_left(29)
}
