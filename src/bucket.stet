// The state of the connections in one bucket, and the work that's done on each of their packets.
import ./packet { Connection, Packet, max_packet_size }

pub data Usage {
  packets: Int = 0,
  bytes: Int = 0,
  next_sequence: Int = 0,

  // Counts the packets that didn't have the expected sequence number.
  out_of_order: Int = 0,

  // Covers every payload so far, in order.
  checksum: u64 = 0,
}

// A slot is free if its usage has no packets.
type Slot { connection: Connection, usage: Usage = Usage {} }

const free_slot = Slot {
  connection: Connection { subscriber: 0, server: 0, subscriber_port: 0, server_port: 0 },
}

// A hash table with open addressing. Unlike in a Map, a connection's place is known from its hash,
// so it can be prefetched. The number of slots is a power of two, and at least half are free.
pub type Bucket { slots: List<Slot>, connection_count: Int = 0 }
  claim every slot in @slots { slot.usage.packets > 0 or slot.usage == Usage {} }

// The bytes that are on record, for all of the bucket's connections together.
pub spec fn Bucket.bytes(self) -> Int { bytes_in(@slots) }

spec fn bytes_in(slots: [Slot]) -> Int { slots.sum(slot => slot.usage.bytes) }

pub fn Bucket.new() -> Bucket { Bucket { slots: List.filled(2, free_slot) } }

pub fn Bucket.prefetch(self, connection: Connection) {
  @slots.prefetch(home_slot(@slots, connection))
}

pub fn Bucket.usage_of(self, connection: Connection) -> Usage? {
  slot = @slots[find_slot(@slots, connection)]
  if slot.is_free() { none } else { slot.usage }
}

pub fn Bucket.each_connection(self, visit: fn(Connection, Usage)) {
  for slot in @slots {
    if not slot.is_free() { visit(slot.connection, slot.usage) }
  }
}

// `passes` is how many times to read the packet's payload.
pub fn Bucket.record(edit self, packet: Packet, passes: u8) {
  claim @bytes() == (old self).bytes() + packet.size

  var at = find_slot(@slots, packet.connection)
  if @slots[at].is_free() { at = @add(packet.connection) }

  edit usage = @slots[at].usage
  usage.packets += 1
  usage.bytes += packet.size
  if packet.sequence != usage.next_sequence { usage.out_of_order += 1 }
  usage.next_sequence = packet.sequence + 1
  usage.checksum = inspect(usage.checksum, packet, passes)
}

// Returns the slot of a connection that's new to the bucket.
fn Bucket.add(edit self, connection: Connection) -> Int {
  @connection_count += 1
  if @connection_count > @slots.size / 2 { @grow() }
  at = find_slot(@slots, connection)
  @slots[at].connection = connection
  at
}

fn Bucket.grow(edit self) {
  claim @bytes() == (old self).bytes()

  var larger = List.filled(2 * @slots.size, free_slot)
  for slot in @slots {
    if slot.is_free() { continue }
    var at = home_slot(larger, slot.connection)
    while not larger[at].is_free() { at = (at + 1) & (larger.size - 1) }
    larger[at] = slot
  }

  @slots = larger
}

// Returns the slot that has the connection, or else the free one where it belongs.
inline fn find_slot(slots: [Slot], connection: Connection) -> Int {
  var at = home_slot(slots, connection)
  while slots[at].connection != connection and not slots[at].is_free() {
    at = (at + 1) & (slots.size - 1)
  }

  at
}

// It takes the hash's low bits, because the high ones chose the bucket.
fn home_slot(slots: [Slot], connection: Connection) -> Int {
  Int(connection.hash()) & (slots.size - 1)
}

fn Slot.is_free(self) -> Bool { @usage.packets == 0 }

// Every packet's payload is the start of this.
const payload: List<u64> =
  List.filled_by(max_packet_size.ceil_div(8), i => u64(i + 1) *% 0x9e37_79b9_7f4a_7c15)

// Stands in for a gateway's real work, such as encryption, and like that takes a time that grows
// with the packet's size.
fn inspect(previous: u64, packet: Packet, passes: u8) -> u64 {
  var checksum = mix(previous, u64(packet.sequence))
  for _ in 0..passes {
    for word in payload[..Int(packet.size).ceil_div(8)] { checksum = mix(checksum, word) }
  }

  checksum
}

fn mix(checksum: u64, word: u64) -> u64 {
  ((checksum ^ word) *% 0xbf58_476d_1ce4_e5b9).rotate_left(29)
}
