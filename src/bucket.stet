// The state of the connections in one bucket, and the work that's done on each of their packets.
import ./packet { Packet, Slot }

pub data Usage {
  packets: Int = 0,
  bytes: Int = 0,

  // Counts the packets that didn't have the expected sequence number.
  out_of_order: Int = 0,

  // Covers every payload so far, in order.
  checksum: u64 = 0,
}

// States are read at random, so they're kept to 16 bytes, and whatever doesn't fit is in an Extra.
// While its packets are in order, a connection's next sequence number is also their count.
type State { checksum: u64 = 0, next_sequence: u32 = 0, bytes: u32 = 0 }

// As a state's `next_sequence`, this means that the real one is in its Extra.
const too_large: u32 = 0xffff_ffff

// A connection only has one once it has had gigabytes, or a packet out of order.
type Extra {
  bytes: Int = 0,
  next_sequence: Int = 0,
  out_of_order: Int = 0,

  // How far the sequence numbers are ahead of the count of packets. A repeat lowers it.
  skipped: Int = 0,
}

// There's a state in each slot.
pub type Bucket { states: List<State>, extras: Box<Map<Slot, Extra>>? = none }

// The bytes that are on record, for all of the bucket's connections together.
pub spec fn Bucket.bytes(self) -> Int {
  @states.sum(state => state.bytes)
    + (if @extras is some(extras) { extras.value.values().sum(extra => extra.bytes) } else { 0 })
}

pub fn Bucket.new(size: Size) -> Bucket { Bucket { states: List.filled(size, State {}) } }

pub fn Bucket.size(self) -> Size { @states.size }

pub fn Bucket.prefetch(self, slot: Slot) { @states.prefetch(slot) }

pub fn Bucket.checksum(self, slot: Slot) -> u64 { @states[slot].checksum }

pub fn Bucket.usage_of(self, slot: Slot) -> Usage {
  state = @states[slot]
  extra = @extras?.value.get(slot) else Extra {}
  Usage {
    packets: next_sequence(state, extra) - extra.skipped,
    bytes: extra.bytes + state.bytes,
    out_of_order: extra.out_of_order,
    checksum: state.checksum,
  }
}

fn next_sequence(state: State, extra: Extra) -> Int {
  if state.next_sequence == too_large { extra.next_sequence } else { state.next_sequence }
}

// `update` is given the connection's checksum, and returns what it is after this packet.
pub inline fn Bucket.record(edit self, packet: Packet, update: fn(u64) -> u64) {
  claim @bytes() == (old self).bytes() + packet.size()

  edit state = @states[packet.slot()]
  state.checksum = update(state.checksum)
  bytes = packet.size() + state.bytes
  if packet.sequence == state.next_sequence
      and packet.sequence < too_large - 1
      and bytes <= too_large {
    state.next_sequence += 1
    state.bytes = u32(bytes)
  } else {
    @record_in_extra(packet)
  }
}

fn Bucket.record_in_extra(edit self, packet: Packet) {
  var extras = @extras.take() else Box.of(Map<Slot, Extra>())
  edit extra = extras.value.get_or_insert(packet.slot(), Extra {})
  edit state = @states[packet.slot()]
  expected = next_sequence(state, extra)
  extra.out_of_order += Int(packet.sequence != expected)
  extra.skipped += packet.sequence - expected
  extra.next_sequence = packet.sequence + 1
  state.next_sequence = u32.of(extra.next_sequence) else too_large
  extra.bytes += packet.size() + state.bytes
  state.bytes = 0
  @extras = extras
}
