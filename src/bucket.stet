// The state of the connections in one bucket, and the work that's done on each of their packets.
import ./packet { Packet, Slot }

pub data Usage {
  packets: Int = 0,
  bytes: Int = 0,

  // Counts the packets that didn't have the expected sequence number.
  out_of_order: Int = 0,

  // Covers every payload so far, in order.
  checksum: u64 = 0,
}

// While its packets are in order, a connection's next sequence number is also their count.
type State { next_sequence: Int = 0, bytes: Int = 0, checksum: u64 = 0 }

// `skipped` is how far the sequence numbers are ahead of the count, and a repeat lowers it.
type Disorder { packets: Int = 0, skipped: Int = 0 }

// There's a state in each slot. `disorder` stays none in a run that has no fault.
pub type Bucket { states: List<State>, disorder: Box<Map<Slot, Disorder>>? = none }

// The bytes that are on record, for all of the bucket's connections together.
pub spec fn Bucket.bytes(self) -> Int { @states.sum(state => state.bytes) }

pub fn Bucket.new(size: Size) -> Bucket { Bucket { states: List.filled(size, State {}) } }

pub fn Bucket.size(self) -> Size { @states.size }

pub fn Bucket.prefetch(self, slot: Slot) { @states.prefetch(slot) }

pub fn Bucket.usage_of(self, slot: Slot) -> Usage {
  State { next_sequence, bytes, checksum } = @states[slot]
  disorder = @disorder?.value.get(slot) else Disorder {}
  Usage {
    packets: next_sequence - disorder.skipped,
    bytes,
    out_of_order: disorder.packets,
    checksum,
  }
}

// `update` is given the connection's checksum, and returns what it is after this packet.
pub inline fn Bucket.record(edit self, packet: Packet, update: fn(u64) -> u64) {
  tested claim @bytes() == (old self).bytes() + packet.size()

  slot = packet.slot()
  if packet.sequence != @states[slot].next_sequence { @record_disorder(packet) }
  edit state = @states[slot]
  state.next_sequence = packet.sequence + 1
  state.bytes += packet.size()
  state.checksum = update(state.checksum)
}

pub fn Bucket.checksum(self, slot: Slot) -> u64 { @states[slot].checksum }

fn Bucket.record_disorder(edit self, packet: Packet) {
  var by_slot = @disorder.take() else Box.of(Map<Slot, Disorder>())
  edit disorder = by_slot.value.get_or_insert(packet.slot(), Disorder {})
  disorder.packets += 1
  disorder.skipped += packet.sequence - @states[packet.slot()].next_sequence
  @disorder = by_slot
}
