// The state of the connections in one bucket, and the work that's done on each of their packets.
import ./packet { Packet, Slot }

pub data Usage {
  packets: Int = 0,
  bytes: Int = 0,

  // Counts the packets that didn't have the expected sequence number.
  out_of_order: Int = 0,

  // Covers every payload so far, in order.
  checksum: u64 = 0,
}

// States are read at random, so they're kept to 16 bytes, and whatever doesn't fit is in an Extra.
// While its packets are in order, a connection's next sequence number is also their count.
type State { checksum: u64 = 0, next_sequence: u32 = 0, bytes: u32 = 0 }

// As a state's `next_sequence`, this means that the real one is in its Extra.
const too_large: u32 = 0xffff_ffff

// A connection only has one once it has had gigabytes, or a packet out of order.
type Extra {
  bytes: Int = 0,
  next_sequence: Int = 0,
  out_of_order: Int = 0,

  // How far the sequence numbers are ahead of the count of packets. A repeat lowers it.
  skipped: Int = 0,
}

// There's a state in each slot.
pub type Bucket { states: List<State>, extras: Box<Map<Slot, Extra>>? = none }

// What's on record for one connection, in counters that have no limit.
pub spec data Totals { packets: Int, bytes: Int, next_sequence: Int, out_of_order: Int }

pub spec fn no_totals() -> Totals {
  Totals { packets: 0, bytes: 0, next_sequence: 0, out_of_order: 0 }
}

pub spec fn Totals.after(self, packet: Packet) -> Totals {
  Totals {
    packets: @packets + 1,
    bytes: @bytes + packet.size(),
    next_sequence: packet.sequence + 1,
    out_of_order: @out_of_order + (if packet.sequence == @next_sequence { 0 } else { 1 }),
  }
}

pub spec fn Totals.after_all(self, packets: [Packet]) -> Totals {
  claim result.packets == @packets + packets.size
  claim result.bytes == @bytes + packets.sum(packet => packet.size())

  last = packets.last() else return self
  @after_all(packets[..packets.size - 1]).after(last)
}

pub proof fn totals_add_up(totals: Totals, first: [Packet], second: [Packet]) {
  about totals.after_all(first).after_all(second)
  claim totals.after_all(first).after_all(second) == totals.after_all(first + second)
}

pub spec fn Bucket.totals(self, slot: Slot) -> Totals {
  state = @states.get(slot) else return no_totals()
  extra = @extras?.value.get(slot) else Extra {}
  next = if state.next_sequence == too_large { extra.next_sequence } else { state.next_sequence }
  Totals {
    packets: next - extra.skipped,
    bytes: extra.bytes + state.bytes,
    next_sequence: next,
    out_of_order: extra.out_of_order,
  }
}

pub fn Bucket.new(size: Size) -> Bucket {
  claim result.size() == size and every slot: Slot { result.totals(slot) == no_totals() }

  Bucket { states: List.filled(size, State {}) }
}

pub fn Bucket.size(self) -> Size { @states.size }

pub fn Bucket.prefetch(self, slot: Slot) { @states.prefetch(slot) }

pub fn Bucket.checksum(self, slot: Slot) -> u64 { @states[slot].checksum }

pub fn Bucket.usage_of(self, slot: Slot) -> Usage {
  spec totals = @totals(slot)
  claim result.packets == totals.packets and result.bytes == totals.bytes
  claim result.out_of_order == totals.out_of_order

  state = @states[slot]
  extra = @extras?.value.get(slot) else Extra {}
  Usage {
    packets: next_sequence(state, extra) - extra.skipped,
    bytes: extra.bytes + state.bytes,
    out_of_order: extra.out_of_order,
    checksum: state.checksum,
  }
}

fn next_sequence(state: State, extra: Extra) -> Int {
  if state.next_sequence == too_large { extra.next_sequence } else { state.next_sequence }
}

// `update` is given the connection's checksum, and returns what it is after this packet.
pub inline fn Bucket.record(edit self, packet: Packet, update: fn(u64) -> u64) {
  // The packet is counted for its own connection, and no other's totals or checksum change.
  claim @totals(packet.slot()) == (old self).totals(packet.slot()).after(packet)
  claim every slot: Slot {
    slot == packet.slot() or @totals(slot) == (old self).totals(slot)
  }

  claim @size() == (old self).size()
  claim every slot, state in @states {
    slot == packet.slot() or state.checksum == (old @states)[slot].checksum
  }

  // Nor is anything put on record for a slot that has no connection, where no total would show it.
  claim every slot: Slot {
    slot < @states.size or @extras?.value.get(slot) == (old @extras)?.value.get(slot)
  }

  edit state = @states[packet.slot()]
  state.checksum = update(state.checksum)
  bytes = packet.size() + state.bytes
  if packet.sequence == state.next_sequence
      and packet.sequence < too_large - 1
      and bytes <= too_large {
    state.next_sequence += 1
    state.bytes = u32(bytes)
  } else {
    @record_in_extra(packet)
  }
}

fn Bucket.record_in_extra(edit self, packet: Packet) {
  var extras = @extras.take() else Box.of(Map<Slot, Extra>())
  edit extra = extras.value.get_or_insert(packet.slot(), Extra {})
  edit state = @states[packet.slot()]
  expected = next_sequence(state, extra)
  extra.out_of_order += Int(packet.sequence != expected)
  extra.skipped += packet.sequence - expected
  extra.next_sequence = packet.sequence + 1
  state.next_sequence = u32.of(extra.next_sequence) else too_large
  extra.bytes += packet.size() + state.bytes
  state.bytes = 0
  @extras = extras
}
