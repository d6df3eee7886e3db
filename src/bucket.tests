import ./packet { PacketSize, flow_of }

fn same(checksum: u64) -> u64 { checksum }

fn usage_after(sequences: [Int]) -> Usage {
  var bucket = Bucket.new(1)
  for sequence in sequences {
    bucket.record(Packet.new(flow_of(0, 0), 100, sequence), same)
  }

  bucket.usage_of(0)
}

test "each connection has its own totals" {
  var bucket = Bucket.new(2)
  bucket.record(Packet.new(flow_of(0, 0), 64, 0), same)
  bucket.record(Packet.new(flow_of(0, 1), 700, 0), same)
  bucket.record(Packet.new(flow_of(0, 0), 1500, 1), same)
  expect bucket.usage_of(0) is Usage { packets: 2, bytes: 1564, out_of_order: 0, .. }
  expect bucket.usage_of(1) is Usage { packets: 1, bytes: 700, out_of_order: 0, .. }
}

test "a packet that's swapped, skipped or repeated is noticed" {
  expect usage_after([0, 1, 2, 3]).out_of_order == 0
  expect usage_after([0, 2, 1, 3]).out_of_order == 3
  expect usage_after([1, 2]).out_of_order == 1
  expect usage_after([0, 0, 1]).out_of_order == 1
}

type EarlySlot = Int where 0 <= it < 4
type SequenceOffset = Int where 0 <= it < 4

// The sequence numbers and the bytes are near where a state runs out of room, or else near 0.
test "in any order, it keeps the totals that plain counters do" (
  packets: List<(EarlySlot, PacketSize, SequenceOffset, Bool)>,
  is_nearly_full: Bool,
) {
  bytes = if is_nearly_full { too_large - 1500 } else { 0 }
  var bucket = Bucket { states: List.filled(4, State { bytes }) }
  var model = [Usage { bytes }; 4], next_sequences = [0; 4]
  for (slot, size, offset, is_late) in packets {
    sequence = if is_late { offset + too_large - 2 } else { offset }
    bucket.record(Packet.new(flow_of(0, slot), size, sequence), checksum => checksum *% 3 +% size)
    edit usage = model[slot]
    usage.packets += 1
    usage.bytes += size
    usage.out_of_order += Int(sequence != next_sequences[slot])
    usage.checksum = usage.checksum *% 3 +% size
    next_sequences[slot] = sequence + 1
  }

  for slot, usage in model { expect bucket.usage_of(slot) == usage }
}

test "totals stay exact as they outgrow 32 bits" {
  start = too_large - 3
  var bucket = Bucket { states: [State { next_sequence: start, bytes: too_large - 200 }] }
  for i in 0..6 {
    bucket.record(Packet.new(flow_of(0, 0), 100, i + start), same)
    expect bucket.usage_of(0) == Usage { packets: i + 1 + start, bytes: 100 * i - 100 + too_large }
  }

  for sequence in [Int(too_large), 3] {
    bucket.record(Packet.new(flow_of(0, 0), 100, sequence), same)
  }

  expect bucket.usage_of(0).out_of_order == 2
}
