import ./packet { PacketSize, flow_of }
import ./plain

fn usage_after(sequences: [Int], passes: u8 = 1) -> Usage {
  var bucket = Bucket.new(1)
  for sequence in sequences {
    bucket.record(Packet.new(flow_of(0, 0), 100, sequence), passes)
  }

  bucket.usage_of(0)
}

test "each connection has its own totals" {
  var bucket = Bucket.new(2)
  bucket.record(Packet.new(flow_of(0, 0), 64, 0), 1)
  bucket.record(Packet.new(flow_of(0, 1), 700, 0), 1)
  bucket.record(Packet.new(flow_of(0, 0), 1500, 1), 1)
  expect bucket.usage_of(0) is Usage { packets: 2, bytes: 1564, out_of_order: 0, .. }
  expect bucket.usage_of(1) is Usage { packets: 1, bytes: 700, out_of_order: 0, .. }
}

test "a packet that's swapped, skipped or repeated is noticed" {
  expect usage_after([0, 1, 2, 3]).out_of_order == 0
  expect usage_after([0, 2, 1, 3]).out_of_order == 3
  expect usage_after([1, 2]).out_of_order == 1
  expect usage_after([0, 0, 1]).out_of_order == 1
}

test "the checksum depends on the order and on the passes" {
  expect usage_after([0, 1]).checksum != usage_after([1, 0]).checksum
  expect usage_after([0, 1], passes: 1).checksum != usage_after([0, 1], passes: 2).checksum
}

test "the checksum is the plain one" {
  passes = u8(each(0, 1, 3))
  expect usage_after([0, 1], passes).checksum
    == plain.checksum(plain.checksum(0, 0, 100, passes), 1, 100, passes)
}

type Few = Int where 0 <= it < 4

test "in any order, it keeps the totals that plain counters do" (
  packets: List<(Few, PacketSize, Few)>,
) {
  var bucket = Bucket.new(4), model = [Usage {}; 4], next_sequences = [0; 4]
  for (slot, size, sequence) in packets {
    bucket.record(Packet.new(flow_of(0, slot), size, sequence), 0)
    edit usage = model[slot]
    usage.packets += 1
    usage.bytes += size
    usage.out_of_order += Int(sequence != next_sequences[slot])
    usage.checksum = plain.checksum(usage.checksum, sequence, size, 0)
    next_sequences[slot] = sequence + 1
  }

  for slot, usage in model { expect bucket.usage_of(slot) == usage }
}
