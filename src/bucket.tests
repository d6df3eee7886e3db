import ./packet { PacketSize }
import ./plain

const ann = Connection { subscriber: 1, server: 9, subscriber_port: 1, server_port: 443 }
const bo = Connection { ..ann, subscriber_port: 2 }

fn usage_after(sequences: [Int], passes: u8 = 1) -> Usage {
  var bucket = Bucket.new()
  for sequence in sequences {
    bucket.record(Packet { connection: ann, size: 100, sequence }, passes)
  }

  bucket.usage_of(ann) else panic("no packet was sent")
}

test "each connection has its own totals" {
  var bucket = Bucket.new()
  bucket.record(Packet { connection: ann, size: 64, sequence: 0 }, 1)
  bucket.record(Packet { connection: bo, size: 700, sequence: 0 }, 1)
  bucket.record(Packet { connection: ann, size: 1500, sequence: 1 }, 1)
  expect bucket.usage_of(ann) is some(Usage { packets: 2, bytes: 1564, out_of_order: 0, .. })
  expect bucket.usage_of(bo) is some(Usage { packets: 1, bytes: 700, out_of_order: 0, .. })
}

test "a packet that's swapped, skipped or repeated is noticed" {
  expect usage_after([0, 1, 2, 3]).out_of_order == 0
  expect usage_after([0, 2, 1, 3]).out_of_order == 3
  expect usage_after([1, 2]).out_of_order == 1
  expect usage_after([0, 0, 1]).out_of_order == 1
}

test "the checksum depends on the order and on the passes" {
  expect usage_after([0, 1]).checksum != usage_after([1, 0]).checksum
  expect usage_after([0, 1], passes: 1).checksum != usage_after([0, 1], passes: 2).checksum
}

test "the checksum is the plain one" {
  passes = u8(each(0, 1, 3))
  expect usage_after([0, 1], passes).checksum
    == plain.checksum(plain.checksum(0, 0, 100, passes), 1, 100, passes)
}

// Port 0 makes the connection that a free slot is filled with.
test "it keeps the same totals as a Map" (packets: List<(u8, PacketSize)>) {
  var bucket = Bucket.new(), model = Map<Connection, Int>()
  for (port, size) in packets {
    connection = Connection { ..free_slot.connection, subscriber_port: port }
    expect bucket.usage_of(connection)?.bytes == model.get(connection)
    bucket.record(Packet { connection, size, sequence: 0 }, 0)
    model.get_or_insert(connection, 0) += size
  }

  var listed = List<(Connection, Int)>()
  bucket.each_connection((connection, usage) => listed.push((connection, usage.bytes)))
  expect listed.size == model.size and Map.of_pairs(listed) == model
}

test "no connection is lost as the table grows" {
  var bucket = Bucket.new()
  connections = List.filled_by(3000, i => Connection { ..ann, subscriber: u32(i) })
  for sequence in 0..2 {
    for connection in connections { bucket.record(Packet { connection, size: 64, sequence }, 0) }
  }

  expect connections.all(connection => bucket.usage_of(connection)?.bytes == 128)
  expect bucket.slots.size == 8192
}
