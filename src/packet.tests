// Expects 16,000 connections to fill 16 buckets to within a tenth of an equal share.
fn expect_even_spread(connection: fn(Int) -> Connection) {
  var counts = [0; 16]
  for i in 0..16_000 { counts[connection(i).bucket(16)] += 1 }
  expect counts.all(count => 900 <= count <= 1100)
}

test "connections that differ in just one field spread over the buckets" {
  (subscriber, server) = (Endpoint { address: 1, port: 3 }, Endpoint { address: 2, port: 4 })
  expect_even_spread(i => Connection {
    subscriber: Endpoint { ..subscriber, address: u32(i) },
    server,
  })

  expect_even_spread(i => Connection { subscriber, server: Endpoint { ..server, address: u32(i) } })
  expect_even_spread(i => Connection {
    subscriber: Endpoint { ..subscriber, port: u16(i) },
    server,
  })

  expect_even_spread(i => Connection { subscriber, server: Endpoint { ..server, port: u16(i) } })
}

test first_owner {
  0, 3      => 0
  2, 3      => 2
  4, 3      => 1
  65_535, 1 => 0
}

test "a packet gives back what it was made from" (
  bucket: BucketId,
  slot: Slot,
  size: PacketSize,
  sequence: Int,
) {
  packet = Packet.new(flow_of(bucket, slot), size, sequence)
  expect packet.bucket() == bucket and packet.slot() == slot
  expect packet.size() == size and packet.sequence == sequence
}
