import ./bucket { Usage }
import ./packet { flow_of }

const one_bucket = Scenario { workers: 2, buckets: 1 }
const ann = flow_of(0, 0)

test "a connection's totals and sequence carry on at its new worker" {
  var first = Worker.new(0, one_bucket, [1]), second = Worker.new(1, one_bucket, [1])
  var left = List<Packet>()
  packets = List.filled_by(3, i => Packet.new(ann, u16(100 + i), i))
  start = Clock.monotonic()

  expect first.handle(:packets(copy packets[..2]), start, batch => left.extend(batch)) is none
  handover = first.handle(:release(Marker { bucket: 0, sent: start }), start + 1ms, _ => {})
    else panic("a marker releases the state")

  expect first.buckets[0] is none and second.buckets[0] is none
  expect second.handle(:adopt(handover), start + 3ms, _ => {}) is none
  expect second.handle(:packets([packets[2]]), start + 4ms, batch => left.extend(batch)) is none

  expect left == packets
  expect second.buckets[0] is some(bucket)
    and bucket.usage_of(0) is Usage { packets: 3, bytes: 303, out_of_order: 0, .. }

  expect first.bytes == 201 and second.bytes == 102
  expect first.handover_delays.is_empty() and second.handover_delays == [3ms]
}

test "buckets start out dealt in turn" {
  worker = Worker.new(1, Scenario { workers: 3, buckets: 5 }, [1; 5])
  expect worker.buckets.map(bucket => bucket is not none) == [false, true, false, false, true]
}
