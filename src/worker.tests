import random
import sim
import ./bucket { Usage }
import ./packet { flow_of }
import ./plain

const one_bucket = Scenario { workers: 2, buckets: 1 }
const ann = flow_of(0, 0)

test "a connection's totals and sequence carry on at its new worker" {
  var first = Worker.new(0, one_bucket, [1]), second = Worker.new(1, one_bucket, [1])
  var left = List<Packet>()
  packets = List.filled_by(3, i => Packet.new(ann, u16(100 + i), i))
  start = Clock.monotonic()

  expect first.handle(:packets(copy packets[..2]), start, batch => left.extend(batch)) is none
  handover = first.handle(:release(Marker { bucket: 0, sent: start }), start + 1ms, _ => {})
    else panic("a marker releases the state")

  expect first.buckets[0] is none and second.buckets[0] is none
  expect second.handle(:adopt(handover), start + 3ms, _ => {}) is none
  expect second.handle(:packets([packets[2]]), start + 4ms, batch => left.extend(batch)) is none

  expect left == packets
  expect second.buckets[0] is some(bucket)
    and bucket.usage_of(0) is Usage { packets: 3, bytes: 303, out_of_order: 0, .. }

  expect first.bytes == 201 and second.bytes == 102
  expect first.handover_delays.count() == 0 and second.handover_delays.count() == 1
  expect second.handover_delays.percentile(100) == 3ms
}

// Takes bucket 0 from the worker and gives it back a millisecond later, again and again.
fn Worker.hand_over(edit self, times: Int, start: MonotonicTime) {
  for _ in 0..times {
    @adopt(@release(Marker { bucket: 0, sent: start }), start + 1ms)
  }
}

test "more handovers of the same length take no more memory" {
  var worker = Worker.new(0, one_bucket, [1])
  start = Clock.monotonic()
  worker.hand_over(1, start)
  expect sim.bytes_allocated(() => worker.hand_over(1000, start)) == 0
}

test "buckets start out dealt in turn" {
  worker = Worker.new(1, Scenario { workers: 3, buckets: 5 }, [1; 5])
  expect worker.buckets.map(bucket => bucket is not none) == [false, true, false, false, true]
}

fn checksum_after(sequences: [Int], work: u8 = 1) -> u64 {
  var worker = Worker.new(0, Scenario { ..one_bucket, work }, [1])
  worker.forward(sequences.map(sequence => Packet.new(ann, 100, sequence)))
  checksum_of(worker.buckets, ann)
}

test "the checksum depends on the order and on the passes" {
  expect checksum_after([0, 1]) != checksum_after([1, 0])
  expect checksum_after([0, 1], work: 1) != checksum_after([0, 1], work: 2)
}

// Sends two batches, in which the first connections are the busiest.
fn expect_plain_checksums(
  seed: Int,
  connections: Int,
  batch_size: Int,
  work: u8,
  smallest: Int = 64,
  largest: Int = 1500,
) {
  var rng = random.new(seed), model = Map<Flow, (Int, u64)>()
  var worker = Worker.new(0, Scenario { workers: 1, buckets: 3, work }, [connections; 3])
  for _ in 0..2 {
    worker.forward(List.filled_by(batch_size, _ => {
      connection = rng.below(rng.between(1, connections))
      flow = flow_of(connection % 3, connection)
      size = rng.choice([smallest, smallest + 1, largest, rng.between(smallest, largest)])
        else panic("there are four")
      (sequence, checksum) = model.get(flow) else (0, 0)
      model[flow] = (sequence + 1, plain.checksum(checksum, sequence, size, work))
      Packet.new(flow, u16(size), sequence)
    }))
  }

  for flow, (_, checksum) in model { expect checksum_of(worker.buckets, flow) == checksum }
}

type Some = Int where 1 <= it <= 24
type Passes = u8 where it <= 3

test "the checksums are the plain ones" (seed: Int, connections: Some, size: Some, work: Passes) {
  expect_plain_checksums(seed, connections, size, work)
}

test "the checksums are the plain ones in long batches, and with many passes" {
  expect_plain_checksums(1, each(1, 5, 3000), each(max_run, max_run + 1), 1)
  expect_plain_checksums(1, 3, 4, 255)
}

// A stretch is 2,040 bytes.
test "every word of a payload is read, from the smallest packet to the largest" {
  largest = each(21, 2040, 2041, 2049, 4081, 9000, 65_535)
  expect_plain_checksums(1, each(1, 2, 9), 12, each(1, 2), smallest: 20, largest: largest)
}
