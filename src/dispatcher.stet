// Sorts packets into batches for the workers, and moves buckets between them.
//
// A move keeps each connection's packets in order like this:
// 1. The old owner is sent its unfinished batch and then a marker. The bucket's new packets are
//    held here.
// 2. When the old owner reaches the marker, all of the bucket's earlier packets have left. It hands
//    the state back.
// 3. The new owner is sent the state, then the held packets, and then any later ones.
//
// This module never waits. It only lists what to send, and whoever runs it has to deliver each
// worker's messages in that order.
import ./packet { BucketId, Packet, WorkerId, first_owner }
import ./placement { Load }
import ./scenario { Positive, Scenario }
import ./worker { Handover, Marker, Message }

// A bucket's route is the number of its owner, or else this, which no worker has.
const is_crossing: u8 = 255

type Crossing { to: WorkerId, held: List<Packet> = [] }

pub data Delivery { to: WorkerId, message: Message }

pub type Dispatcher {
  batch_size: Positive,
  routes: List<u8>,
  crossings: Map<BucketId, Crossing> = Map(),

  // Each worker's unfinished batch.
  batches: List<List<Packet>>,
  outbox: Deque<Delivery> = Deque(),

  // The bytes that have arrived for each bucket in this window, whether or not they were held.
  loads: List<Load>,

  // How many packets were held, over all the moves that have finished.
  pub readonly held_count: Int = 0,
}
  // No packet is in an unfinished batch while its bucket is crossing, or in the batch of a worker
  // that isn't its owner.
  tested claim @batches.size <= is_crossing
  tested claim every worker, batch in @batches {
    every packet in batch {
      packet.bucket() < @routes.size and @routes[packet.bucket()] == worker
    }
  }

  // A held packet waits with its own bucket.
  tested claim every bucket, crossing in @crossings {
    bucket < @routes.size
      and @routes[bucket] == is_crossing
      and every packet in crossing.held { packet.bucket() == bucket }
  }

pub fn Dispatcher.new(scenario: Scenario) -> Dispatcher {
  Dispatcher {
    batch_size: scenario.batch,
    routes: List.filled_by(scenario.buckets, bucket => u8(first_owner(bucket, scenario.workers))),
    batches: List.filled_by(scenario.workers, _ => List<Packet>()),
    loads: List<Load>.filled(scenario.buckets, 0),
  }
}

pub fn Dispatcher.is_moving(self) -> Bool { not @crossings.is_empty() }

pub fn Dispatcher.accept(edit self, packets: [Packet]) {
  var done: Size = 0
  loop {
    done += fill_batches(packets[done..], @routes, edit @loads, edit @batches, @batch_size)
    packet = packets.get(done) else return
    done += 1

    bucket = packet.bucket()
    @loads[bucket] += packet.size()
    if @routes[bucket] == is_crossing {
      edit crossing = @crossings.get(bucket) else panic("a bucket's move was forgotten")
      crossing.held.push(packet)
    } else {
      @add_to_batch(@routes[bucket], packet)
    }
  }
}

// Does the common case of `accept`, and returns how many packets it took. It stops at one that has
// to be held, or would complete a batch.
simd fn fill_batches(
  packets: [Packet],
  routes: [u8],
  edit loads: [Load],
  edit batches: [List<Packet>],
  batch_size: Positive,
) -> Size {
  require loads.size == routes.size

  for i, packet in packets {
    edit batch = batches.get(routes[packet.bucket()]) else return i
    if batch.size >= batch_size - 1 { return i }
    batch.push(packet)
    loads[packet.bucket()] += packet.size()
  }

  packets.size
}

pub fn Dispatcher.begin_move(edit self, bucket: BucketId, to: WorkerId, now: MonotonicTime) {
  // The marker goes to the old owner, behind all else that has been sent.
  tested claim @outbox.last()
    == Delivery { to: (old @routes)[bucket], message: :release(Marker { bucket, sent: now }) }

  tested claim @routes[bucket] == is_crossing and @crossings.get(bucket) == Crossing { to }

  from = @routes[bucket]
  if from == is_crossing { panic("a bucket was moved while it was crossing") }
  @send_batch(from)
  @outbox.push_back(Delivery { to: from, message: :release(Marker { bucket, sent: now }) })
  @routes[bucket] = is_crossing
  @crossings[bucket] = Crossing { to }
}

pub fn Dispatcher.finish_move(edit self, take handover: Handover) {
  // The state goes to the new owner, ahead of the held packets.
  tested claim (old @crossings).get((old handover).marker.bucket) is some(crossing)
    and @outbox.get(old @outbox.size) == Delivery { to: crossing.to, message: :adopt(old handover) }

  bucket = handover.marker.bucket
  Crossing { to, held } =
    @crossings.swap_remove(bucket) else panic("a bucket that wasn't crossing was handed back")

  @routes[bucket] = u8(to)
  @held_count += held.size
  @outbox.push_back(Delivery { to, message: :adopt(handover) })
  for packet in held { @add_to_batch(to, packet) }

  // The held packets are late already, so they don't wait for their batch to fill.
  @send_batch(to)
}

// Sends the unfinished batches, so that a quiet worker's packets don't wait for long, and returns
// each bucket's load in the window.
pub fn Dispatcher.end_window(edit self) -> List<Load> {
  for worker in 0..@batches.size { @send_batch(worker) }
  replace(edit @loads, List<Load>.filled(@routes.size, 0))
}

pub fn Dispatcher.next_delivery(edit self) -> Delivery? { @outbox.pop_front() }

fn Dispatcher.add_to_batch(edit self, worker: WorkerId, packet: Packet) {
  proved require packet.bucket() < @routes.size and @routes[packet.bucket()] == worker

  @batches[worker].push(packet)
  if @batches[worker].size == @batch_size { @send_batch(worker) }
}

fn Dispatcher.send_batch(edit self, worker: WorkerId) {
  if @batches[worker].is_empty() { return }
  batch = replace(edit @batches[worker], [])

  // The next batch is likely to be as long as this one.
  @batches[worker].reserve(batch.size)
  @outbox.push_back(Delivery { to: worker, message: :packets(batch) })
}
