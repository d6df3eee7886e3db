// Sorts packets into batches for the workers, and moves buckets between them.
//
// A move keeps each connection's packets in order like this:
// 1. The old owner is sent its unfinished batch and then a marker. The bucket's new packets are
//    held here.
// 2. When the old owner reaches the marker, all of the bucket's earlier packets have left. It hands
//    the state back.
// 3. The new owner is sent the state, then the held packets, and then any later ones.
//
// This module never waits. It only lists what to send, and whoever runs it has to deliver each
// worker's messages in that order.
import ./packet { BucketId, Packet, WorkerId, first_owner }
import ./placement { Load }
import ./scenario { Positive, Scenario }
import ./worker { Handover, Marker, Message }

// While a bucket is crossing, `owner` is its new owner and `held` isn't none.
type Route { owner: WorkerId, held: List<Packet>? = none }

spec fn Route.is_open_to(self, worker: Int) -> Bool { @owner == worker and @held is none }

pub data Delivery { to: WorkerId, message: Message }

pub type Dispatcher {
  batch_size: Positive,
  routes: List<Route>,

  // Each worker's unfinished batch.
  batches: List<List<Packet>>,
  outbox: Deque<Delivery> = Deque(),

  // The bytes that have arrived for each bucket in this window, whether or not they were held.
  loads: List<Load>,
  pub readonly crossing_count: Int = 0,

  // How many packets were held, over all the moves that have finished.
  pub readonly held_count: Int = 0,
}
  // No packet is in an unfinished batch while its bucket is crossing, or in the batch of a worker
  // that isn't its owner.
  claim 1 <= @routes.size <= 65_536
  claim every worker, batch in @batches {
    every packet in batch { @routes[packet.bucket()].is_open_to(worker) }
  }

  // A held packet waits with its own bucket.
  claim every bucket, route in @routes {
    if route.held is some(held) {
      every packet in held { packet.bucket() == bucket }
    }
  }

pub fn Dispatcher.new(scenario: Scenario) -> Dispatcher {
  Dispatcher {
    batch_size: scenario.batch,
    routes: List.filled_by(scenario.buckets, bucket => Route {
      owner: first_owner(bucket, scenario.workers),
    }),
    batches: List.filled_by(scenario.workers, _ => List<Packet>()),
    loads: List<Load>.filled(scenario.buckets, 0),
  }
}

pub fn Dispatcher.accept(edit self, packet: Packet) {
  bucket = packet.bucket()
  @loads[bucket] += packet.size()
  if edit @routes[bucket].held is some(held) {
    held.push(packet)
  } else {
    @add_to_batch(@routes[bucket].owner, packet)
  }
}

pub fn Dispatcher.begin_move(edit self, bucket: BucketId, to: WorkerId, now: MonotonicTime) {
  // The marker goes to the old owner, behind all else that has been sent.
  claim @outbox.last()
    == Delivery { to: (old @routes)[bucket].owner, message: :release(Marker { bucket, sent: now }) }

  claim @routes[bucket].owner == to and @routes[bucket].held is not none

  if @routes[bucket].held is not none { panic("a bucket was moved while it was crossing") }
  from = @routes[bucket].owner
  @send_batch(from)
  @outbox.push_back(Delivery { to: from, message: :release(Marker { bucket, sent: now }) })
  @routes[bucket] = Route { owner: to, held: List<Packet>() }
  @crossing_count += 1
}

pub fn Dispatcher.finish_move(edit self, take handover: Handover) {
  // The state goes to the new owner, ahead of the held packets.
  claim @outbox.get(old @outbox.size) == Delivery {
    to: (old @routes)[(old handover).marker.bucket].owner,
    message: :adopt(old handover),
  }

  bucket = handover.marker.bucket
  held = @routes[bucket].held.take() else panic("a bucket that wasn't crossing was handed back")
  to = @routes[bucket].owner
  @crossing_count -= 1
  @held_count += held.size
  @outbox.push_back(Delivery { to, message: :adopt(handover) })
  for packet in held { @add_to_batch(to, packet) }

  // The held packets are late already, so they don't wait for their batch to fill.
  @send_batch(to)
}

// Sends the unfinished batches, so that a quiet worker's packets don't wait for long, and returns
// each bucket's load in the window.
pub fn Dispatcher.end_window(edit self) -> List<Load> {
  for worker in 0..@batches.size { @send_batch(worker) }
  replace(edit @loads, List<Load>.filled(@routes.size, 0))
}

pub fn Dispatcher.next_delivery(edit self) -> Delivery? { @outbox.pop_front() }

fn Dispatcher.add_to_batch(edit self, worker: WorkerId, packet: Packet) {
  proved require @routes[packet.bucket()].is_open_to(worker)

  @batches[worker].push(packet)
  if @batches[worker].size == @batch_size { @send_batch(worker) }
}

fn Dispatcher.send_batch(edit self, worker: WorkerId) {
  if @batches[worker].is_empty() { return }
  batch = replace(edit @batches[worker], [])

  // The next batch is likely to be as long as this one.
  @batches[worker].reserve(batch.size)
  @outbox.push_back(Delivery { to: worker, message: :packets(batch) })
}
