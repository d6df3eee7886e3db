// Sorts packets into batches for the workers, and moves buckets between them.
//
// A move keeps each connection's packets in order like this:
// 1. The old owner is sent its unfinished batch and then a marker. The bucket's new packets are
//    held here.
// 2. When the old owner reaches the marker, all of the bucket's earlier packets have left. It hands
//    the state back.
// 3. The new owner is sent the state, then the held packets, and then any later ones.
//
// This module never waits. It only lists what to send, and whoever runs it has to deliver each
// worker's messages in that order.
import ./history { Routing, all_go_by }
import ./packet { BucketId, Packet, WorkerId, first_owner, min_packet_size }
import ./placement { Load }
import ./scenario { Positive, Scenario }
import ./worker { Handover, Marker, Message }

// The most packets that are sorted together.
const tray_size = 256

type TrayCount = Int where 0 <= it <= tray_size

// Packets are sorted into a tray for each route, which needs no test of whether a batch is full.
// Each tray is then emptied in one copy.
type Tray {
  packets: [Packet; tray_size] = [Packet.new(0, min_packet_size, 0); tray_size],
  count: TrayCount = 0,
}

fn Tray.contents(self) -> [Packet] { @packets[..@count] }

type Crossing { to: WorkerId, held: List<Packet> = [] }

pub data Delivery { to: WorkerId, message: Message }

pub type Dispatcher {
  batch_size: Positive,

  // A bucket's route is the number of its owner. While it's crossing, it's the number of workers.
  routes: List<u8>,
  crossings: Map<BucketId, Crossing> = Map(),
  trays: List<Tray>,

  // Each worker's unfinished batch.
  batches: List<List<Packet>>,
  outbox: Deque<Delivery> = Deque(),

  // Lists that the workers have finished with. Only their memory is used.
  pub spares: List<List<Packet>> = [],

  // The bytes that have arrived for each bucket in this window, whether or not they were held.
  loads: List<Load>,

  // How many packets were held, over all the moves that have finished.
  pub readonly held_count: Int = 0,

  // All that `next_delivery` has returned.
  pub readonly delivered: ProofOnly<List<Delivery>> = proof_only([]),
}
  claim every method except [next_delivery] { identical(@delivered, old @delivered) }

  // A packet or a marker is only sent to a worker that has been sent its bucket's state, or began
  // with it, and has had no marker for it since.
  claim Routing.of(@delivered, @routes, @batches).agrees_with(@outbox)

  // No packet is left in a tray, where a marker could overtake it.
  claim @trays.size == @batches.size + 1
  claim every tray in @trays { tray.count == 0 }

  // No packet is in an unfinished batch while its bucket is crossing, or in the batch of a worker
  // that isn't its owner.
  claim every worker, batch in @batches { all_go_by(batch, @routes, worker) }

  // A held packet waits with its own bucket.
  claim every bucket, crossing in @crossings {
    bucket < @routes.size
      and @routes[bucket] == @batches.size
      and every packet in crossing.held { packet.bucket() == bucket }
  }

pub fn Dispatcher.new(scenario: Scenario) -> Dispatcher {
  Dispatcher {
    batch_size: scenario.batch,
    routes: List.filled_by(scenario.buckets, bucket => u8(first_owner(bucket, scenario.workers))),
    trays: List.filled(scenario.workers + 1, Tray {}),
    batches: List.filled_by(scenario.workers, _ => List<Packet>()),
    loads: List<Load>.filled(scenario.buckets, 0),
  }
}

pub fn Dispatcher.is_moving(self) -> Bool { not @crossings.is_empty() }

pub fn Dispatcher.accept(edit self, packets: [Packet]) {
  for part in packets.chunks(tray_size) { @accept_part(part) }
}

fn Dispatcher.accept_part(edit self, packets: [Packet]) {
  spec routing = Routing.of(@delivered, @routes, @batches)
  sort_into_trays(packets, @routes, edit @loads, edit @trays)
  for worker in 0..@batches.size {
    add_to_batch(
      worker,
      @trays[worker].contents(),
      @batch_size,
      edit @batches[worker],
      edit @outbox,
      edit @spares,
      proof_only(routing),
    )
    @trays[worker].count = 0
  }

  for packet in @trays[@batches.size].contents() {
    edit crossing = @crossings.get(packet.bucket()) else panic("a bucket's move was forgotten")
    crossing.held.push(packet)
  }

  @trays[@batches.size].count = 0
}

simd fn sort_into_trays(packets: [Packet], routes: [u8], edit loads: [Load], edit trays: [Tray]) {
  require packets.size <= tray_size, loads.size == routes.size
  proved require every tray in trays { tray.count == 0 }
  claim every route, tray in trays { all_go_by(tray.contents(), routes, route) }

  // In one loop, each packet would wait to learn whether the last one went in the same tray.
  var found = [u8(0); tray_size]
  for i, packet in packets {
    invariant every j in 0..i {
      packets[j].bucket() < routes.size and found[j] == routes[packets[j].bucket()]
    }

    loads[packet.bucket()] += packet.size()
    found[i] = routes[packet.bucket()]
  }

  for i, packet in packets {
    edit tray = trays[found[i]]
    at = tray.count
    tray.packets[at] = packet
    tray.count = at + 1
  }
}

pub fn Dispatcher.begin_move(edit self, bucket: BucketId, to: WorkerId, now: MonotonicTime) {
  // The marker goes to the old owner, behind all else that has been sent.
  claim @outbox.last()
    == Delivery { to: (old @routes)[bucket], message: :release(Marker { bucket, sent: now }) }

  claim @routes[bucket] == @batches.size and @crossings.get(bucket) == Crossing { to }

  from = @routes[bucket]
  if from == @batches.size { panic("a bucket was moved while it was crossing") }
  spec routing = Routing.of(@delivered, @routes, @batches)
  send_batch(from, edit @batches[from], edit @outbox, edit @spares, proof_only(routing))
  @outbox.push_back(Delivery { to: from, message: :release(Marker { bucket, sent: now }) })
  @routes[bucket] = u8(@batches.size)
  @crossings[bucket] = Crossing { to }
}

pub fn Dispatcher.finish_move(edit self, take handover: Handover) {
  // The state goes to the new owner, ahead of the held packets.
  claim (old @crossings).get((old handover).marker.bucket) is some(crossing)
    and @outbox.get(old @outbox.size) == Delivery { to: crossing.to, message: :adopt(old handover) }

  bucket = handover.marker.bucket
  Crossing { to, held } =
    @crossings.swap_remove(bucket) else panic("a bucket that wasn't crossing was handed back")

  @routes[bucket] = u8(to)
  @held_count += held.size
  @outbox.push_back(Delivery { to, message: :adopt(handover) })
  spec routing = Routing.of(@delivered, @routes, @batches)
  add_to_batch(
    to,
    held,
    @batch_size,
    edit @batches[to],
    edit @outbox,
    edit @spares,
    proof_only(routing),
  )

  // The held packets are late already, so they don't wait for their batch to fill.
  send_batch(to, edit @batches[to], edit @outbox, edit @spares, proof_only(routing))
}

// Sends the unfinished batches, so that a quiet worker's packets don't wait for long, and returns
// each bucket's load in the window.
pub fn Dispatcher.end_window(edit self) -> List<Load> {
  spec routing = Routing.of(@delivered, @routes, @batches)
  for worker in 0..@batches.size {
    send_batch(worker, edit @batches[worker], edit @outbox, edit @spares, proof_only(routing))
  }

  replace(edit @loads, List<Load>.filled(@routes.size, 0))
}

pub fn Dispatcher.next_delivery(edit self) -> Delivery? {
  claim (result is none) == (old @outbox).is_empty()
  claim identical(
    @delivered,
    if result is some(delivery) { old @delivered + [delivery] } else { old @delivered },
  )

  delivery = try @outbox.pop_front()
  @delivered = proof_only(@delivered + [delivery])
  delivery
}

fn add_to_batch(
  worker: WorkerId,
  packets: [Packet],
  batch_size: Positive,
  edit batch: List<Packet>,
  edit outbox: Deque<Delivery>,
  edit spares: List<List<Packet>>,
  routing: ProofOnly<Routing>,
) {
  proved require routing.are_for(packets, worker) and routing.are_for(batch, worker)
  proved require routing.agrees_with(outbox)
  claim routing.are_for(batch, worker) and routing.agrees_with(outbox)
  claim every packet in batch { (old batch).has(packet) or packets.has(packet) }

  var done: Size = 0
  while done < packets.size {
    count = min(packets.size - done, batch_size - batch.size)
    batch.extend(packets[done..done + count])
    done += count
    if batch.size == batch_size {
      send_batch(worker, edit batch, edit outbox, edit spares, routing)
    }
  }
}

fn send_batch(
  worker: WorkerId,
  edit batch: List<Packet>,
  edit outbox: Deque<Delivery>,
  edit spares: List<List<Packet>>,
  routing: ProofOnly<Routing>,
) {
  proved require routing.are_for(batch, worker) and routing.agrees_with(outbox)
  claim batch.is_empty() and routing.agrees_with(outbox)

  if batch.is_empty() { return }
  packets = replace(edit batch, spares.pop() else [])
  batch.clear()

  // The next batch is likely to be as long as this one.
  batch.reserve(packets.size)
  outbox.push_back(Delivery { to: worker, message: :packets(packets) })
}
