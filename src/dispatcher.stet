// Sorts packets into batches for the workers, and moves buckets between them.
//
// A move keeps each connection's packets in order like this:
// 1. The old owner is sent its unfinished batch and then a marker. The bucket's new packets are
//    held here.
// 2. When the old owner reaches the marker, all of the bucket's earlier packets have left. It hands
//    the state back.
// 3. The new owner is sent the state, then the held packets, and then any later ones.
//
// This module never waits. It only lists what to send, and whoever runs it has to deliver each
// worker's messages in that order.
import ./history { Routing, all_go_by, are_loads_of, batch_keeps_order, in_bucket, packets_in }
import ./packet { BucketId, Packet, WorkerId, first_owner, min_packet_size }
import ./placement { Load, owner_after }
import ./scenario { Positive, Scenario }
import ./worker { Handover, Marker, Message }

// The most packets that are sorted together.
const tray_size = 256

type TrayCount = Int where 0 <= it <= tray_size

// Packets are sorted into a tray for each route, which needs no test of whether a batch is full.
// Each tray is then emptied in one copy.
type Tray {
  packets: [Packet; tray_size] = [Packet.new(0, min_packet_size, 0); tray_size],
  count: TrayCount = 0,
}

fn Tray.contents(self) -> [Packet] { @packets[..@count] }

type Crossing { to: WorkerId, held: List<Packet> = [] }

pub data Delivery { to: WorkerId, message: Message }

pub type Dispatcher {
  batch_size: Positive,

  // A bucket's route is the number of its owner. While it's crossing, it's the number of workers.
  pub readonly routes: List<u8>,
  crossings: Map<BucketId, Crossing> = Map(),
  trays: List<Tray>,

  // Each worker's unfinished batch.
  batches: List<List<Packet>>,
  pub readonly outbox: Deque<Delivery> = Deque(),

  // Lists that the workers have finished with. Only their memory is used.
  pub spares: List<List<Packet>> = [],

  // The bytes that have arrived for each bucket in this window, whether or not they were held.
  loads: List<Load>,

  // How many packets were held, over all the moves that have finished.
  pub readonly held_count: Int = 0,

  // All that `accept` has been given, the part of that since the last window ended, and all that
  // `next_delivery` has returned.
  pub readonly arrived: ProofOnly<List<Packet>> = proof_only([]),
  pub readonly window: ProofOnly<List<Packet>> = proof_only([]),
  pub readonly delivered: ProofOnly<List<Delivery>> = proof_only([]),

  // Each move that has begun, as its bucket and the new owner.
  pub readonly begun: ProofOnly<List<(BucketId, WorkerId)>> = proof_only([]),
}
  claim @routes.size <= 65_536
  claim every method {
    @routes.size == old @routes.size and @batches.size == old @batches.size
  }

  // Each history is only written where the thing that it records happens.
  claim every method except [accept, accept_part] { @arrived == old @arrived }
  claim every method except [accept, accept_part, end_window] { @window == old @window }
  claim every method except [begin_move] { @begun == old @begun }
  claim every method except [next_delivery] { identical(@delivered, old @delivered) }

  // A packet or a marker is only sent to a worker that has been sent its bucket's state, or began
  // with it, and has had no marker for it since.
  claim Routing.of(@delivered, @routes, @batches).agrees_with(@outbox)

  // Each bucket's packets have been sent once and in arrival order, apart from the latest, which
  // are waiting in that order.
  claim every bucket in 0..@routes.size {
    in_bucket(@arrived, bucket)
      == in_bucket(packets_in(@delivered + @outbox.items()), bucket)
        + waiting(bucket, @routes, @batches, @crossings)
  }

  // A packet that's held is counted once, when it's let go.
  claim every method except [accept, accept_part] {
    @held_count + held_in(@crossings) == old @held_count + held_in(old @crossings)
  }

  // Only the moves that have begun change where a bucket's packets go.
  claim every bucket, route in @routes {
    owner_after(@begun, bucket, @batches.size)
      == if @crossings.get(bucket) is some(crossing) { crossing.to } else { route }
  }

  // The loads are this window's bytes, and every packet has a bucket to count for.
  claim @loads.size == @routes.size and are_loads_of(@loads, @window)
  claim every packet in @arrived { packet.bucket() < @routes.size }

  // No packet is left in a tray, where a marker could overtake it.
  claim @trays.size == @batches.size + 1
  claim every tray in @trays { tray.count == 0 }

  // No packet is in an unfinished batch while its bucket is crossing, or in the batch of a worker
  // that isn't its owner.
  claim every worker, batch in @batches { all_go_by(batch, @routes, worker) }

  // Every bucket has an owner, or else is crossing.
  claim every bucket, route in @routes {
    route < @batches.size or (route == @batches.size and @crossings.has(bucket))
  }

  // A held packet waits with its own bucket.
  claim every bucket, crossing in @crossings {
    bucket < @routes.size
      and @routes[bucket] == @batches.size
      and every packet in crossing.held { packet.bucket() == bucket }
  }

// A bucket's packets that are held, or else in its owner's unfinished batch.
spec fn waiting(
  bucket: BucketId,
  routes: [u8],
  batches: [List<Packet>],
  crossings: Map<BucketId, Crossing>,
) -> [Packet] {
  if crossings.get(bucket) is some(crossing) { return crossing.held }
  route = routes.get(bucket) else return []
  if route < batches.size { in_bucket(batches[route], bucket) } else { [] }
}

pub fn Dispatcher.new(scenario: Scenario) -> Dispatcher {
  Dispatcher {
    batch_size: scenario.batch,
    routes: List.filled_by(scenario.buckets, bucket => u8(first_owner(bucket, scenario.workers))),
    trays: List.filled(scenario.workers + 1, Tray {}),
    batches: List.filled_by(scenario.workers, _ => List<Packet>()),
    loads: List<Load>.filled(scenario.buckets, 0),
  }
}

pub spec fn Dispatcher.worker_count(self) -> Int { @batches.size }

pub spec fn Dispatcher.has_no_batches(self) -> Bool {
  every batch in @batches { batch.is_empty() }
}

// Every packet that has arrived has been delivered once, and each bucket's in arrival order.
pub spec fn Dispatcher.has_delivered_all(self) -> Bool {
  every bucket in 0..@routes.size {
    in_bucket(packets_in(@delivered), bucket) == in_bucket(@arrived, bucket)
  }
}

pub spec fn Dispatcher.held_now(self) -> Int { held_in(@crossings) }

spec fn held_in(crossings: Map<BucketId, Crossing>) -> Int {
  crossings.values().sum(crossing => crossing.held.size)
}

spec fn count_going_by(packets: [Packet], routes: [u8], route: Int) -> Int {
  packets.count(packet => routes.get(packet.bucket()) is some(own) and own == route)
}

pub fn Dispatcher.is_moving(self) -> Bool { not @crossings.is_empty() }

pub fn Dispatcher.accept(edit self, packets: [Packet]) {
  claim @arrived == old @arrived + packets and @window == old @window + packets

  // It holds just the packets whose buckets are crossing.
  claim @held_now() == (old self).held_now() + count_going_by(packets, @routes, @batches.size)
  claim @held_count == old @held_count and @routes == old @routes

  for part in packets.chunks(tray_size) {
    invariant @arrived + _rest.remaining().flat_map(later => later) == old @arrived + packets
    invariant @window + _rest.remaining().flat_map(later => later) == old @window + packets
    invariant @held_now()
        + count_going_by(_rest.remaining().flat_map(later => later), @routes, @batches.size)
      == (old self).held_now() + count_going_by(packets, @routes, @batches.size)

    @accept_part(part)
  }
}

fn Dispatcher.accept_part(edit self, packets: [Packet]) {
  claim @arrived == old @arrived + packets and @window == old @window + packets
  claim @held_now() == (old self).held_now() + count_going_by(packets, @routes, @batches.size)
  claim @held_count == old @held_count and @routes == old @routes

  @arrived = proof_only(@arrived + packets)
  @window = proof_only(@window + packets)
  spec routing = Routing.of(@delivered, @routes, @batches)
  sort_into_trays(packets, @routes, edit @loads, edit @trays)
  spec sorted = @trays
  for worker in 0..@batches.size {
    invariant @trays.size == sorted.size and @batches.size == routing.workers
    invariant every route, tray in @trays {
      if route < worker { tray.count == 0 } else { tray == sorted[route] }
    }

    invariant routing.agrees_with(@outbox)
    invariant every route in 0..@batches.size { all_go_by(@batches[route], @routes, route) }
    invariant every bucket, route in @routes {
      in_bucket(routing.sent(@outbox), bucket) + waiting(bucket, @routes, @batches, @crossings)
        == in_bucket(old @arrived, bucket)
          + (if route < worker { in_bucket(packets, bucket) } else { [] })
    }

    spec sent = routing.sent(@outbox)
    spec batch = @batches[worker]
    add_to_batch(
      worker,
      @trays[worker].contents(),
      @batch_size,
      edit @batches[worker],
      edit @outbox,
      edit @spares,
      proof_only(routing),
    )
    proof batch_keeps_order(
      sent,
      routing.sent(@outbox),
      batch,
      @batches[worker],
      sorted[worker].contents(),
      @routes,
      worker,
    )
    @trays[worker].count = 0
  }

  spec to_hold = @trays[@batches.size].contents()
  for i, packet in @trays[@batches.size].contents() {
    invariant held_in(@crossings) == held_in(old @crossings) + i
    invariant every bucket: BucketId { @crossings.has(bucket) == (old @crossings).has(bucket) }
    invariant every bucket, crossing in old @crossings {
      @crossings.get(bucket) is some(now)
        and now.to == crossing.to
        and now.held == crossing.held + in_bucket(to_hold[..i], bucket)
    }

    edit crossing = @crossings.get(packet.bucket()) else panic("a bucket's move was forgotten")
    crossing.held.push(packet)
  }

  @trays[@batches.size].count = 0
}

simd fn sort_into_trays(packets: [Packet], routes: [u8], edit loads: [Load], edit trays: [Tray]) {
  require packets.size <= tray_size, loads.size == routes.size
  proved require every tray in trays { tray.count == 0 }
  claim every route, tray in trays { all_go_by(tray.contents(), routes, route) }
  claim every bucket, route in routes {
    if route < trays.size {
      in_bucket(trays[route].contents(), bucket) == in_bucket(packets, bucket)
    }
  }

  claim every route, tray in trays { tray.count == count_going_by(packets, routes, route) }
  claim every packet in packets { packet.bucket() < routes.size }
  claim every bucket, load in loads {
    load == (old loads)[bucket] + in_bucket(packets, bucket).sum(packet => packet.size())
  }

  // In one loop, each packet would wait to learn whether the last one went in the same tray.
  var found = [u8(0); tray_size]
  for i, packet in packets {
    invariant every j in 0..i {
      packets[j].bucket() < routes.size and found[j] == routes[packets[j].bucket()]
    }

    loads[packet.bucket()] += packet.size()
    found[i] = routes[packet.bucket()]
  }

  for i, packet in packets {
    // Each tray has just its own route's packets so far, which gives the count of held ones.
    invariant every route, tray in trays {
      tray.count == count_going_by(packets[..i], routes, route)
    }

    // A bucket's packets all go in one tray, so they keep their order.
    invariant every bucket, route in routes {
      if route < trays.size {
        in_bucket(trays[route].contents(), bucket) == in_bucket(packets[..i], bucket)
      }
    }

    edit tray = trays[found[i]]
    at = tray.count
    tray.packets[at] = packet
    tray.count = at + 1
  }
}

pub fn Dispatcher.begin_move(edit self, bucket: BucketId, to: WorkerId, now: MonotonicTime) {
  // The marker goes to the old owner, behind all else that has been sent.
  claim @outbox.last()
    == Delivery { to: (old @routes)[bucket], message: :release(Marker { bucket, sent: now }) }

  claim @routes[bucket] == @batches.size and @crossings.get(bucket) == Crossing { to }
  claim @begun == old @begun + [(bucket, to)] and @held_count == old @held_count

  from = @routes[bucket]
  if from == @batches.size { panic("a bucket was moved while it was crossing") }
  spec routing = Routing.of(@delivered, @routes, @batches)
  send_batch(from, edit @batches[from], edit @outbox, edit @spares, proof_only(routing))
  @outbox.push_back(Delivery { to: from, message: :release(Marker { bucket, sent: now }) })
  @routes[bucket] = u8(@batches.size)
  @crossings[bucket] = Crossing { to }
  @begun = proof_only(@begun + [(bucket, to)])
  prove routing.sent(@outbox) == routing.sent(old @outbox) + (old @batches)[from]
  prove every other, route in old @routes {
    waiting(other, old @routes, old @batches, old @crossings)
      == in_bucket((old @batches)[from], other) + waiting(other, @routes, @batches, @crossings)
  } by {
    if route != from {
      filter_none((old @batches)[from], packet => packet.bucket() == other)
    }
  }
}

pub fn Dispatcher.finish_move(edit self, take handover: Handover) {
  // The state goes to the new owner, ahead of the held packets.
  claim (old @crossings).get((old handover).marker.bucket) is some(crossing)
    and @outbox.size > old @outbox.size
    and identical(@outbox.items()[old @outbox.size], Delivery {
      to: crossing.to,
      message: :adopt(old handover),
    })

  claim @held_now() <= (old self).held_now()
  claim if (old self).has_no_batches() { @has_no_batches() }

  bucket = handover.marker.bucket
  Crossing { to, held } =
    @crossings.swap_remove(bucket) else panic("a bucket that wasn't crossing was handed back")

  @routes[bucket] = u8(to)
  @held_count += held.size
  @outbox.push_back(Delivery { to, message: :adopt(handover) })
  spec routing = Routing.of(@delivered, @routes, @batches)
  add_to_batch(
    to,
    held,
    @batch_size,
    edit @batches[to],
    edit @outbox,
    edit @spares,
    proof_only(routing),
  )

  // The held packets are late already, so they don't wait for their batch to fill.
  send_batch(to, edit @batches[to], edit @outbox, edit @spares, proof_only(routing))
  prove routing.sent(@outbox) == routing.sent(old @outbox) + ((old @batches)[to] + held)
  prove every other, route in old @routes {
    waiting(other, old @routes, old @batches, old @crossings)
      == in_bucket((old @batches)[to] + held, other) + waiting(other, @routes, @batches, @crossings)
  } by {
    if route != to {
      filter_none((old @batches)[to], packet => packet.bucket() == other)
    }

    if other == bucket {
      filter_all(held, packet => packet.bucket() == other)
    } else {
      filter_none(held, packet => packet.bucket() == other)
    }
  }
}

// Sends the unfinished batches, so that a quiet worker's packets don't wait for long, and returns
// each bucket's load in the window.
pub fn Dispatcher.end_window(edit self) -> List<Load> {
  claim @has_no_batches()
  claim are_loads_of(result, old @window) and @window.is_empty()

  spec routing = Routing.of(@delivered, @routes, @batches)
  for worker in 0..@batches.size {
    spec sent = routing.sent(@outbox)
    spec batch = @batches[worker]
    send_batch(worker, edit @batches[worker], edit @outbox, edit @spares, proof_only(routing))
    proof batch_keeps_order(sent, routing.sent(@outbox), batch, [], [], @routes, worker)
  }

  @window = proof_only([])
  replace(edit @loads, List<Load>.filled(@routes.size, 0))
}

pub fn Dispatcher.next_delivery(edit self) -> Delivery? {
  claim (result is none) == (old @outbox).is_empty()
  claim identical(
    @delivered,
    if result is some(delivery) { old @delivered + [delivery] } else { old @delivered },
  )

  delivery = try @outbox.pop_front()
  @delivered = proof_only(@delivered + [delivery])
  delivery
}

fn add_to_batch(
  worker: WorkerId,
  packets: [Packet],
  batch_size: Positive,
  edit batch: List<Packet>,
  edit outbox: Deque<Delivery>,
  edit spares: List<List<Packet>>,
  routing: ProofOnly<Routing>,
) {
  proved require routing.are_for(packets, worker) and routing.are_for(batch, worker)
  proved require routing.agrees_with(outbox)
  claim routing.are_for(batch, worker) and routing.agrees_with(outbox)
  claim routing.sent(outbox) + batch == routing.sent(old outbox) + old batch + packets
  claim identical(outbox.items()[..old outbox.size], old outbox.items())
  claim every packet in batch { (old batch).has(packet) or packets.has(packet) }

  var done: Size = 0
  while done < packets.size {
    count = min(packets.size - done, batch_size - batch.size)
    batch.extend(packets[done..done + count])
    done += count
    if batch.size == batch_size {
      send_batch(worker, edit batch, edit outbox, edit spares, routing)
    }
  }
}

fn send_batch(
  worker: WorkerId,
  edit batch: List<Packet>,
  edit outbox: Deque<Delivery>,
  edit spares: List<List<Packet>>,
  routing: ProofOnly<Routing>,
) {
  proved require routing.are_for(batch, worker) and routing.agrees_with(outbox)
  claim batch.is_empty() and routing.agrees_with(outbox)
  claim routing.sent(outbox) == routing.sent(old outbox) + old batch
  claim identical(outbox.items()[..old outbox.size], old outbox.items())

  if batch.is_empty() { return }
  packets = replace(edit batch, spares.pop() else [])
  batch.clear()

  // The next batch is likely to be as long as this one.
  batch.reserve(packets.size)
  outbox.push_back(Delivery { to: worker, message: :packets(packets) })
}
