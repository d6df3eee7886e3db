// Terms for the claims about all that the dispatcher has sent. They only look at the messages, as a
// worker would.
import ./dispatcher { Delivery }
import ./packet { Packet }
import ./placement { Load }
import ./worker { Message }

pub spec fn packets_in(history: [Delivery]) -> [Packet] {
  history.flat_map(delivery => packets_of(delivery))
}

pub spec fn packets_of(delivery: Delivery) -> [Packet] {
  if delivery.message is :packets(batch) { batch } else { [] }
}

pub spec fn in_bucket(packets: [Packet], bucket: Int) -> [Packet] {
  packets.filter(packet => packet.bucket() == bucket)
}

pub spec fn messages_for(history: [Delivery], worker: Int) -> [Message] {
  history.filter(delivery => delivery.to == worker).map(delivery => delivery.message)
}

// Each load is the bytes that these packets have for its bucket.
pub spec fn are_loads_of(loads: [Load], packets: [Packet]) -> Bool {
  every bucket, load in loads {
    load == in_bucket(packets, bucket).sum(packet => packet.size())
  }
}

// The worker that has a bucket's state after these messages. From a marker until the state is sent
// on, nobody has it, and this is the number of workers.
pub spec fn holder(history: [Delivery], bucket: Int, workers: Int) -> Int {
  last = history.last() else return if workers > 0 { bucket % workers } else { 0 }
  match last.message {
    :release(marker) if marker.bucket == bucket => workers
    :adopt(handover) if handover.marker.bucket == bucket => last.to
    else => holder(history[..history.size - 1], bucket, workers)
  }
}

// Each packet and marker goes to the holder of its bucket, and each state is one that nobody holds.
pub spec fn is_well_addressed(history: [Delivery], workers: Int) -> Bool {
  last = history.last() else return true
  earlier = history[..history.size - 1]
  is_well_addressed(earlier, workers) and last.to < workers and match last.message {
    :packets(batch) => every packet in batch {
      holder(earlier, packet.bucket(), workers) == last.to
    }
    :release(marker) => holder(earlier, marker.bucket, workers) == last.to
    :adopt(handover) => holder(earlier, handover.marker.bucket, workers) == workers
  }
}

pub spec fn all_go_by(packets: [Packet], routes: [u8], route: Int) -> Bool {
  every packet in packets {
    packet.bucket() < routes.size and routes[packet.bucket()] == route
  }
}

// What a proof about one worker's batch needs to know about the rest of the dispatcher.
pub spec data Routing { delivered: List<Delivery>, routes: List<u8>, workers: Int }

pub spec fn Routing.of(delivered: [Delivery], routes: [u8], batches: [List<Packet>]) -> Routing {
  Routing { delivered, routes, workers: batches.size }
}

// With the outbox after it, the history is well addressed, and each route is its bucket's holder.
pub spec fn Routing.agrees_with(self, outbox: Deque<Delivery>) -> Bool {
  history = @delivered + outbox.items()
  is_well_addressed(history, @workers)
    and every bucket, route in @routes { route == holder(history, bucket, @workers) }
}

pub spec fn Routing.are_for(self, packets: [Packet], worker: Int) -> Bool {
  worker < @workers and all_go_by(packets, @routes, worker)
}

// The packets that have been delivered, and then those in the outbox.
pub spec fn Routing.sent(self, outbox: Deque<Delivery>) -> [Packet] {
  packets_in(@delivered + outbox.items())
}

// Adding to one worker's batch, and sending any of it, keeps the order of that worker's buckets and
// doesn't touch the others.
pub proof fn batch_keeps_order(
  old_sent: [Packet],
  sent: [Packet],
  old_batch: [Packet],
  batch: [Packet],
  added: [Packet],
  routes: [u8],
  worker: Int,
) {
  require sent + batch == old_sent + old_batch + added
  require all_go_by(old_batch, routes, worker),
    all_go_by(batch, routes, worker),
    all_go_by(added, routes, worker)
  claim every bucket, route in routes {
    if route == worker {
      in_bucket(sent, bucket) + in_bucket(batch, bucket)
        == in_bucket(old_sent, bucket) + in_bucket(old_batch, bucket) + in_bucket(added, bucket)
    } else {
      in_bucket(sent, bucket) == in_bucket(old_sent, bucket)
    }
  } by {
    filter_join(sent, batch, packet => packet.bucket() == bucket)

    // Another worker's bucket has no packet in any of these.
    if route != worker {
      filter_none(batch, packet => packet.bucket() == bucket)
      filter_none(old_batch, packet => packet.bucket() == bucket)
      filter_none(added, packet => packet.bucket() == bucket)
    }
  }
}
