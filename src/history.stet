// Terms for the claims about all that the dispatcher has sent. They only look at the messages, as a
// worker would.
import ./dispatcher { Delivery }
import ./packet { Packet }

// The worker that has a bucket's state after these messages. From a marker until the state is sent
// on, nobody has it, and this is the number of workers.
pub spec fn holder(history: [Delivery], bucket: Int, workers: Int) -> Int {
  last = history.last() else return if workers > 0 { bucket % workers } else { 0 }
  match last.message {
    :release(marker) if marker.bucket == bucket => workers
    :adopt(handover) if handover.marker.bucket == bucket => last.to
    else => holder(history[..history.size - 1], bucket, workers)
  }
}

// Each packet and marker goes to the holder of its bucket, and each state is one that nobody holds.
pub spec fn is_well_addressed(history: [Delivery], workers: Int) -> Bool {
  last = history.last() else return true
  earlier = history[..history.size - 1]
  is_well_addressed(earlier, workers) and last.to < workers and match last.message {
    :packets(batch) => every packet in batch {
      holder(earlier, packet.bucket(), workers) == last.to
    }
    :release(marker) => holder(earlier, marker.bucket, workers) == last.to
    :adopt(handover) => holder(earlier, handover.marker.bucket, workers) == workers
  }
}

pub spec fn all_go_by(packets: [Packet], routes: [u8], route: Int) -> Bool {
  every packet in packets {
    packet.bucket() < routes.size and routes[packet.bucket()] == route
  }
}

// What a proof about one worker's batch needs to know about the rest of the dispatcher.
pub spec data Routing { delivered: List<Delivery>, routes: List<u8>, workers: Int }

pub spec fn Routing.of(delivered: [Delivery], routes: [u8], batches: [List<Packet>]) -> Routing {
  Routing { delivered, routes, workers: batches.size }
}

// With the outbox after it, the history is well addressed, and each route is its bucket's holder.
pub spec fn Routing.agrees_with(self, outbox: Deque<Delivery>) -> Bool {
  history = @delivered + outbox.items()
  is_well_addressed(history, @workers)
    and every bucket, route in @routes { route == holder(history, bucket, @workers) }
}

pub spec fn Routing.are_for(self, packets: [Packet], worker: Int) -> Bool {
  worker < @workers and all_go_by(packets, @routes, worker)
}
