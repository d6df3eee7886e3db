// Sends a capture's packets in order, and numbers each connection's. Each policy has a replay of
// its own, and they share the capture.
import ./capture { Arrival, Capture }
import ./packet { Flow, Packet, min_packet_size }

const chunk_size = 256
const prefetch_distance = 32

type Sender { flow: Flow, packets: Int = 0 }

pub type Replay {
  pub readonly capture: Frozen<Capture>,

  // There's one for each of the capture's records.
  senders: List<Sender>,

  // How many of the capture's packets have been sent.
  sent: Size = 0,
  packets: List<Packet> = List.filled(chunk_size, Packet.new(0, min_packet_size, 0)),
}
  claim @sent <= @capture.arrivals.size and @senders.size == @capture.records.size
  claim every number, sender in @senders {
    sender.flow == @capture.records.value_at(number).flow
      and sender.packets == count_from(number, @capture.arrivals[..@sent])
  }

spec fn count_from(sender: Int, arrivals: [Arrival]) -> Int {
  arrivals.count(arrival => arrival.sender == sender)
}

// It has the size and the flow of the capture's packet at this position, and is numbered by its
// connection's earlier ones.
spec fn is_replay_of(packet: Packet, capture: Capture, position: Int) -> Bool {
  capture.arrivals.get(position) is some(arrival)
    and arrival.sender < capture.records.size
    and packet.flow() == capture.records.value_at(arrival.sender).flow
    and packet.size() == arrival.size
    and packet.sequence == count_from(arrival.sender, capture.arrivals[..position])
}

pub fn Replay.new(capture: Frozen<Capture>) -> Replay {
  Replay { capture, senders: capture.records.map((_, sent) => Sender { flow: sent.flow }) }
}

// Passes on the next `count` packets, in chunks that fit in the fastest cache.
pub fn Replay.send(edit self, count: Size, accept: fn([Packet])) {
  var left = count
  while left > 0 {
    size = min(left, chunk_size)
    @make_packets(size)
    accept(@packets[..size])
    left -= size
  }
}

fn Replay.make_packets(edit self, count: Size) {
  claim @sent == old @sent + count
  claim every i in 0..count { is_replay_of(@packets[i], @capture.value, old @sent + i) }

  arrivals = @capture.arrivals
  for i in 0..count {
    // With many connections, few but the busy ones are in the cache.
    if arrivals.get(@sent + prefetch_distance) is some(later) { @senders.prefetch(later.sender) }

    arrival = arrivals[@sent]
    edit sender = @senders[arrival.sender]
    @packets[i] = Packet.new(sender.flow, arrival.size, sender.packets)
    sender.packets += 1
    @sent += 1
  }
}
