// Sends a capture's packets in order, and numbers each connection's. Each policy has a replay of
// its own, and they share the capture.
import ./capture { Arrival, Capture }
import ./packet { Flow, Packet }
import ./sending { chunk_size, new_chunk, prefetch_distance }

// A replay counts no bytes, since the capture's records already have them.
type Numbering { flow: Flow, next_sequence: Int = 0 }

pub type Replay {
  pub readonly capture: Frozen<Capture>,

  // There's one for each of the capture's records.
  numberings: List<Numbering>,

  // How many of the capture's packets have been sent.
  sent: Size = 0,
  packets: List<Packet> = new_chunk(),
}
  claim @sent <= @capture.arrivals.size and @numberings.size == @capture.records.size
  claim every sender, numbering in @numberings {
    numbering.flow == @capture.records.value_at(sender).flow
      and numbering.next_sequence == count_from(sender, @capture.arrivals[..@sent])
  }

spec fn count_from(sender: Int, arrivals: [Arrival]) -> Int {
  arrivals.count(arrival => arrival.sender == sender)
}

// It has the size and the flow of the capture's packet at this position, and is numbered by its
// connection's earlier ones.
spec fn is_replay_of(packet: Packet, capture: Capture, position: Int) -> Bool {
  capture.arrivals.get(position) is some(arrival)
    and arrival.sender < capture.records.size
    and packet.flow() == capture.records.value_at(arrival.sender).flow
    and packet.size() == arrival.size
    and packet.sequence == count_from(arrival.sender, capture.arrivals[..position])
}

pub fn Replay.new(capture: Frozen<Capture>) -> Replay {
  Replay { capture, numberings: capture.records.map((_, sent) => Numbering { flow: sent.flow }) }
}

// Passes on the next `count` packets, in chunks.
pub fn Replay.send(edit self, count: Size, accept: fn([Packet])) {
  var left = count
  while left > 0 {
    size = min(left, chunk_size)
    @make_packets(size)
    accept(@packets[..size])
    left -= size
  }
}

fn Replay.make_packets(edit self, count: Size) {
  claim @sent == old @sent + count
  claim every i in 0..count { is_replay_of(@packets[i], @capture.value, old @sent + i) }

  arrivals = @capture.arrivals
  for i in 0..count {
    if arrivals.get(@sent + prefetch_distance) is some(later) { @numberings.prefetch(later.sender) }

    arrival = arrivals[@sent]
    edit numbering = @numberings[arrival.sender]
    @packets[i] = Packet.new(numbering.flow, arrival.size, numbering.next_sequence)
    numbering.next_sequence += 1
    @sent += 1
  }
}
