// Makes up subscriber traffic, and keeps its own record of what each connection has sent.
import random
import ./packet { Connection, Flow, Packet, PacketSize, WorkerId }
import ./packet { bucket_of, first_owner, flow_bits, flow_of, max_packet_size, min_packet_size }
import ./scenario { Scenario }

const first_subscriber: u32 = 0x6440_0000  // 100.64.0.0, the block that's kept for providers
const first_server: u32 = 0xc612_0000      // 198.18.0.0/15, the block that's kept for benchmarks
const server_count = 1 << 17
const first_subscriber_port = 49_152
const connections_per_subscriber = 4

const busy_slots = 1024
const chunk_size = 256

// Three packets in eight are acknowledgments, one is of middling size, and four are full.
const sizes: List<PacketSize> = List.filled_by(256, i => match i {
  0..=95 => u16(min_packet_size + i / 4)
  96..=127 => u16(200 + (i - 96) * 37)
  else => u16(max_packet_size)
})

// What one connection has sent.
pub data Sent { flow: Flow, packets: Int, bytes: Int }

// Senders are read at random, so they're kept to 16 bytes. `word` has the flow, and above that the
// bytes that haven't been carried yet. They're carried when they reach its top bit.
type Sender { word: u64, packets: Int = 0 }

fn Sender.flow(self) -> Flow { @word % (1 << flow_bits) }
fn Sender.recent_bytes(self) -> Int { Int(@word >> flow_bits) }

// A packet that's still to come. `sender` is a position in `senders`.
type Draw { sender: u32 = 0, size: PacketSize = min_packet_size }

pub type Traffic {
  scenario: Scenario,
  rng: random.Rng,
  senders: List<Sender>,

  // The rest of the bytes, for each sender that has sent megabytes.
  carried_bytes: Map<Flow, Int> = Map(),

  // How many connections each bucket has.
  pub readonly bucket_sizes: List<Size>,

  // Positions in `senders`. The busier a connection is, the more slots it has.
  busy: [u32; busy_slots] = [0; busy_slots],

  // A packet is from a busy connection if a random 14-bit number is below this.
  busy_below: u64,
  left_in_phase: Int = 0,
  draws: List<Draw> = List.filled(chunk_size, Draw {}),
  packets: List<Packet> = List.filled(chunk_size, Packet.new(0, min_packet_size, 0)),
}

pub fn Traffic.new(scenario: Scenario) -> Traffic {
  var rng = random.new(scenario.seed), bucket_sizes = List<Size>.filled(scenario.buckets, 0)
  senders = List.filled_by(scenario.connections, i => {
    bucket = make_up_connection(i, edit rng).bucket(scenario.buckets)
    slot = bucket_sizes[bucket]
    bucket_sizes[bucket] += 1
    Sender { word: flow_of(bucket, slot) }
  })

  busy_below = u64(scenario.traffic.busy_percent * 0x4000 / 100)
  Traffic { scenario, rng, senders, bucket_sizes, busy_below }
}

// Lists the connection in each slot of each bucket. Only a trace needs their addresses.
pub fn connections_by_bucket(scenario: Scenario) -> List<List<Connection>> {
  var rng = random.new(scenario.seed), buckets = List.filled(scenario.buckets, List<Connection>())
  for i in 0..scenario.connections {
    connection = make_up_connection(i, edit rng)
    buckets[connection.bucket(scenario.buckets)].push(connection)
  }

  buckets
}

fn make_up_connection(number: Int, edit rng: random.Rng) -> Connection {
  Connection {
    subscriber: first_subscriber + u32(number / connections_per_subscriber),
    subscriber_port: u16(first_subscriber_port + number % connections_per_subscriber),
    server: first_server + u32(rng.below(server_count)),
    server_port: 443,
  }
}

// Visits the record of every connection, even one that has sent nothing.
pub fn Traffic.each_record(self, visit: fn(Sent)) {
  for sender in @senders {
    bytes = sender.recent_bytes() + (@carried_bytes.get(sender.flow()) else 0)
    visit(Sent { flow: sender.flow(), packets: sender.packets, bytes })
  }
}

// Makes up the next `count` packets, and passes them on in chunks that fit in the fastest cache.
pub fn Traffic.send(edit self, count: Int, accept: fn([Packet])) {
  var left = count
  while left > 0 {
    if @left_in_phase == 0 { @begin_phase() }
    size = min(min(left, @left_in_phase), chunk_size)
    draw(edit @rng, @busy, @busy_below, @senders, edit @draws[..size])
    make_packets(@draws[..size], edit @senders, edit @carried_bytes, edit @packets[..size])
    accept(@packets[..size])
    @left_in_phase -= size
    left -= size
  }
}

// With many connections, few senders are in the cache, so this also starts fetching them.
simd fn draw(
  edit rng: random.Rng,
  busy: [u32; busy_slots],
  busy_below: u64,
  senders: [Sender],
  edit draws: [Draw],
) {
  var local = copy rng
  count = u64(u32(senders.size))
  for edit draw in draws {
    // One number makes every choice. Both senders are worked out so that choosing needs no branch.
    bits = local.next()
    busy_sender = busy[(bits >> 8) % busy_slots]
    is_busy = (bits >> 18) & 0x3fff < busy_below
    any_sender = u32(((bits >> 32) * count) >> 32)
    sender = if is_busy { busy_sender } else { any_sender }
    senders.prefetch(sender)
    draw = Draw { sender, size: sizes[bits & 0xff] }
  }

  rng = local
}

simd fn make_packets(
  draws: [Draw],
  edit senders: [Sender],
  edit carried_bytes: Map<Flow, Int>,
  edit packets: [Packet],
) {
  require packets.size == draws.size

  for i, draw in draws {
    edit sender = senders[draw.sender]
    packets[i] = Packet.new(sender.flow(), draw.size, sender.packets)
    sender.packets += 1
    sender.word += u64(draw.size) << flow_bits
    if sender.word >= 1 << 63 { sender.carry(edit carried_bytes) }
  }
}

fn Sender.carry(edit self, edit carried_bytes: Map<Flow, Int>) {
  carried_bytes.get_or_insert(@flow(), 0) += @recent_bytes()
  @word = @flow()
}

// The busiest connection gets twice the packets of the second, three times the third's, and so on.
fn Traffic.begin_phase(edit self) {
  chosen = @choose_busy_senders()
  weights = List.filled_by(chosen.size, rank => 1.0 / F64(rank + 1))
  for slot in 0..busy_slots {
    @busy[slot] = chosen[@rng.weighted(weights) else panic("a phase has a busy connection")]
  }

  @left_in_phase = @scenario.packets.ceil_div(@scenario.traffic.phases)
}

// Chooses connections that all start out on one worker, which is the bad luck that overloads it.
fn Traffic.choose_busy_senders(edit self) -> List<u32> {
  start = @rng.below(@senders.size)
  unlucky_worker = @first_worker_of(start)
  var chosen = List<u32>()
  for offset in 0..@senders.size {
    sender = (start + offset) % @senders.size
    if @first_worker_of(sender) == unlucky_worker { chosen.push(u32(sender)) }
    if chosen.size == @scenario.traffic.busy_count { break }
  }

  chosen
}

fn Traffic.first_worker_of(self, sender: Int) -> WorkerId {
  first_owner(bucket_of(@senders[sender].flow()), @scenario.workers)
}
