// Makes up subscriber traffic, and keeps its own record of what each connection has sent.
import random
import ./address { Endpoint }
import ./draws { Draw, Odds, block_size, busy_slot_of, busy_slots, sender_of, size_of }
import ./packet { BucketCount, BucketId, Connection, Flow, Packet, WorkerCount, WorkerId }
import ./packet { bucket_of, first_owner, flow_bits, flow_of, slot_of }
import ./scenario { Recipe, Scenario }
import ./sending { Sent, chunk_size, new_chunk, prefetch_distance }

const first_subscriber: u32 = 0x6440_0000  // 100.64.0.0, the block that's kept for providers
const first_server: u32 = 0xc612_0000      // 198.18.0.0/15, the block that's kept for benchmarks
const server_count = 1 << 17
const first_subscriber_port = 49_152
const connections_per_subscriber = 4

// Counts the packets and bytes that a connection has sent. Senders are read at random, so they're
// kept to 16 bytes. `word` has the flow, and above that the bytes that haven't been carried yet.
type Sender { word: u64, packets: Int = 0 }

// Bytes are carried once they reach the top bit, which leaves room for many chunks.
const carry_from: u64 = 1 << 63

fn Sender.flow(self) -> Flow { @word % (1 << flow_bits) }
fn Sender.recent_bytes(self) -> Int { Int(@word >> flow_bits) }

pub type Traffic {
  recipe: Recipe,
  worker_count: WorkerCount,
  rng: random.Rng,
  senders: List<Sender>,

  // The rest of the bytes, for each sender that has sent megabytes.
  carried_bytes: Map<Flow, Int> = Map(),

  // How many connections each bucket has.
  pub readonly bucket_sizes: List<Size>,

  // Positions in `senders`. The busier a connection is, the more slots it has. It has a 0 for any
  // other slot that a draw can name.
  busy: [u32; 2 * busy_slots] = [0; 2 * busy_slots],
  odds: Odds,

  // The packets of this phase that haven't been drawn.
  left_in_phase: Int = 0,

  // Those from `next_draw` up to `draw_count` are still to be sent. The rest are only prefetched.
  draws: List<Draw> = List.filled(block_size + prefetch_distance, 0),
  next_draw: Size = 0,
  draw_count: Size = 0,
  packets: List<Packet> = new_chunk(),
}

pub fn Traffic.new(recipe: Recipe, scenario: Scenario) -> Traffic {
  // No two connections are given the same slot, where each would be charged for the other's bytes.
  claim result.senders.size == recipe.connections
  claim every j, later in result.senders {
    every i in 0..j { result.senders[i].flow() != later.flow() }
  }

  var senders = List<Sender>(), bucket_sizes = List<Size>.filled(scenario.buckets, 0)
  senders.reserve(recipe.connections)
  rng = make_up_connections(recipe, scenario.buckets, (bucket, _) => {
    invariant every sender in senders {
      bucket_of(sender.flow()) < bucket_sizes.size
        and slot_of(sender.flow()) < bucket_sizes[bucket_of(sender.flow())]
    }

    slot = bucket_sizes[bucket]
    bucket_sizes[bucket] += 1
    senders.push(Sender { word: flow_of(bucket, slot) })
  })

  odds = Odds {
    busy_below: u16(recipe.traffic.busy_percent * 0x4000 / 100),
    connections: u32(recipe.connections),
  }

  Traffic { recipe, worker_count: scenario.workers, rng, senders, bucket_sizes, odds }
}

// Lists the connection in each slot of each bucket. Only a trace and usage need their addresses, so
// Traffic doesn't keep them.
pub fn connections_by_bucket(recipe: Recipe, bucket_count: BucketCount) -> List<List<Connection>> {
  var buckets = List.filled(bucket_count, List<Connection>())
  _ = make_up_connections(
    recipe,
    bucket_count,
    (bucket, connection) => buckets[bucket].push(connection),
  )
  buckets
}

// Visits each connection with its bucket, and returns the generator to draw the packets from.
//
// A connection's slot is its place among its bucket's visits. So `Traffic.new` and
// `connections_by_bucket` both have to go by this, or subscribers would pay for each other's bytes,
// and the audit wouldn't notice.
inline fn make_up_connections(
  recipe: Recipe,
  bucket_count: BucketCount,
  visit: fn(BucketId, Connection),
) -> random.Rng {
  var rng = random.new(recipe.seed)
  for number in 0..recipe.connections {
    connection = make_up_connection(number, edit rng)
    visit(connection.bucket(bucket_count), connection)
  }

  rng
}

fn make_up_connection(number: Int, edit rng: random.Rng) -> Connection {
  subscriber = Endpoint {
    address: first_subscriber + u32(number / connections_per_subscriber),
    port: u16(first_subscriber_port + number % connections_per_subscriber),
  }

  server = Endpoint { address: first_server + u32(rng.below(server_count)), port: 443 }
  Connection { subscriber, server }
}

// Visits the record of every connection, even one that has sent nothing.
pub fn Traffic.each_record(self, visit: fn(Sent)) {
  for sender in @senders {
    bytes = sender.recent_bytes() + (@carried_bytes.get(sender.flow()) else 0)
    visit(Sent { flow: sender.flow(), packets: sender.packets, bytes })
  }
}

// Makes up the next `count` packets, and passes them on in chunks.
pub fn Traffic.send(edit self, count: Int, accept: fn([Packet])) {
  var left = count
  while left > 0 {
    if @next_draw == @draw_count { @draw_ahead() }
    size = min(min(left, @draw_count - @next_draw), chunk_size)
    draws = @draws[@next_draw..][..size + prefetch_distance]
    if make_packets(draws, @busy, edit @senders, edit @packets[..size]) { @carry(size) }
    accept(@packets[..size])
    @next_draw += size
    left -= size
  }
}

// It stops at the end of the phase, since beginning the next takes random numbers too.
fn Traffic.draw_ahead(edit self) {
  if @left_in_phase == 0 { @begin_phase() }
  (@next_draw, @draw_count) = (0, min(@left_in_phase, block_size))
  @odds.fill(edit @draws[..@draw_count], edit @rng)
  @left_in_phase -= @draw_count
}

// Returns whether any of their senders has bytes to carry.
simd fn make_packets(
  draws: [Draw],
  busy: [u32; 2 * busy_slots],
  edit senders: [Sender],
  edit packets: [Packet],
) -> Bool {
  require draws.size == packets.size + prefetch_distance

  var all_words: u64 = 0
  for i, edit packet in packets {
    senders.prefetch(sender_of(draws[i + prefetch_distance]))

    edit sender = senders[position_of(draws[i], busy)]
    size = size_of(draws[i])
    Sender { word, packets: sent } = sender
    packet = Packet.new(sender.flow(), size, sent)
    sender = Sender { word: word + (u64(size) << flow_bits), packets: sent + 1 }
    all_words |= word
  }

  all_words >= carry_from
}

// One of the two is 0, so choosing between them needs no branch.
fn position_of(draw: Draw, busy: [u32; 2 * busy_slots]) -> Int {
  sender_of(draw) + busy[busy_slot_of(draw)]
}

// Carries the bytes of those who sent the next `count` draws, where it's due.
fn Traffic.carry(edit self, count: Size) {
  for draw in @draws[@next_draw..][..count] {
    edit sender = @senders[position_of(draw, @busy)]
    if sender.word < carry_from { continue }
    @carried_bytes.get_or_insert(sender.flow(), 0) += sender.recent_bytes()
    sender.word = sender.flow()
  }
}

// The busiest connection gets twice the packets of the second, three times the third's, and so on.
fn Traffic.begin_phase(edit self) {
  chosen = @choose_busy_senders()
  weights = List.filled_by(chosen.size, rank => 1.0 / F64(rank + 1))
  for slot in 0..busy_slots {
    @busy[slot] = chosen[@rng.weighted(weights) else panic("a phase has a busy connection")]
  }

  @left_in_phase = @recipe.packets.ceil_div(@recipe.traffic.phases)
}

// Chooses connections that all start out on one worker, which is the bad luck that overloads it.
fn Traffic.choose_busy_senders(edit self) -> List<u32> {
  start = @rng.below(@senders.size)
  unlucky_worker = @first_worker_of(start)
  var chosen = List<u32>()
  for offset in 0..@senders.size {
    sender = (start + offset) % @senders.size
    if @first_worker_of(sender) == unlucky_worker { chosen.push(u32(sender)) }
    if chosen.size == @recipe.traffic.busy_count { break }
  }

  chosen
}

fn Traffic.first_worker_of(self, sender: Int) -> WorkerId {
  first_owner(bucket_of(@senders[sender].flow()), @worker_count)
}
