// The plain versions that the fast code is compared with. They share no code with it, apart from
// the hash, so keep them slow and obvious.
import random
import ./address { Endpoint }
import ./agenda { Dropped, Reason }
import ./balancer { Policy }
import ./billing { Account, Bill, Charge }
import ./bucket { Usage }
import ./capture_line { Line }
import ./packet { Connection, Packet }
import ./placement { Move }
import ./request { Request }
import ./scenario { Recipe, Scenario }

pub data Arrival { connection: Connection, size: Int, sequence: Int }

pub fn Arrival.of(packet: Packet, connections_by_bucket: [List<Connection>]) -> Arrival {
  connection = connections_by_bucket[packet.bucket()][packet.slot()]
  Arrival { connection, size: packet.size(), sequence: packet.sequence }
}

// Returns all of the recipe's packets, in the order that they arrive.
pub fn arrivals(recipe: Recipe, scenario: Scenario) -> List<Arrival> {
  var rng = random.new(recipe.seed)
  connections = List.filled_by(recipe.connections, i => Connection {
    subscriber: Endpoint { address: u32(0x6440_0000 + i / 4), port: u16(49_152 + i % 4) },
    server: Endpoint { address: u32(0xc612_0000 + rng.below(1 << 17)), port: 443 },
  })

  var arrived = List<Arrival>(), busy = List<Connection>(), sent = Map<Connection, Int>()
  for i in 0..recipe.packets {
    if i % recipe.packets.ceil_div(recipe.traffic.phases) == 0 {
      busy = busy_slots(recipe, scenario, connections, edit rng)
    }

    bits = rng.next()
    connection = if Int((bits >> 18) % 0x4000) < recipe.traffic.busy_percent * 0x4000 / 100 {
      busy[(bits >> 8) % 1024]
    } else {
      connections[Int(bits >> 32) * connections.size / (1 << 32)]
    }

    size = match Int(bits % 256) {
      n if n < 96 => 64 + n / 4
      n if n < 128 => 200 + (n - 96) * 37
      else => 1500
    }

    edit sequence = sent.get_or_insert(connection, 0)
    arrived.push(Arrival { connection, size, sequence })
    sequence += 1
  }

  arrived
}

fn busy_slots(
  recipe: Recipe,
  scenario: Scenario,
  connections: [Connection],
  edit rng: random.Rng,
) -> List<Connection> {
  start = rng.below(connections.size)
  worker = connections[start].bucket(scenario.buckets) % scenario.workers
  unlucky = (connections[start..] + connections[..start]).filter(
    connection => connection.bucket(scenario.buckets) % scenario.workers == worker
  )

  chosen = unlucky.first_items(recipe.traffic.busy_count)
  weights = List.filled_by(chosen.size, rank => 1.0 / F64(rank + 1))
  List.filled_by(1024, _ => chosen[rng.weighted(weights) else panic("one was chosen")])
}

// Makes up a capture. It has few ends, on both sides of each edge of 100.64.0.0/10, so that its
// connections go both ways, and have one, two or no ends in that block.
pub fn random_lines(seed: Int, count: Int) -> List<Line> {
  var rng = random.new(seed)
  List.filled_by(count, _ => Line {
    source: random_end(edit rng),
    destination: random_end(edit rng),
    size: u16([20, 65_535, rng.between(20, 65_535)][rng.below(3)]),
  })
}

fn random_end(edit rng: random.Rng) -> Endpoint {
  addresses: [u32; 4] = [0x643f_ffff, 0x6440_0000, 0x647f_ffff, 0x6480_0000]
  Endpoint { address: addresses[rng.below(4)], port: u16(rng.below(2)) }
}

fn is_in_default_block(address: u32) -> Bool { address >> 22 == 0x191 }

// Returns a capture's packets, for the default block of subscribers.
pub fn replayed(lines: [Line]) -> List<Arrival> {
  var sent = Map<Connection, Int>()
  lines.map(line => {
    ends = [line.source, line.destination].sorted_by(
      end => (not is_in_default_block(end.address), end.address, end.port)
    )

    connection = Connection { subscriber: ends[0], server: ends[1] }
    sent.increment(connection)
    Arrival { connection, size: line.size, sequence: sent[connection] - 1 }
  })
}

// Returns a connection's checksum after one more packet. A payload repeats every 256 words.
pub fn checksum(previous: u64, sequence: Int, size: Int, passes: Int) -> u64 {
  var words: List<u64> = [u64(sequence)], sum = previous
  for _ in 0..passes {
    for i in 0..size.ceil_div(8) { words.push(u64(i % 256 + 1) *% 0x9e37_79b9_7f4a_7c15) }
  }

  for word in words {
    sum = ((sum ^ word) *% 0xbf58_476d_1ce4_e5b9).rotate_left(29)
  }

  sum
}

// What should be on record for each connection once these packets have left.
pub fn usages(arrived: [Arrival], passes: Int) -> Map<Connection, Usage> {
  var found = Map<Connection, Usage>()
  for packet in arrived {
    edit usage = found.get_or_insert(packet.connection, Usage {})
    usage.packets += 1
    usage.bytes += packet.size
    usage.checksum = checksum(usage.checksum, packet.sequence, packet.size, passes)
  }

  found
}

// What each subscriber of the default block should be charged for these packets.
pub fn bill(arrived: [Arrival]) -> Bill {
  var lines: Bill = []
  addresses = Set.of(arrived.map(packet => packet.connection.subscriber.address))
  for address in addresses.keys().sorted() {
    if not is_in_default_block(address) { continue }
    own = arrived.filter(packet => packet.connection.subscriber.address == address)
    lines.push((Account.subscriber(address), charge_for(own)))
  }

  others = arrived.filter(
    packet => not is_in_default_block(packet.connection.subscriber.address)
      and not is_in_default_block(packet.connection.server.address)
  )
  if not others.is_empty() { lines.push((Account.other, charge_for(others))) }
  lines
}

fn charge_for(packets: [Arrival]) -> Charge {
  Charge {
    connections: Set.of(packets.map(packet => packet.connection)).size,
    packets: packets.size,
    bytes: packets.sum(packet => packet.size),
  }
}

// The dispatcher takes in at least this much of a window before it looks for a state.
const shortest_burst = 64

// What a whole run should come to.
pub data Run {
  packets: Int,
  worker_bytes: List<Int>,
  moves: List<Move> = [],
  dropped: List<Dropped> = [],

  // A packet may only be held if its bucket moved just before its window, and it surely is if it
  // also comes in that window's first burst.
  holdable: Int = 0,
  surely_held: Int = 0,
}

// Gives each packet straight to its bucket's owner, and rebalances between windows.
pub fn run(arrived: [Arrival], scenario: Scenario, policy: Policy, requests: [Request]) -> Run {
  var model = Balancer.new(scenario, requests), loads = List<Int>()
  var found = Run { packets: arrived.size, worker_bytes: List.filled(scenario.workers, 0) }
  for window in arrived.chunks(scenario.window) {
    moves = if loads.is_empty() { List<Move>() } else { model.rebalance(policy, loads) }
    found.moves.extend(moves)
    loads = List.filled(scenario.buckets, 0)
    for i, packet in window {
      bucket = packet.connection.bucket(scenario.buckets)
      loads[bucket] += packet.size
      found.worker_bytes[model.owners[bucket]] += packet.size
      if moves.any(move => move.bucket == bucket) {
        found.holdable += 1
        found.surely_held += Int(i < shortest_burst)
      }
    }
  }

  found.dropped = model.dropped()
  found
}

pub type Balancer {
  scenario: Scenario,
  requests: List<Request>,
  refused: List<Dropped> = [],
  pub readonly owners: List<Int>,
  moved_in_round: Map<Int, Int> = Map(),
  round: Int = 0,
}

pub fn Balancer.new(scenario: Scenario, requests: [Request] = []) -> Balancer {
  owners = List.filled_by(scenario.buckets, i => i % scenario.workers)
  Balancer { scenario, requests, owners }
}

// Makes a round's moves, given each bucket's load in the window before it.
pub fn Balancer.rebalance(edit self, policy: Policy, loads: [Int]) -> List<Move> {
  @round += 1
  requested = @make_requested_moves(loads)
  var moves = List<Move>()
  while moves.size < @scenario.moves and policy != :fixed {
    var totals = List.filled(@scenario.workers, 0)
    for bucket, owner in @owners { totals[owner] += loads[bucket] }
    from = totals.find_max_by(total => total) else panic("there is a worker")
    to = totals.find_min_by(total => total) else panic("there is a worker")
    if policy == :patient and totals[from] * totals.size * 100 <= totals.sum() * 105 { break }

    gap = totals[from] - totals[to]
    bucket = List
        .filled_by(loads.size, i => i)
        .filter(i => @owners[i] == from and 0 < loads[i] < gap and not @is_cooling_off(i))
        .min_by(i => if policy == :heaviest { -loads[i] } else { (gap - 2 * loads[i]).abs() })
      else break

    @owners[bucket] = to
    @moved_in_round[bucket] = @round
    moves.push(Move { round: @round, bucket, from, to, load: loads[bucket] })
  }

  requested + moves
}

fn Balancer.make_requested_moves(edit self, loads: [Int]) -> List<Move> {
  var moves = List<Move>()
  for request in @requests.filter(request => request.round == @round) {
    Request { bucket, to, .. } = request
    from = @owners[bucket]
    var before = List.filled(@scenario.workers, 0), after = List.filled(@scenario.workers, 0)
    for i, owner in @owners {
      before[owner] += loads[i]
      after[if i == bucket { to } else { owner }] += loads[i]
    }

    if from == to {
      @refused.push(Dropped { request, reason: :already_there })
    } else if @is_cooling_off(bucket) {
      @refused.push(Dropped { request, reason: :cooling_off })
    } else if max(after[from], after[to]) >= max(before[from], before[to]) {
      @refused.push(Dropped { request, reason: :no_help })
    } else {
      @owners[bucket] = to
      @moved_in_round[bucket] = @round
      moves.push(Move { round: @round, bucket, from, to, load: loads[bucket] })
    }
  }

  moves
}

// The requests that come to nothing if there are no more rounds.
fn Balancer.dropped(self) -> List<Dropped> {
  late = @requests.filter(request => request.round > @round).sorted_by(request => request.round)
  @refused + late.map(request => Dropped { request, reason: Reason.too_late })
}

// Makes up requests in no order, some of which are for the last round or the one after it.
pub fn random_requests(
  seed: Int,
  count: Int,
  packet_count: Int,
  scenario: Scenario,
) -> List<Request> {
  var rng = random.new(seed)
  List.filled_by(count, _ => Request {
    round: rng.between(1, packet_count.ceil_div(scenario.window) + 1),
    bucket: rng.below(scenario.buckets),
    to: rng.below(scenario.workers),
  })
}

fn Balancer.is_cooling_off(self, bucket: Int) -> Bool {
  @moved_in_round.get(bucket) is some(moved) and @round <= moved + @scenario.cooldown
}
