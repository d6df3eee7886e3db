import ./plain
import ./scenario { Pattern }

const usual = Scenario {}

fn Traffic.next_packets(edit self, count: Int) -> List<Packet> {
  var packets = List<Packet>()
  @send(count, chunk => packets.extend(chunk))
  packets
}

fn packets_of(recipe: Recipe, scenario: Scenario = usual) -> List<Packet> {
  var traffic = Traffic.new(recipe, scenario)
  traffic.next_packets(recipe.packets)
}

// Returns the worker that would get the most of these packets if nothing moved, and its percentage.
fn busiest_worker(packets: [Packet]) -> (Int, Int) {
  var counts = [0; 3]
  for packet in packets { counts[first_owner(packet.bucket(), 3)] += 1 }
  worker = counts.find_max_by(count => count) else panic("there are three workers")
  (worker, 100 * counts[worker] / packets.size)
}

fn expect_exact_records(recipe: Recipe) {
  var traffic = Traffic.new(recipe, usual), records = List<Sent>()
  packets = traffic.next_packets(recipe.packets)
  traffic.each_record(sent => records.push(sent))
  expect Set.of(records.map(sent => sent.flow)).size == recipe.connections
  expect Set.of(connections_by_bucket(recipe, usual.buckets).flatten()).size == recipe.connections
  expect records.sum(sent => sent.packets) == recipe.packets
  for sent in records {
    own = packets.filter(packet => packet.flow() == sent.flow)
    expect own.map(packet => packet.sequence) == List.filled_by(sent.packets, i => i)
    expect own.sum(packet => packet.size()) == sent.bytes
  }
}

test "the record of each connection matches the packets that it sent" (
  pattern: Pattern,
  seed: Int,
  extra_connections: u8,
) {
  connections = 1 + Int(extra_connections)
  expect_exact_records(Recipe { traffic: pattern, packets: 100, connections, seed })
}

test "the record stays exact as its bytes are carried" {
  expect_exact_records(Recipe { traffic: :elephant, packets: 40_000, connections: 2 })
}

type Many = Int where 1 <= it <= 1000

test "the traffic is the plain version's" (
  traffic: Pattern,
  seed: Int,
  packets: Many,
  connections: Many,
  buckets: Many,
) {
  recipe = Recipe { traffic, seed, packets, connections }
  scenario = Scenario { buckets }
  by_bucket = connections_by_bucket(recipe, buckets)
  expect packets_of(recipe, scenario).map(packet => plain.Arrival.of(packet, by_bucket))
    == plain.arrivals(recipe, scenario)
}

test "a seed repeats its traffic, and another seed doesn't" {
  recipe = Recipe { packets: 100, connections: 50 }
  expect packets_of(recipe) == packets_of(recipe)
  expect packets_of(recipe) != packets_of(Recipe { ..recipe, seed: 2 })
}

test "even traffic overloads nobody" {
  expect busiest_worker(packets_of(Recipe { traffic: :even, packets: 10_000 })).1 <= 36
}

test "a hotspot overloads one worker, with many connections" {
  packets = packets_of(Recipe { traffic: :hotspot, packets: 10_000 })
  expect 70 <= busiest_worker(packets).1 <= 76
  expect packets.all(packet => packet.sequence < 2000)
}

test "an elephant is one connection with most of the packets" {
  packets = packets_of(Recipe { traffic: :elephant, packets: 10_000 })
  expect packets.any(packet => packet.sequence > 5800)
}

test "shifting traffic overloads each worker at some time" {
  phases = packets_of(Recipe { traffic: :shifting, packets: 10_000 })
    .chunks(1000)
    .map(phase => busiest_worker(phase))

  expect phases.all(phase => phase.1 >= 68)
  expect Set.of(phases.map(phase => phase.0)).size == 3
}

test "the traffic is the plain version's when a phase has a whole block, however it's asked for" {
  recipe = Recipe {
    traffic: each(Pattern.even, :hotspot),
    packets: block_size + 300,
    connections: 99,
  }

  var traffic = Traffic.new(recipe, usual)
  packets = traffic.next_packets(7) + traffic.next_packets(recipe.packets - 7)
  by_bucket = connections_by_bucket(recipe, usual.buckets)
  expect packets.map(packet => plain.Arrival.of(packet, by_bucket)) == plain.arrivals(recipe, usual)
}
