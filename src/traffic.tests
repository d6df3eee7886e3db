import ./scenario { Pattern }

fn packets_of(scenario: Scenario) -> List<Packet> {
  var traffic = Traffic.new(scenario)
  List.filled_by(scenario.packets, _ => traffic.next_packet())
}

// Returns the worker that would get the most of these packets if nothing moved, and its percentage.
fn busiest_worker(packets: [Packet]) -> (Int, Int) {
  var counts = [0; 3]
  for packet in packets { counts[first_owner(packet.connection.bucket(256), 3)] += 1 }
  worker = counts.find_max_by(count => count) else panic("there are three workers")
  (worker, 100 * counts[worker] / packets.size)
}

test "the record of each connection matches the packets that it sent" (
  pattern: Pattern,
  seed: Int,
  extra_connections: u8,
) {
  connections = 1 + Int(extra_connections)
  var traffic = Traffic.new(Scenario { traffic: pattern, packets: 100, connections, seed })
  packets = List.filled_by(100, _ => traffic.next_packet())
  expect Set.of(traffic.senders.map(sender => sender.connection)).size == connections
  expect traffic.senders.sum(sender => sender.packets) == 100
  for sender in traffic.senders {
    own = packets.filter(packet => packet.connection == sender.connection)
    expect own.map(packet => packet.sequence) == List.filled_by(sender.packets, i => i)
    expect own.sum(packet => Int(packet.size)) == sender.bytes
  }
}

test "a seed repeats its traffic, and another seed doesn't" {
  scenario = Scenario { packets: 100, connections: 50 }
  expect packets_of(scenario) == packets_of(scenario)
  expect packets_of(scenario) != packets_of(Scenario { ..scenario, seed: 2 })
}

test "even traffic overloads nobody" {
  expect busiest_worker(packets_of(Scenario { traffic: :even, packets: 10_000 })).1 <= 36
}

test "a hotspot overloads one worker, with many connections" {
  packets = packets_of(Scenario { traffic: :hotspot, packets: 10_000 })
  expect 70 <= busiest_worker(packets).1 <= 76
  expect packets.all(packet => packet.sequence < 2000)
}

test "an elephant is one connection with most of the packets" {
  packets = packets_of(Scenario { traffic: :elephant, packets: 10_000 })
  expect packets.any(packet => packet.sequence > 5800)
}

test "shifting traffic overloads each worker at some time" {
  phases = packets_of(Scenario { traffic: :shifting, packets: 10_000 })
    .chunks(1000)
    .map(phase => busiest_worker(phase))

  expect phases.all(phase => phase.1 >= 68)
  expect Set.of(phases.map(phase => phase.0)).size == 3
}
