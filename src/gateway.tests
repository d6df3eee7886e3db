import ./bucket { Usage }
import ./packet { Connection }
import ./plain
import ./scenario { Pattern }
import ./traffic { connections_by_bucket }

// What the outside world sees, in the order that it happens.
locked port Witness = Sightings { see_move, see_packets, moves, packets }

type Sightings { moved: List<Move> = [], left: List<Packet> = [] }

fn Sightings.see_move(edit self, move: Move) { @moved.push(move) }
fn Sightings.see_packets(edit self, batch: [Packet]) { @left.extend(batch) }
fn Sightings.moves(self) -> List<Move> { @moved }
fn Sightings.packets(self) -> List<Packet> { @left }

// Runs the threads, and compares them with a plain version that has no queues, batches or markers.
// Returns the number of moves.
fn expect_same_as_plain(scenario: Scenario, policy: Policy, polls: Size = 0) -> Int {
  (ending, moves, left) = with Witness = Sightings {} {
    ran = run_threads(
      scenario,
      policy,
      polls,
      move => Witness.see_move(move),
      (_, batch) => Witness.see_packets(batch),
    )

    (ran, Witness.moves(), Witness.packets())
  }

  var model = plain.Balancer.new(scenario), loads = List<Int>()
  var plain_moves = List<Move>(), worker_bytes = List.filled(scenario.workers, 0)
  arrived = plain.arrivals(scenario)
  for window in arrived.chunks(scenario.window) {
    if not loads.is_empty() { plain_moves.append(model.rebalance(policy, loads)) }
    loads = List.filled(scenario.buckets, 0)
    for packet in window {
      bucket = packet.connection.bucket(scenario.buckets)
      loads[bucket] += packet.size
      worker_bytes[model.owners[bucket]] += packet.size
    }
  }

  connections = connections_by_bucket(scenario)
  departed = left.map(packet => plain.Arrival.of(packet, connections))
  expect departed.group_by(packet => packet.connection)
    == arrived.group_by(packet => packet.connection)

  expect usages(ending.workers, connections) == plain.usages(arrived, scenario.work)

  outcome = ending.outcome(policy)
  expect moves == plain_moves and outcome.handover_delays.size == moves.size
  expect outcome.worker_bytes == worker_bytes
  expect outcome.audit == Audit { packets: arrived.size, bytes: worker_bytes.sum() }
  moves.size
}

// What the workers have on record for each connection, other than those that are untouched.
fn usages(workers: [Worker], connections: [List<Connection>]) -> Map<Connection, Usage> {
  var found = Map<Connection, Usage>()
  for number, in_bucket in connections {
    holders = workers.filter_map(worker => worker.buckets[number])
    expect holders.size == 1
    for slot, connection in in_bucket {
      usage = holders[0].usage_of(slot)
      if usage != Usage {} { found[connection] = usage }
    }
  }

  found
}

const small = Scenario {
  packets: 60,
  connections: 99,
  buckets: 12,
  window: 10,
  cooldown: 0,
  work: 0,
}

test "in any order of the threads, even with the smallest queues, a run matches the plain one" {
  scenario = Scenario { ..small, batch: each(1, 4), queue: each(1, 8) }
  polls = each(0, 1)
  simulate(only: [], () => { expect expect_same_as_plain(scenario, :heaviest, polls) >= 4 })
}

type Few = Int where 1 <= it <= 4
type Passes = u8 where it <= 2
type Many = Int where 1 <= it <= 300

test "with any settings, a run matches the plain one" (
  policy: Policy,
  traffic: Pattern,
  seed: Int,
  packets: Many,
  window: Many,
  connections: Many,
  buckets: Many,
  batch: Many,
  workers: Few,
  queue_size: Few,
  rest: Few,
  work: Passes,
) {
  scenario = Scenario {
    traffic,
    seed,
    packets,
    window,
    connections,
    buckets,
    batch,
    workers,
    queue: queue_size,
    cooldown: rest - 1,
    work,
  }

  _ = expect_same_as_plain(scenario, policy)
}

test "states that come back in the middle of a window release their packets in order" {
  scenario = Scenario { ..small, packets: 900, window: 300, batch: 16, queue: 2 }
  simulate(only: [], () => { expect expect_same_as_plain(scenario, :heaviest) >= 2 })
}

// There are so few connections that each has packets before its bucket moves, and after.
test "the payload work is done, and a checksum carries on after its bucket moves" {
  scenario = Scenario { ..small, traffic: :even, connections: 8, batch: 4, work: each(1, 3) }
  simulate(only: [], () => { expect expect_same_as_plain(scenario, :best_fit) >= 4 })
}

test "batches that take a worker several runs to read give the plain checksums too" {
  scenario = Scenario { ..small, packets: 3000, window: 1000, workers: 2, batch: 600, work: 1 }
  expect expect_same_as_plain(scenario, :heaviest) >= 2
}
