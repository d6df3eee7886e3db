import sim
import tasks
import ./agenda { Reason }
import ./bucket { Usage }
import ./capture { Capture }
import ./capture_line { Line }
import ./packet { Connection }
import ./plain
import ./scenario { Pattern, Recipe }
import ./subscribers { Blocks, default_block }
import ./workload { Workload }

const small = Scenario { buckets: 12, window: 10, cooldown: 0, work: 0 }
const brief = Recipe { packets: 60, connections: 99 }

// The ranges that generated settings are drawn from.
type FewWorkers = Int where 1 <= it <= 4
type FewMoves = Int where 0 <= it <= 3
type FewPasses = u8 where it <= 2
type ShortBatch = Int where 1 <= it <= 8
type ShortCooldown = Int where 0 <= it <= 3
type ShortQueue = Int where 1 <= it <= 4
type ShortWindow = Int where 1 <= it <= 75
type Many = Int where 1 <= it <= 300

// What the outside world sees, in the order that it happens.
locked port Witness = Sightings { see_move, see_packets, so_far }

type Sightings { moved: List<Move> = [], left: List<Packet> = [] }

fn Sightings.see_move(edit self, move: Move) { @moved.push(move) }
fn Sightings.see_packets(edit self, batch: [Packet]) { @left.extend(batch) }
fn Sightings.so_far(self) -> Sightings { self }

// Lets a test check that its run had what it's meant to try.
data Counts { moves: Int, held: Int, holdable: Int, reasons: Set<Reason> }

// A plan, and the packets that the plain version finds in it.
data Sample { plan: Plan, arrived: List<plain.Arrival> }

fn plan_of(recipe: Recipe, scenario: Scenario) -> Plan {
  Plan { workload: Workload.make_up(recipe, scenario, keeps_addresses: true), scenario }
}

fn made_up(recipe: Recipe, scenario: Scenario) -> Sample {
  Sample { plan: plan_of(recipe, scenario), arrived: plain.arrivals(recipe, scenario) }
}

fn replayed(lines: [Line], scenario: Scenario) -> Sample {
  plan = Plan { workload: :replayed(capture_of(lines, scenario)), scenario }
  Sample { plan, arrived: plain.replayed(lines) }
}

fn capture_of(lines: [Line], scenario: Scenario) -> Frozen<Capture> {
  var capture = Capture.new(scenario.buckets, Blocks.new([default_block]))
  for line in lines { capture.add(line) }
  Frozen.of(capture)
}

// Runs the threads, and compares them with a plain version that has no queues, batches or markers.
// A worker sleeps for `stall` after each batch.
fn expect_same_as_plain(
  sample: Sample,
  policy: Policy,
  polls: Size = 0,
  stall: Duration = 0s,
  requests: [Request] = [],
) -> Counts {
  plan = Plan { ..sample.plan, requests, polls }
  arrived = sample.arrived
  connections = plan.workload.connections_by_bucket()
  (ending, seen) = run_witnessed(plan, policy, stall)
  expected = plain.run(arrived, plan.scenario, policy, requests)

  expect_same_order(seen.left, arrived, connections)
  expect usages(ending.workers, connections) == plain.usages(arrived, plan.scenario.work)
  expect plan.workload.bill(ending.workers) == plain.bill(arrived)

  outcome = ending.outcome()
  expect seen.moved == expected.moves
  expect_same_outcome(outcome, expected)
  Counts {
    moves: seen.moved.size,
    held: outcome.held_count,
    holdable: expected.holdable,
    reasons: Set.of(outcome.dropped.map(dropped => dropped.reason)),
  }
}

fn run_witnessed(plan: Plan, policy: Policy, stall: Duration) -> (Ending, Sightings) {
  with Witness = Sightings {} {
    ending = run(
      plan,
      policy,
      move => Witness.see_move(move),
      (_, batch) => {
        Witness.see_packets(batch)
        if stall > 0s { _ = tasks.sleep(stall) }
      },
    )

    (ending, Witness.so_far())
  }
}

// Each connection's packets left once each, and as they arrived.
fn expect_same_order(left: [Packet], arrived: [plain.Arrival], connections: [List<Connection>]) {
  departed = left.map(packet => plain.Arrival.of(packet, connections))
  expect departed.group_by(packet => packet.connection)
    == arrived.group_by(packet => packet.connection)
}

fn expect_same_outcome(outcome: Outcome, expected: plain.Run) {
  expect outcome.handover_delays.count() == expected.moves.size
  expect outcome.worker_bytes == expected.worker_bytes
  expect outcome.audit == Audit { packets: expected.packets, bytes: expected.worker_bytes.sum() }
  expect expected.surely_held <= outcome.held_count <= expected.holdable
  expect outcome.dropped == expected.dropped
}

// What the workers have on record for each connection, other than those that are untouched.
fn usages(workers: [Worker], connections: [List<Connection>]) -> Map<Connection, Usage> {
  var found = Map<Connection, Usage>()
  for number, in_bucket in connections {
    holders = workers.filter_map(worker => worker.buckets[number])
    expect holders.size == 1
    for slot, connection in in_bucket {
      usage = holders[0].usage_of(slot)
      if usage != Usage {} { found[connection] = usage }
    }
  }

  found
}

test "in any order of the threads, even with the smallest queues, a run matches the plain one" {
  scenario = Scenario { ..small, batch: each(1, 4), queue: each(1, 8) }
  polls = each(0, 1)
  simulate(only: [], () => {
    expect expect_same_as_plain(made_up(brief, scenario), :heaviest, polls).moves >= 4
  })
}

test "with any settings, a run matches the plain one" (
  policy: Policy,
  traffic: Pattern,
  seed: Int,
  packets: Many,
  window: Many,
  connections: Many,
  buckets: Many,
  batch: Many,
  workers: FewWorkers,
  queue_size: ShortQueue,
  cooldown: ShortCooldown,
  work: FewPasses,
) {
  recipe = Recipe { traffic, seed, packets, connections }
  scenario = Scenario { window, buckets, batch, workers, queue: queue_size, cooldown, work }
  _ = expect_same_as_plain(made_up(recipe, scenario), policy)
}

test "states that come back in the middle of a window release their packets in order" {
  recipe = Recipe { ..brief, packets: 900 }
  scenario = Scenario { ..small, window: 300, batch: 16, queue: 2 }
  simulate(only: [], () => {
    counts = expect_same_as_plain(made_up(recipe, scenario), :heaviest)
    expect counts.moves >= 2 and 0 < counts.held < counts.holdable
  })
}

// The queues are too long to slow the dispatcher, so only waiting for the states holds it back.
test "however far behind the workers are, a move holds no more than one window's packets" {
  recipe = Recipe { ..brief, packets: 1200 }
  scenario = Scenario { ..small, window: 300, batch: 1, queue: 2000, moves: 1 }
  counts =
    expect_same_as_plain(made_up(recipe, scenario), each(Policy.heaviest, :best_fit), stall: 1s)
  expect counts.moves == 3 and counts.held > 0
}

test "a state that's late for a whole window has all of its bucket's packets held" {
  recipe = Recipe { ..brief, packets: 600 }
  scenario = Scenario { ..small, window: 300, batch: 4, queue: 50 }
  simulate(only: [], () => {
    counts = expect_same_as_plain(made_up(recipe, scenario), :heaviest, stall: 1s)
    expect counts.held == counts.holdable > 0
  })
}

// There are so few connections that each has packets before its bucket moves, and after.
test "the payload work is done, and a checksum carries on after its bucket moves" {
  recipe = Recipe { ..brief, traffic: :even, connections: 8 }
  scenario = Scenario { ..small, batch: 4, work: each(1, 3) }
  simulate(only: [], () => {
    expect expect_same_as_plain(made_up(recipe, scenario), :best_fit).moves >= 4
  })
}

test "batches that take a worker several runs to read give the plain checksums too" {
  recipe = Recipe { ..brief, packets: 3000 }
  scenario = Scenario { ..small, window: 1000, workers: 2, batch: 600, work: 1 }
  expect expect_same_as_plain(made_up(recipe, scenario), :heaviest).moves >= 2
}

// The heap memory in all that the dispatcher and the workers still have when a run ends.
fn memory_after(recipe: Recipe, scenario: Scenario, policy: Policy) -> Int {
  ending = run(plan_of(recipe, scenario), policy)
  var copies = List<Ending>()
  sim.bytes_allocated(() => copies.push(ending))
}

// The spare lists come and go, by less than a kilobyte. Anything that's kept for each packet,
// window or move would add several.
test "a run that's ten times as long keeps no more memory" {
  recipe = Recipe { ..brief, traffic: each(Pattern.all) }
  scenario = Scenario { ..small, batch: 4, queue: 2 }
  policy = each(Policy.all)
  short = memory_after(Recipe { ..recipe, packets: 600 }, scenario, policy)
  expect memory_after(Recipe { ..recipe, packets: 6000 }, scenario, policy) - short < 1024
}

test "a whole run's audit fails if a packet never reached its worker, or came out of order" {
  var ending = run(plan_of(brief, small), :heaviest)
  var lost = List<Packet>()
  ending.front.value.source.send(1, packets => lost.extend(packets))
  expect ending.outcome().audit is Audit { out_of_order: 0, wrong_totals: 1, .. }

  early = Packet.new(lost[0].flow(), u16(lost[0].size()), lost[0].sequence + 1)
  owner = ending.front.value.placement.owners[early.bucket()]
  _ = ending.workers[owner].handle(:packets([early]), Clock.monotonic(), _ => {})
  expect ending.outcome().audit is Audit { out_of_order: 1, wrong_totals: 0, .. }
}

// A worker sleeps for `stall` after each batch.
fn run_slowly(plan: Plan, policy: Policy, stall: Duration) -> Outcome {
  run(plan, policy, on_leave: (_, _) => { _ = tasks.sleep(stall) }).outcome()
}

// On the simulated clock, a packet takes its worker a second, and nothing else takes any time.
test "a run's handover delays and its duration are what the workers' backlogs make them" {
  recipe = Recipe { ..brief, seed: each(1..4) }
  scenario = Scenario { ..small, batch: 1, queue: 99, moves: 1 }
  var model = plain.Balancer.new(scenario), move: Move? = none, expected = Delays.new()
  var now = 0s, busy_until = List.filled(scenario.workers, 0s)
  for window in plain.arrivals(recipe, scenario).chunks(scenario.window) {
    var loads = List.filled(scenario.buckets, 0), held = 0
    marker_reached = if move is some(own) { max(now, busy_until[own.from]) } else { now }
    for packet in window {
      bucket = packet.connection.bucket(scenario.buckets)
      loads[bucket] += packet.size
      edit until = busy_until[model.owners[bucket]]
      if move?.bucket == bucket { held += 1 } else { until = max(now, until) + 1s }
    }

    if move is some(own) {
      adopted = max(marker_reached, busy_until[own.to])
      expected.add(adopted - now)
      busy_until[own.to] = adopted + held * 1s
    }

    now = marker_reached
    move = model.rebalance(:heaviest, loads).first()
  }

  outcome = run_slowly(plan_of(recipe, scenario), :heaviest, 1s)
  expect outcome.handover_delays == expected and expected.count() >= 3
  expect outcome.elapsed == busy_until.max()
}

// A clock for threads that all share one core. Each reading takes a microsecond from all of them.
locked type OneCore { readings: Int = 0 }

OneCore is Clock {
  fn monotonic(edit self) -> MonotonicTime {
    @readings += 1
    Clock.monotonic() + @readings * 1us
  }

  forward now, monotonic_micros
}

test "on a shared core, looking at the queues adds little to a run, whatever their size" (
  policy: Policy,
  traffic: Pattern,
  batch: ShortBatch,
  workers: FewWorkers,
  queue_size: ShortQueue,
) {
  recipe = Recipe { ..brief, traffic, packets: 200 * batch }
  scenario = Scenario { ..small, window: 100, batch, workers, queue: queue_size }
  [sleeping, looking] = [0, 30].map(polls => with Clock = OneCore {} {
    run_slowly(Plan { ..plan_of(recipe, scenario), polls }, policy, 1ms).elapsed
  }) else panic("there are two runs")

  // Each thread has to look in vain once to find out, and 30 looks take it 2 ms.
  expect looking < sleeping * 5 / 4 + (workers + 1) * 2ms
}

test "in any order of the threads, a replay matches the plain one as its buckets move" {
  scenario = Scenario { ..small, batch: each(1, 4), queue: 1 }
  lines = plain.random_lines(1, 60)
  simulate(only: [], () => {
    expect expect_same_as_plain(replayed(lines, scenario), :heaviest).moves >= 4
  })
}

test "with any capture and settings, a replay matches the plain one" (
  policy: Policy,
  seed: Int,
  packets: Many,
  window: Many,
  buckets: Many,
  batch: Many,
  workers: FewWorkers,
) {
  scenario = Scenario { ..small, window, buckets, batch, workers }
  _ = expect_same_as_plain(replayed(plain.random_lines(seed, packets), scenario), policy)
}

test "a replay's payloads are read, and a window may have many chunks" {
  for (scenario, packets) in [
    (Scenario { ..small, work: 1 }, 40),
    (Scenario { ..small, window: 700 }, 1500),
  ] {
    _ = expect_same_as_plain(replayed(plain.random_lines(1, packets), scenario), :best_fit)
  }
}

test "a replay's audit goes by the capture" {
  capture = capture_of(plain.random_lines(1, 30), small)
  var ending = run(Plan { workload: :replayed(capture), scenario: small }, :heaviest)
  sent = capture.records.value_at(0)
  extra = Packet.new(sent.flow, 20, sent.packets)
  owner = ending.front.value.placement.owners[extra.bucket()]
  _ = ending.workers[owner].handle(:packets([extra]), Clock.monotonic(), _ => {})
  expect ending.outcome().audit is Audit { out_of_order: 0, wrong_totals: 1, .. }
}

test "in any order of the threads, requested moves match the plain ones" {
  scenario = Scenario { ..small, batch: each(1, 4), queue: 1, cooldown: 1, moves: 1 }
  policy = each(Policy.fixed, :heaviest)
  requests = plain.random_requests(1, 80, brief.packets, scenario)
  simulate(only: [], () => {
    counts = expect_same_as_plain(made_up(brief, scenario), policy, requests: requests)
    expect counts.moves >= 4 and counts.reasons == Set.of(Reason.all)
  })
}

test "with any requests, made-up and replayed traffic match the plain one" (
  policy: Policy,
  seed: Int,
  is_replay: Bool,
  request_count: Many,
  window: ShortWindow,
  workers: FewWorkers,
  cooldown: ShortCooldown,
  moves: FewMoves,
) {
  scenario = Scenario { ..small, window, workers, batch: 4, cooldown, moves }
  packets = 200
  sample = if is_replay {
    replayed(plain.random_lines(seed, packets), scenario)
  } else {
    made_up(Recipe { ..brief, seed, packets }, scenario)
  }

  requests = plain.random_requests(seed, request_count, packets, scenario)
  _ = expect_same_as_plain(sample, policy, requests: requests)
}
