// The packets that every policy is given. Once main has loaded them, only this module asks whether
// they're made up or replayed.
import ./billing { Bill }
import ./capture { Capture }
import ./packet { Connection, Packet }
import ./replay { Replay }
import ./scenario { PacketCount, Recipe, Scenario }
import ./sending { Sent }
import ./subscribers { Blocks, default_block }
import ./traffic { Traffic }
import ./worker { Worker }

pub type Workload = made_up(Recipe, addresses: List<List<Connection>>?) | replayed(Frozen<Capture>)

// The connections' addresses take memory, and only a trace and usage need them.
pub fn Workload.make_up(recipe: Recipe, scenario: Scenario, keeps_addresses: Bool) -> Workload {
  :made_up(
    recipe,
    if keeps_addresses { traffic.connections_by_bucket(recipe, scenario.buckets) } else { none },
  )
}

pub fn Workload.title(self) -> Str {
  match self {
    :made_up(recipe, _) => recipe.traffic.name
    :replayed(_) => "replayed"
  }
}

pub fn Workload.packet_count(self) -> PacketCount {
  match self {
    :made_up(recipe, _) => recipe.packets
    :replayed(capture) => capture.arrivals.size
  }
}

pub fn Workload.connection_count(self) -> Size {
  match self {
    :made_up(recipe, _) => recipe.connections
    :replayed(capture) => capture.records.size
  }
}

// The connection in each slot of each bucket.
pub fn Workload.connections_by_bucket(self) -> [List<Connection>] {
  match self {
    :made_up(_, addresses) => addresses else panic("the addresses were kept")
    :replayed(capture) => capture.connections_by_bucket
  }
}

const made_up_blocks = Blocks.new([default_block])

pub fn Workload.bill(self, workers: [Worker]) -> Bill {
  match self {
    :made_up(_, _) => billing.bill(workers, @connections_by_bucket(), made_up_blocks)
    :replayed(capture) => billing.bill(workers, @connections_by_bucket(), capture.blocks)
  }
}

// Starts sending the packets from the first. Each policy's run has a source of its own.
pub fn Workload.start(self, scenario: Scenario) -> Source {
  require if self is :replayed(capture) { capture.connections_by_bucket.size == scenario.buckets }

  match self {
    :made_up(recipe, _) => :made_up(Traffic.new(recipe, scenario))
    :replayed(capture) => :replayed(Replay.new(capture))
  }
}

// A workload that's being sent.
pub type Source = made_up(Traffic) | replayed(Replay)

// How many connections each bucket has.
pub fn Source.bucket_sizes(self) -> List<Size> {
  match self {
    :made_up(traffic) => traffic.bucket_sizes
    :replayed(replay) =>
      replay.capture.connections_by_bucket.map(connections => Size(connections.size))
  }
}

pub fn Source.send(edit self, count: Size, accept: fn([Packet])) {
  match edit self {
    :made_up(traffic) => traffic.send(count, accept)
    :replayed(replay) => replay.send(count, accept)
  }
}

// Visits the record of what each connection sends in the whole run, once that has ended.
pub fn Source.each_record(self, visit: fn(Sent)) {
  match self {
    :made_up(traffic) => traffic.each_record(visit)
    :replayed(replay) => for _, sent in replay.capture.records { visit(sent) }
  }
}
