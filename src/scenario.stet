// The settings of a simulation. They're the same for each policy that's compared.
import cli
import ./packet { BucketCount, WorkerCount }

// The byte total of the longest run still fits in an Int.
pub type PacketCount = Int where 1 <= it <= 1_000_000_000_000_000

// Made-up subscribers have four connections each, and an address in 100.64.0.0/10.
pub const max_connections = 1 << 24

pub type ConnectionCount = Int where 1 <= it <= max_connections

pub type Positive = Int where it >= 1

// In each pattern, some busy connections carry a share of the packets, and the rest is spread over
// all connections. The run is cut into phases, and each phase has its own busy connections.
pub table Pattern | busy_count: Int | busy_percent: Int | phases: Int {
  even            | 1               | 0                 | 1
  hotspot         | 32              | 60                | 1
  shifting        | 32              | 60                | 10
  elephant        | 1               | 60                | 1
}

// How to make up traffic. A replay has a capture instead.
pub data Recipe {
  traffic: Pattern = :shifting,           // the pattern of traffic
  packets: PacketCount = 5_000_000,       // packets to send
  connections: ConnectionCount = 10_000,  // connections to make up
  seed: Int = 1,                          // the same seed makes the same traffic
}

Recipe is cli.Cli { traffic as "--traffic" }

// How the gateway is set up, whatever its traffic is.
pub data Scenario {
  workers: WorkerCount = 3,    // worker threads, besides the dispatcher's
  buckets: BucketCount = 256,  // buckets that connections are hashed into
  batch: Positive = 256,       // packets in a full batch
  queue: Positive = 16,        // messages that fit in a worker's queue
  work: u8 = 1,                // times that a worker reads each payload
  window: Positive = 20_000,   // packets between balancing rounds
  moves: Size = 4,             // the most moves in a round
  cooldown: Size = 4,          // rounds that a bucket stays put after the one in which it moved
}

Scenario is cli.Cli
