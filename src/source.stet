// Where a run's packets come from.
import ./capture { Capture }
import ./packet { Packet }
import ./replay { Replay }
import ./scenario { Scenario }
import ./sending { Sent }
import ./traffic { Traffic }

pub type Source = made_up(Traffic) | replayed(Replay)

// Without a capture, the traffic is made up.
pub fn Source.new(scenario: Scenario, capture: Frozen<Capture>?) -> Source {
  require if capture is some(own) { own.scenario(scenario) == scenario }

  if capture is some(own) { :replayed(Replay.new(own)) } else { :made_up(Traffic.new(scenario)) }
}

// How many connections each bucket has.
pub fn Source.bucket_sizes(self) -> List<Size> {
  match self {
    :made_up(traffic) => traffic.bucket_sizes
    :replayed(replay) =>
      replay.capture.connections_by_bucket.map(connections => Size(connections.size))
  }
}

pub fn Source.send(edit self, count: Size, accept: fn([Packet])) {
  match edit self {
    :made_up(traffic) => traffic.send(count, accept)
    :replayed(replay) => replay.send(count, accept)
  }
}

// Visits the record of what each connection sends in the whole run, once that has ended.
pub fn Source.each_record(self, visit: fn(Sent)) {
  match self {
    :made_up(traffic) => traffic.each_record(visit)
    :replayed(replay) => for _, sent in replay.capture.records { visit(sent) }
  }
}
