// Records how long handovers took.

// A Duration is a whole number of microseconds, so a long run has the same ones again and again.
// Counting each keeps the percentiles exact, with no need for an entry for every move.
pub type Delays { counts: Map<Duration, Int> }

pub fn Delays.new() -> Delays { Delays { counts: Map() } }

pub fn Delays.add(edit self, delay: Duration) { @counts.get_or_insert(delay, 0) += 1 }

pub fn Delays.add_all(edit self, other: Delays) {
  for delay, count in other.counts { @counts.get_or_insert(delay, 0) += count }
}

pub fn Delays.count(self) -> Int { @counts.values().sum() }

// The shortest delay that at least this percentage of the handovers were within, if there were any.
pub fn Delays.percentile(self, percent: Int) -> Duration? {
  require 1 <= percent <= 100

  var needed = (@count() * percent).ceil_div(100)
  for entry in @counts.entry_list().sorted_by(entry => entry.key) {
    needed -= entry.value
    if needed <= 0 { return entry.key }
  }

  none
}
