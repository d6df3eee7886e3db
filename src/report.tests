import ./imbalance { Imbalance }
import ./scenario { Recipe, Scenario }

fn imbalance_of(windows: [[Int; 2]]) -> Imbalance {
  var imbalance = Imbalance.new(2, windows.size)
  for loads in windows { imbalance.record(loads) }
  imbalance
}

fn delays_of(lengths: [Duration]) -> Delays {
  var found = Delays.new()
  for length in lengths { found.add(length) }
  found
}

test "the whole report" {
  fixed = Outcome {
    policy: :fixed,
    elapsed: 2ms,
    imbalance: imbalance_of([[100, 0], [80, 20], [90, 10]]),
    held_count: 0,
    handover_delays: Delays.new(),
    worker_bytes: [270, 30],
    audit: Audit { packets: 5000, bytes: 300_000 },
  }

  best_fit = Outcome {
    policy: :best_fit,
    elapsed: 1ms,
    imbalance: imbalance_of([[100, 0], [40, 60], [50, 50]]),
    held_count: 1234,
    handover_delays: delays_of([30us, 2ms, 10us]),
    worker_bytes: [190, 110],
    audit: Audit { packets: 5000, bytes: 299_999, out_of_order: 2, wrong_totals: 1 },
  }

  recipe = Recipe { packets: 5000, connections: 1 }
  plan = Plan { workload: :made_up(recipe, none), scenario: Scenario { workers: 2 } }
  expect report(plan, [fixed, best_fit]) == """
    5,000 packets of shifting traffic: 1 connection, 256 buckets, 2 workers

                                packets  handover                        million  % of bytes
    policy    imbalance  moves     held    median       99%   longest  packets/s  by worker
    fixed          1.80      0        0         -         -         -        2.5  90 10
    best-fit       1.40      3    1,234     30 µs  2,000 µs  2,000 µs        5.0  63 37

    Imbalance is the busiest worker's load over the average. Over time, from ▁ 1.00 to █ 2.00:
    fixed     █▅▇
    best-fit  █▂▁

    Audit of every connection:
    fixed     5,000 packets and 300,000 bytes, in order and exact
    best-fit  5,000 packets and 299,999 bytes, FAILED: 2 packets out of order, 1 wrong total

    """
}

test "percentiles are delays that really happened" {
  delays = delays_of(List.filled_by(200, i => (i + 1) * 1us))
  expect [50, 99, 100].map(percent => delay_cell(delays, percent)) == ["100 µs", "198 µs", "200 µs"]
  expect delay_cell(delays_of([7us]), 50) == "7 µs"
}

test shares_cell {
  [1, 1, 1, 1, 1, 1, 1, 3]    => "10 10 10 10 10 10 10 30"
  [1, 1, 1, 1, 1, 1, 1, 3, 0] => "0.0 to 30.0"
}

test "the usage total says when an audit has failed" {
  outcome = Outcome {
    policy: :best_fit,
    elapsed: 1ms,
    imbalance: imbalance_of([[3000, 0]]),
    held_count: 7,
    handover_delays: delays_of([30us, 30us]),
    worker_bytes: [3000, 0],
    audit: each(
      Audit { packets: 2, bytes: 3000, out_of_order: 1 },
      Audit { packets: 2, bytes: 3000, wrong_totals: 1 },
    ),
  }

  var lines = List<Text>()
  each_usage_line(outcome, line => lines.push(line))
  expect lines
    == ["best-fit total packets=2 bytes=3000 imbalance=2.00 moves=2 workers=3000,0 audit=failed"]
}
