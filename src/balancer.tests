import random
import ./plain
import ./scenario { Scenario }

// Even buckets start on worker 0, and odd ones on worker 1.
fn buckets_moved(policy: Policy, loads: [Load], max_moves: Size) -> List<Int> {
  var placement = Placement.new(Scenario { workers: 2, buckets: loads.size })
  placement.begin_round(loads)
  rebalance(edit placement, policy, max_moves).map(move => Int(move.bucket))
}

test buckets_moved {
  :fixed, [10, 0, 45, 0, 60], 9     => []
  :heaviest, [10, 20, 45, 0, 60], 1 => [4]
  :heaviest, [10, 20, 45, 0, 60], 9 => [4, 1, 0]
  :heaviest, [10, 20, 45, 0, 60], 0 => []
  :best_fit, [10, 20, 45, 0, 60], 9 => [2]
  :patient, [10, 20, 45, 0, 60], 9  => [2]

  // The busiest worker is 5% above the average, and then 6%.
  :best_fit, [100, 95, 5], 9        => [2]
  :patient, [100, 95, 5], 9         => []
  :patient, [100, 94, 6], 9         => [2]

  // An elephant stays where it is, and its neighbors leave.
  :heaviest, [500, 40, 7, 40, 9], 9 => [4, 2]
  :best_fit, [0, 0, 0], 9           => []
}

test "the largest loads don't overflow" {
  half = 750_000_000_000_000_000
  expect buckets_moved(each(Policy.heaviest, :best_fit, :patient), [half, 0, half], 9) == [0]
}

type SmallCount = Int where 0 <= it <= 3

// The rules are followed here from the list of moves alone.
test "over many rounds, every move helps and none is too soon" (
  policy: Policy,
  extra_workers: SmallCount,
  cooldown: SmallCount,
  windows: List<[u8; 8]>,
) {
  workers = 1 + extra_workers
  var placement = Placement.new(Scenario { workers, buckets: 8, cooldown })
  var owners = List.filled_by(8, bucket => bucket % workers), resting_until = [0; 8]
  for round, window in windows {
    placement.begin_round(window.map(load => Load(load)))
    for move in rebalance(edit placement, policy, 5) {
      before = plain_loads(owners, window, workers)
      expect move.from == owners[move.bucket] and move.load == window[move.bucket]
      owners[move.bucket] = move.to
      after = plain_loads(owners, window, workers)

      expect before[move.from] == before.max() and before[move.to] == before.min()
      expect after[move.from] < before[move.from] and after[move.to] < before[move.from]
      expect round >= resting_until[move.bucket]
      resting_until[move.bucket] = round + 1 + cooldown
    }

    expect placement.worker_loads == plain_loads(owners, window, workers)
  }
}

fn plain_loads(owners: [Int], window: [u8], workers: Size) -> List<Int> {
  var loads = List.filled(workers, 0)
  for bucket, owner in owners { loads[owner] += window[bucket] }
  loads
}

test "ties go to the lowest worker and the lowest bucket" {
  var placement = Placement.new(Scenario { workers: 4, buckets: 8 })
  placement.begin_round([5, 5, 0, 0, 5, 5, 0, 0])
  expect rebalance(edit placement, :best_fit, 1)
    == [Move { round: 1, bucket: 0, from: 0, to: 2, load: 5 }]
}

type Many = Int where 1 <= it <= 200

// Low loads make for many ties.
test "with any number of buckets, the moves are the plain version's" (
  policy: Policy,
  seed: Int,
  buckets: Many,
  highest_load: Many,
  extra_workers: SmallCount,
  cooldown: SmallCount,
) {
  scenario = Scenario { workers: 1 + extra_workers, buckets, cooldown }
  var rng = random.new(seed)
  var placement = Placement.new(scenario)
  var model = plain.Balancer.new(scenario)
  for _ in 0..4 {
    loads = List.filled_by(buckets, _ => rng.between(0, highest_load))
    placement.begin_round(loads.map(load => Load(load)))
    expect rebalance(edit placement, policy, scenario.moves) == model.rebalance(policy, loads)
  }
}
