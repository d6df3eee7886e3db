// The policies, which choose among the moves that the placement allows.
import masks
import ./packet { BucketId, WorkerId }
import ./placement { Load, Move, Placement }

pub table Policy | title: Str {
  fixed          | "fixed"
  heaviest       | "heaviest"
  best_fit       | "best-fit"
  patient        | "patient"
}

// The patient policy puts up with a worker that's this far above the average load.
const tolerated_percent = 5

// Makes this round's moves, and returns them in order. Each is from the busiest worker to the
// idlest, once the earlier moves are counted.
pub fn rebalance(edit placement: Placement, policy: Policy, max_moves: Size) -> List<Move> {
  claim placement.accepted == old placement.accepted + result and result.size <= max_moves
  claim placement.loads == old placement.loads and placement.round == old placement.round

  var moves = List<Move>()
  while moves.size < max_moves {
    busiest = placement.worker_loads.find_max_by(load => load) else panic("there is a worker")
    idlest = placement.worker_loads.find_min_by(load => load) else panic("there is a worker")
    bucket = policy.choose(placement, busiest, idlest) else break
    moves.push(placement.try_move(bucket, idlest) else panic("a policy chose a forbidden move"))
  }

  moves
}

fn Policy.choose(self, placement: Placement, from: WorkerId, to: WorkerId) -> BucketId? {
  gap = placement.worker_loads[from] - placement.worker_loads[to]
  match self {
    :fixed => none
    :heaviest => nearest_bucket(placement, from, to, 2 * gap)
    :patient if is_tolerable(placement.worker_loads, from) => none
    :best_fit | :patient => nearest_bucket(placement, from, to, gap)
  }
}

fn is_tolerable(worker_loads: [Int], worker: WorkerId) -> Bool {
  i128(worker_loads[worker]) * worker_loads.size * 100
    <= i128(worker_loads.sum()) * (100 + tolerated_percent)
}

// Of the buckets that may move, returns the first whose load is nearest to half of `target`.
simd fn nearest_bucket(
  placement: Placement,
  from: WorkerId,
  to: WorkerId,
  target: Int,
) -> BucketId? {
  var best: BucketId? = none, distance = Int.max_value()

  // Only a load between these can do better, and few are, so buckets are screened 64 at a time.
  var above = 0, below = placement.worker_loads[from] - placement.worker_loads[to]
  for first in 0..placement.owners.size by 64 {
    var candidates =
      screen(placement.owners[first..], placement.loads[first..], u8(from), above, below)
    while candidates != 0 {
      bucket = first + masks.first_set_bit(candidates)
      candidates = masks.clear_first_set_bit(candidates)
      own_distance = (target - 2 * placement.loads[bucket]).abs()
      if own_distance >= distance or not placement.may_move(bucket, to) { continue }
      (best, distance) = (bucket, own_distance)
      (above, below) = (max(above, (target - distance) / 2), min(below, (target + distance) / 2))
    }
  }

  best
}

// Has a bit for each of the first 64 buckets that has this owner, and a load between the two.
inline fn screen(owners: [u8], loads: [Load], owner: u8, above: Int, below: Int) -> u64 {
  require loads.size == owners.size

  if owners.size >= 64 {
    return masks.bitmask_x64(i => owners[i] == owner)
      & masks.bitmask_x64(i => (above < loads[i]) & (loads[i] < below))
  }

  var found: u64 = 0
  for i, load in loads {
    found |= u64(Int((owners[i] == owner) & (above < load) & (load < below))) << i
  }

  found
}
