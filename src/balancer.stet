// The policies, which choose among the moves that the placement allows.
import ./packet { BucketId, WorkerId }
import ./placement { Load, Move, Placement }

pub table Policy | title: Str {
  fixed          | "fixed"
  heaviest       | "heaviest"
  best_fit       | "best-fit"
  patient        | "patient"
}

// The patient policy puts up with a worker that's this far above the average load.
const tolerated_percent = 5

// Makes this round's moves, and returns them in order. Each is from the busiest worker to the
// idlest, once the earlier moves are counted.
pub fn rebalance(edit placement: Placement, policy: Policy, max_moves: Size) -> List<Move> {
  var moves = List<Move>()
  while moves.size < max_moves {
    busiest = placement.worker_loads.find_max_by(load => load) else panic("there is a worker")
    idlest = placement.worker_loads.find_min_by(load => load) else panic("there is a worker")
    bucket = policy.choose(placement, busiest, idlest) else break
    moves.push(placement.try_move(bucket, idlest) else panic("a policy chose a forbidden move"))
  }

  moves
}

fn Policy.choose(self, placement: Placement, from: WorkerId, to: WorkerId) -> BucketId? {
  gap = placement.worker_loads[from] - placement.worker_loads[to]
  match self {
    :fixed => none
    :heaviest => best_bucket(placement, from, to, load => -load)
    :patient if is_tolerable(placement.worker_loads, from) => none
    :best_fit | :patient => best_bucket(placement, from, to, load => (gap - 2 * load).abs())
  }
}

fn is_tolerable(worker_loads: [Int], worker: WorkerId) -> Bool {
  i128(worker_loads[worker]) * worker_loads.size * 100
    <= i128(worker_loads.sum()) * (100 + tolerated_percent)
}

// Of the buckets that may move, returns the first whose load has the lowest penalty.
fn best_bucket(
  placement: Placement,
  from: WorkerId,
  to: WorkerId,
  penalty: fn(Load) -> Int,
) -> BucketId? {
  var best: BucketId? = none, lowest = Int.max_value()
  for bucket, assignment in placement.buckets {
    if assignment.owner != from or not placement.may_move(bucket, to) { continue }
    candidate = penalty(assignment.load)
    if candidate < lowest { (best, lowest) = (bucket, candidate) }
  }

  best
}
