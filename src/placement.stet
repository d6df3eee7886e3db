// Which worker each bucket is assigned to, and the rule for changing that. A policy can only
// propose a move, since nothing outside this module can write these fields.
import ./packet { BucketId, WorkerId, first_owner }
import ./scenario { Scenario }

// The bytes that arrived during one window.
pub type Load = Int where it >= 0

pub data Assignment { owner: WorkerId, load: Load = 0, moved_in_round: Size? = none }
pub data Move { round: Int, bucket: BucketId, from: WorkerId, to: WorkerId, load: Load }

pub type Placement {
  pub readonly buckets: List<Assignment>,
  pub readonly worker_loads: List<Int>,

  // Each window's measurement begins a round, and the first is round 1.
  pub readonly round: Size = 0,

  // How many more rounds a bucket stays put for, after the one in which it moved.
  cooldown: Size,
}
  claim every worker in 0..@worker_loads.size { @worker_loads[worker] == load_of(@buckets, worker) }

spec fn load_of(buckets: [Assignment], worker: Int) -> Int {
  buckets.sum(bucket => if bucket.owner == worker { bucket.load } else { 0 })
}

pub fn Placement.new(scenario: Scenario) -> Placement {
  claim result.cooldown == scenario.cooldown

  buckets = List.filled_by(scenario.buckets, bucket => Assignment {
    owner: first_owner(bucket, scenario.workers),
  })

  Placement {
    buckets,
    worker_loads: add_up(buckets, scenario.workers),
    cooldown: scenario.cooldown,
  }
}

// `loads` has the load of each bucket in the window that just ended.
pub fn Placement.begin_round(edit self, loads: [Load]) {
  require loads.size == @buckets.size

  // A measurement moves nothing, and forgets no cooling-off period.
  claim @round == old @round + 1 and @cooldown == old @cooldown
  claim @buckets.size == loads.size
  claim every i in 0..loads.size {
    @buckets[i] == Assignment { ..(old @buckets)[i], load: loads[i] }
  }

  for i, load in loads { @buckets[i].load = load }
  @worker_loads = add_up(@buckets, @worker_loads.size)
  @round += 1
}

fn add_up(buckets: [Assignment], worker_count: Size) -> List<Int> {
  claim result.size == worker_count
  claim every worker in 0..worker_count { result[worker] == load_of(buckets, worker) }

  var loads = List.filled(worker_count, 0)
  for bucket in buckets { loads[bucket.owner] += bucket.load }

  loads
}

pub fn Placement.may_move(self, bucket: BucketId, to: WorkerId) -> Bool {
  Assignment { owner, load, moved_in_round } = @buckets[bucket]
  if moved_in_round is some(moved) and @round - moved <= @cooldown { return false }
  0 < load < @worker_loads[owner] - @worker_loads[to]
}

// Assigns the bucket to `to` if the rule allows it, and otherwise changes nothing.
pub fn Placement.try_move(edit self, bucket: BucketId, to: WorkerId) -> Move? {
  require bucket < @buckets.size, to < @worker_loads.size

  spec before = old @buckets
  spec moving = before[bucket]
  spec after = before[..bucket]
    + [Assignment { ..moving, owner: to, moved_in_round: old @round }]
    + before[bucket + 1..]

  spec busier_load = load_of(before, moving.owner)
  spec is_cooling_off = moving.moved_in_round is some(moved) and old @round <= moved + old @cooldown

  // The bucket moves exactly when it isn't cooling off, and both workers would end up below where
  // its owner is now.
  claim (result is not none)
    == (not is_cooling_off
      and load_of(after, moving.owner) < busier_load
      and load_of(after, to) < busier_load)

  claim @round == old @round and @cooldown == old @cooldown
  claim if result is some(move) {
    @buckets == after
      and move == Move { round: @round, bucket, from: moving.owner, to, load: moving.load }
  } else {
    @buckets == before
  }

  // No worker is pushed up to the highest load that there was, or past it.
  claim every worker in 0..@worker_loads.size {
    @worker_loads[worker] <= (old @worker_loads)[worker]
      or (old @worker_loads).any(load => @worker_loads[worker] < load)
  }

  if not @may_move(bucket, to) { return none }
  Assignment { owner: from, load, .. } = @buckets[bucket]
  @buckets[bucket] = Assignment { owner: to, load, moved_in_round: @round }
  @worker_loads[from] -= load
  @worker_loads[to] += load
  Move { round: @round, bucket, from, to, load }
}
