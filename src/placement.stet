// Which worker each bucket is assigned to, and the rule for changing that. A policy or a request
// can only propose a move, since nothing outside this module can write these fields.
import ./packet { BucketId, WorkerId, first_owner }
import ./scenario { Scenario }

// The bytes that arrived during one window.
pub type Load = Int where it >= 0

pub data Move { round: Int, bucket: BucketId, from: WorkerId, to: WorkerId, load: Load }

// A bucket and the worker that it goes to.
pub spec fn changes_in(moves: [Move]) -> [(BucketId, WorkerId)] {
  moves.map(move => (move.bucket, move.to))
}

pub spec fn owner_after(changes: [(BucketId, WorkerId)], bucket: Int, workers: Int) -> Int {
  (moved, to) = changes.last() else return if workers > 0 { bucket % workers } else { 0 }
  if moved == bucket { to } else { owner_after(changes[..changes.size - 1], bucket, workers) }
}

pub type Placement {
  // These have an item for each bucket, and are kept apart so that a policy can search them
  // quickly.
  pub readonly owners: List<u8>,
  pub readonly loads: List<Load>,
  moved_in_round: List<Size?>,
  pub readonly worker_loads: List<Int>,

  // Each window's measurement begins a round, and the first is round 1.
  pub readonly round: Size = 0,

  // How many more rounds a bucket stays put for, after the one in which it moved.
  pub readonly cooldown: Size,

  // Every move that `try_move` has accepted.
  pub readonly accepted: ProofOnly<List<Move>> = proof_only([]),
}
  claim every method except [try_move] { @accepted == old @accepted }
  claim every bucket, owner in @owners {
    owner == owner_after(changes_in(@accepted), bucket, @worker_loads.size)
  }

  claim @loads.size == @owners.size and @moved_in_round.size == @owners.size
  claim every worker in 0..@worker_loads.size {
    @worker_loads[worker] == load_of(@owners, @loads, worker)
  }

  // Over a whole run, no two moves of a bucket are within its cooling-off period.
  claim every j, later in @accepted {
    every i in 0..j {
      @accepted[i].bucket != later.bucket or later.round > @accepted[i].round + @cooldown
    }
  }

  // No move is forgotten by the record that `may_move` reads.
  claim every move in @accepted {
    @moved_in_round.get(move.bucket) is some(some(latest)) and move.round <= latest
  }

spec fn load_of(owners: [u8], loads: [Load], worker: Int) -> Int {
  range_list(0, owners.size).sum(bucket => if owners[bucket] == worker { loads[bucket] } else { 0 })
}

pub fn Placement.new(scenario: Scenario) -> Placement {
  claim result.cooldown == scenario.cooldown

  owners = List.filled_by(scenario.buckets, bucket => u8(first_owner(bucket, scenario.workers)))
  loads = List<Load>.filled(scenario.buckets, 0)
  worker_loads = add_up(owners, loads, scenario.workers)
  Placement {
    owners,
    loads,
    moved_in_round: List<Size?>.filled(scenario.buckets, none),
    worker_loads,
    cooldown: scenario.cooldown,
  }
}

// `loads` has the load of each bucket in the window that just ended.
pub fn Placement.begin_round(edit self, take loads: List<Load>) {
  require loads.size == @owners.size

  // A measurement moves nothing, and forgets no cooling-off period.
  claim @round == old @round + 1 and @cooldown == old @cooldown
  claim @owners == old @owners and @moved_in_round == old @moved_in_round
  claim @loads == old loads

  @worker_loads = add_up(@owners, loads, @worker_loads.size)
  @loads = loads
  @round += 1
}

fn add_up(owners: [u8], loads: [Load], worker_count: Size) -> List<Int> {
  require loads.size == owners.size
  claim result.size == worker_count
  claim every worker in 0..worker_count { result[worker] == load_of(owners, loads, worker) }

  var totals = List.filled(worker_count, 0)
  for bucket, owner in owners { totals[owner] += loads[bucket] }

  totals
}

pub fn Placement.is_cooling_off(self, bucket: BucketId) -> Bool {
  @moved_in_round[bucket] is some(moved) and @round - moved <= @cooldown
}

pub fn Placement.may_move(self, bucket: BucketId, to: WorkerId) -> Bool {
  if @is_cooling_off(bucket) { return false }
  0 < @loads[bucket] < @worker_loads[@owners[bucket]] - @worker_loads[to]
}

// Assigns the bucket to `to` if the rule allows it, and otherwise changes nothing.
pub fn Placement.try_move(edit self, bucket: BucketId, to: WorkerId) -> Move? {
  require bucket < @owners.size, to < @worker_loads.size

  spec before = old @owners
  spec after = before[..bucket] + [u8(to)] + before[bucket + 1..]
  spec owner = before[bucket]
  spec last_moves = old @moved_in_round
  spec busier_load = load_of(before, old @loads, owner)
  spec is_cooling_off = last_moves[bucket] is some(moved) and old @round <= moved + old @cooldown

  // The bucket moves exactly when it isn't cooling off, and both workers would end up below where
  // its owner is now.
  claim (result is not none)
    == (not is_cooling_off
      and load_of(after, @loads, owner) < busier_load
      and load_of(after, @loads, to) < busier_load)

  claim @round == old @round and @cooldown == old @cooldown and @loads == old @loads
  claim if result is some(move) {
    @owners == after
      and @moved_in_round == last_moves[..bucket] + [some(@round)] + last_moves[bucket + 1..]
      and move == Move { round: @round, bucket, from: owner, to, load: @loads[bucket] }
  } else {
    @owners == before and @moved_in_round == last_moves
  }

  claim @accepted == if result is some(move) { old @accepted + [move] } else { old @accepted }

  // No worker is pushed up to the highest load that there was, or past it.
  claim every worker in 0..@worker_loads.size {
    @worker_loads[worker] <= (old @worker_loads)[worker]
      or (old @worker_loads).any(load => @worker_loads[worker] < load)
  }

  if not @may_move(bucket, to) { return none }
  (from, load) = (@owners[bucket], @loads[bucket])
  @owners[bucket] = u8(to)
  @moved_in_round[bucket] = @round
  @worker_loads[from] -= load
  @worker_loads[to] += load
  move = Move { round: @round, bucket, from, to, load }
  @accepted = proof_only(@accepted + [move])
  move
}
