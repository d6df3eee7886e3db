// Even buckets start on worker 0, and odd ones on worker 1.
fn two_workers(loads: [Load], cooldown: Size = 0) -> Placement {
  var placement = Placement.new(Scenario { workers: 2, buckets: loads.size, cooldown })
  placement.begin_round(loads)
  placement
}

fn first_bucket_moves(loads: [Load]) -> Bool {
  var placement = two_workers(loads)
  placement.try_move(0, 1) is not none
}

test first_bucket_moves {
  [30, 20, 70]  => true
  [30, 69, 70]  => true   // The receiver becomes the busier one, but at 99 and not 100.
  [30, 70, 70]  => false  // They would only trade places.
  [30, 71, 70]  => false
  [30, 200, 70] => false  // The owner isn't the busier one.
  [0, 20, 70]   => false  // An idle bucket lowers nothing.
  [100, 0]      => false  // An elephant would overload any worker.
  [0, 0]        => false
}

test "a move shifts the bucket's load, and can't be to its own worker" {
  var placement = two_workers([30, 20, 70])
  expect placement.try_move(0, 0) is none
  expect placement.try_move(0, 1) == Move { round: 1, bucket: 0, from: 0, to: 1, load: 30 }
  expect placement.worker_loads == [70, 50]
}

test "a bucket that moved sits out exactly its cooling-off period" {
  cooldown = each(0..4)
  var placement = two_workers([30, 20, 70], cooldown)
  expect placement.try_move(0, 1) is not none
  for _ in 0..cooldown {
    placement.begin_round([30, 500, 0])
    expect placement.try_move(0, 0) is none
  }

  placement.begin_round([30, 500, 0])
  expect placement.try_move(0, 0) is not none
}

test "with no cooling-off period, a bucket still moves only once in a round" {
  var placement = two_workers([1, 0, 50, 0, 10])
  expect placement.try_move(0, 1) is not none and placement.try_move(2, 1) is not none
  expect placement.worker_loads == [10, 51] and placement.try_move(0, 0) is none
}

test "the longest cooling-off period doesn't overflow" {
  var placement = two_workers([30, 20, 70], 1 << 56)
  expect placement.try_move(0, 1) is not none
  placement.begin_round([30, 500, 0])
  expect placement.try_move(0, 0) is none
}
