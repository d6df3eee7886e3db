test "overloading each worker in turn isn't balance" {
  var imbalance = Imbalance.new(2, 3)
  for loads in [[100, 0], [0, 100], [100, 100]] { imbalance.record(loads) }
  expect imbalance.over_time() == [2.0, 2.0, 1.0] and imbalance.overall() == 1.5
}

test "many windows fill every period" {
  window_count = each(60, 61, 119, 1000)
  var imbalance = Imbalance.new(2, window_count)
  for _ in 0..window_count { imbalance.record([30, 10]) }
  expect imbalance.over_time() == List.filled(60, 1.5)
}
