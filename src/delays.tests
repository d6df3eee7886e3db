type Percent = Int where 1 <= it <= 100

// There are few lengths, so that the workers' delays often tie.
type Micros = Int where 0 <= it <= 9

test "the workers' delays together have the count and the percentiles of one sorted list" (
  by_worker: List<List<Micros>>,
  percent: Percent,
) {
  var together = Delays.new()
  for lengths in by_worker {
    var own = Delays.new()
    for micros in lengths { own.add(micros * 1us) }
    together.add_all(own)
  }

  sorted = by_worker.flatten().sorted().map(micros => micros * 1us)
  expect together.count() == sorted.size
  expect together.percentile(percent) == sorted.get((sorted.size * percent).ceil_div(100) - 1)
}
