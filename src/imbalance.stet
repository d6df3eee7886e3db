// Measures imbalance: the busiest worker's load in a window, over the average worker's. It's 1 if
// the load is even, and the number of workers if one has it all.
import ./packet { WorkerCount }

const max_periods = 60

// The sums, over some windows, of the busiest worker's load and of everybody's.
type Period { busiest: Int = 0, total: Int = 0 }

// The windows are grouped into periods, so a long run takes no more memory than a short one.
pub type Imbalance {
  worker_count: WorkerCount,
  window_count: Int,
  recorded: Int = 0,
  periods: List<Period>,
}

pub fn Imbalance.new(worker_count: WorkerCount, window_count: Int) -> Imbalance {
  require window_count >= 1

  Imbalance {
    worker_count,
    window_count,
    periods: List.filled(min(window_count, max_periods), Period {}),
  }
}

pub fn Imbalance.record(edit self, worker_loads: [Int]) {
  edit period = @periods[@recorded * @periods.size / @window_count]
  period.busiest += worker_loads.max() else panic("there is a worker")
  period.total += worker_loads.sum()
  @recorded += 1
}

// Each window counts in proportion to its bytes, so a short last one can't skew the result.
pub fn Imbalance.overall(self) -> F64 {
  @ratio(Period {
    busiest: @periods.sum(period => period.busiest),
    total: @periods.sum(period => period.total),
  })
}

pub fn Imbalance.over_time(self) -> List<F64> { @periods.map(period => @ratio(period)) }

fn Imbalance.ratio(self, period: Period) -> F64 {
  F64(period.busiest) * F64(@worker_count) / F64(period.total)
}
