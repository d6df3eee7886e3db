// Has a thread keep looking at a queue for a while before it sleeps.
//
// That only helps while the thread that it's waiting for is running. If other programs have some of
// the cores, that thread may be waiting for this one's core, and then looking just holds it up.
import ./packet { WorkerCount }

// Reading the clock this many times takes a microsecond or two, and leaves the lock alone.
const pause_length = 64

// With a pause before each, this many looks take 0.1 to 0.2 ms, which is time for a worker to read
// a few batches of the default size. Sleeping and waking would add much to so short a wait.
const max_polls = 100

// After looking in vain, a thread only looks once before each sleep, for this many times as long.
// So whatever the machine is doing, it wastes about 3% of its time at most.
const rest_factor = 32

// The most times that a thread looks at a queue before it sleeps. Looking only helps if the
// dispatcher and each worker can have a core of their own.
pub fn polls_for(worker_count: WorkerCount, core_count: Int) -> Size {
  if worker_count < core_count { max_polls } else { 0 }
}

// Each thread has its own.
pub type Poller { polls: Size, rests_until: MonotonicTime }

pub fn Poller.new(polls: Size) -> Poller { Poller { polls, rests_until: Clock.monotonic() } }

// Returns true as soon as `is_done` does, or false if the thread should sleep instead.
pub fn Poller.poll(edit self, is_done: fn() -> Bool) -> Bool {
  if @polls == 0 { return false }

  // The first look usually works, so it doesn't wait for the clock.
  if is_done() { return true }
  started = Clock.monotonic()
  if started < @rests_until { return false }
  for _ in 1..@polls {
    for _ in 0..pause_length { _ = Clock.monotonic() }
    if is_done() { return true }
  }

  ended = Clock.monotonic()
  @rests_until = ended + (ended - started) * rest_factor
  false
}
