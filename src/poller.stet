// Has a thread keep looking at a queue for a while before it sleeps.
//
// That only helps while the thread that it's waiting for is running. If other programs have some of
// the cores, that thread may be waiting for this one's core, and then looking just holds it up.

// Reading the clock this many times takes a microsecond or two, and leaves the lock alone.
const pause_length = 64

// After looking in vain, a thread only looks once before each sleep, for this many times as long.
// So whatever the machine is doing, it wastes about 3% of its time at most.
const rest_factor = 32

// Each thread has its own.
pub type Poller { polls: Size, rests_until: MonotonicTime }

pub fn Poller.new(polls: Size) -> Poller { Poller { polls, rests_until: Clock.monotonic() } }

// Returns true as soon as `is_done` does, or false if the thread should sleep instead.
pub fn Poller.poll(edit self, is_done: fn() -> Bool) -> Bool {
  if @polls == 0 { return false }

  // The first look usually works, so it doesn't wait for the clock.
  if is_done() { return true }
  started = Clock.monotonic()
  if started < @rests_until { return false }
  for _ in 1..@polls {
    for _ in 0..pause_length { _ = Clock.monotonic() }
    if is_done() { return true }
  }

  ended = Clock.monotonic()
  @rests_until = ended + (ended - started) * rest_factor
  false
}
