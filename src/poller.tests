import tasks

// Returns how many times it looks for something that's there at look number `found_at`. Each look
// takes a millisecond.
fn Poller.count_looks(edit self, found_at: Int) -> Int {
  var looks = 0
  is_found = @poll(() => {
    _ = tasks.sleep(1ms)
    looks += 1
    looks == found_at
  })

  expect is_found == (looks == found_at)
  looks
}

test "a thread goes on looking for as long as that works" {
  var poller = Poller.new(5)
  for found_at in [1, 5, 5, 3, 5] { expect poller.count_looks(found_at) == found_at }
}

test "after looking in vain, a thread only looks once for a while" {
  var poller = Poller.new(5)
  expect poller.count_looks(6) == 5
  _ = tasks.sleep(4ms * rest_factor - 2ms)
  expect poller.count_looks(5) == 1
  expect poller.count_looks(5) == 5
}

test "a thread that has no polls never looks" {
  var poller = Poller.new(0)
  expect poller.count_looks(1) == 0
}
