// The workers' queues. Each has one sender, the dispatcher, and one receiver.
//
// Taking a lock that another core had last costs as much as dispatching dozens of packets, and
// waking a thread as much as thousands. So several messages cross at a time, and a thread that has
// to wait keeps looking for a while before it sleeps.
import tasks { Notify }
import ./packet { Packet, WorkerId }
import ./poller { Poller }
import ./scenario { Positive }
import ./worker { Message }

// There's an Inbox for each worker, with its own lock, and the first argument picks one.
//
// No operation wakes a thread. On a shared core, that thread could take over at once, and spin on
// the lock that its waker still holds. So each one tells its caller whom to wake.
pub locked port Inboxes = Inbox { offer, collect, close }

pub type Inbox {
  capacity: Positive,
  messages: Deque<Message> = Deque(),

  // The messages that the worker took along with its current one. They use up room until it's back.
  taken_ahead: Int = 0,

  // Lists that the worker has finished with, on their way back. Memory that's freed on one thread
  // is slow to allocate on another.
  spares: List<List<Packet>> = [],
  is_closed: Bool = false,
  room: Bell,
  arrival: Bell,
}
  // It's never past its capacity.
  claim @taken_ahead >= 0 and @messages.size + @taken_ahead <= @capacity

  // A thread is only left asleep while it has nothing to do, so the two never wait for each other.
  claim if @room.has_sleeper { @messages.size + @taken_ahead == @capacity }
  claim if @arrival.has_sleeper {
    @messages.is_empty() and @taken_ahead == 0 and not @is_closed
  }
  claim not (@room.has_sleeper and @arrival.has_sleeper)

// A thread is only woken if it has said that it's going to sleep.
type Bell { notify: Notify, has_sleeper: Bool = false }

fn Bell.take_sleeper(edit self) -> Notify? {
  if replace(edit @has_sleeper, false) { @notify } else { none }
}

// What's left for a thread to do once it has let go of the lock.
pub data Turn { to_wake: Notify?, to_wait_on: Notify? }

pub fn Inbox.new(capacity: Positive) -> Inbox {
  claim result.capacity == capacity and result.messages.is_empty() and not result.is_closed

  Inbox { capacity, room: Bell { notify: Notify.new() }, arrival: Bell { notify: Notify.new() } }
}

// Moves in as many messages as fit, and moves out the spares. If some messages don't fit, it
// returns what to wait on.
pub fn Inbox.offer(
  edit self,
  _worker: Int,
  edit messages: Deque<Message>,
  edit spares: List<List<Packet>>,
  will_sleep: Bool,
) -> Turn {
  // Messages join the back of the queue in order, and those that don't fit are left in order.
  claim identical(
    @messages.items() + messages.items(),
    old @messages.items() + old messages.items(),
  )
  claim @messages.size == min(old @messages.size + old messages.size, @capacity - @taken_ahead)
  claim @capacity == old @capacity
    and @taken_ahead == old @taken_ahead
    and @is_closed == old @is_closed
  claim (result.to_wait_on is none) == messages.is_empty()
  claim if result.to_wait_on is not none and will_sleep { @room.has_sleeper }
  claim (result.to_wake is not none) == (old @arrival.has_sleeper and not @arrival.has_sleeper)
  claim never uses tasks

  while @messages.size + @taken_ahead < @capacity and take messages.pop_front() is some(message) {
    @messages.push_back(message)
  }

  while take @spares.pop() is some(spare) { spares.push(spare) }
  to_wake: Notify? = if @messages.is_empty() { none } else { @arrival.take_sleeper() }
  if messages.is_empty() { return Turn { to_wake, to_wait_on: none } }
  @room.has_sleeper = will_sleep
  Turn { to_wake, to_wait_on: @room.notify }
}

// Moves out up to half of the capacity, so that the rest can be refilled meanwhile, and moves in
// the spares. If there's no message yet, it returns what to wait on.
pub fn Inbox.collect(
  edit self,
  _worker: Int,
  edit messages: Deque<Message>,
  edit spares: List<List<Packet>>,
  will_sleep: Bool,
) -> Turn {
  require messages.is_empty()

  // Messages leave the front of the queue in order, and all but the first still use up room.
  claim identical(messages.items() + @messages.items(), old @messages.items())
  claim messages.size == min(old @messages.size, (@capacity + 1) / 2)
  claim @capacity == old @capacity
    and @taken_ahead == max(messages.size - 1, 0)
    and @is_closed == old @is_closed

  // The worker is only told to stop once it has had every message.
  claim (result.to_wait_on is none) == (not (old @messages).is_empty() or @is_closed)
  claim if result.to_wait_on is not none and will_sleep { @arrival.has_sleeper }
  claim (result.to_wake is not none) == (old @room.has_sleeper and not @room.has_sleeper)
  claim never uses tasks

  while messages.size < @capacity.ceil_div(2) and take @messages.pop_front() is some(message) {
    messages.push_back(message)
  }

  while take spares.pop() is some(spare) { @spares.push(spare) }
  @taken_ahead = max(messages.size - 1, 0)
  to_wake = @room.take_sleeper()
  if not messages.is_empty() or @is_closed { return Turn { to_wake, to_wait_on: none } }
  @arrival.has_sleeper = will_sleep
  Turn { to_wake, to_wait_on: @arrival.notify }
}

// Returns whom to wake.
pub fn Inbox.close(edit self, _worker: Int) -> Notify? {
  claim @is_closed and identical(@messages, old @messages)
  claim (result is not none) == old @arrival.has_sleeper
  claim never uses tasks

  @is_closed = true
  @arrival.take_sleeper()
}

// Empties `messages` into a worker's queue, and waits while that's full.
pub fn send(
  worker: WorkerId,
  edit messages: Deque<Message>,
  edit spares: List<List<Packet>>,
  edit poller: Poller,
) {
  claim before Inboxes.offer(to, _, _, _) { to == worker }

  keep_trying(
    edit poller,
    will_sleep => Inboxes.offer(worker, edit messages, edit spares, will_sleep),
  )
  if not messages.is_empty() { panic("nothing cancels the dispatcher") }
}

// Waits for a worker's next messages. `messages` stays empty only if there will be no more.
pub fn receive(
  worker: WorkerId,
  edit messages: Deque<Message>,
  edit spares: List<List<Packet>>,
  edit poller: Poller,
) {
  claim before Inboxes.collect(from, _, _, _) { from == worker }

  keep_trying(
    edit poller,
    will_sleep => Inboxes.collect(worker, edit messages, edit spares, will_sleep),
  )
}

// Tells a worker that it will get no more messages.
pub fn close(worker: WorkerId) { wake(Inboxes.close(worker)) }

fn wake(sleeper: Notify?) {
  if sleeper is some(notify) { notify.wake_all() }
}

// Wakes the other thread if need be, and returns what this one has to wait on.
fn Turn.finish(self) -> Notify? {
  wake(@to_wake)
  @to_wait_on
}

// It gives up if the thread is canceled, as the workers are when another of them can't start.
fn keep_trying(edit poller: Poller, attempt: fn(Bool) -> Turn) {
  if poller.poll(() => attempt(false).finish() is none) { return }
  while attempt(true).finish() is some(notify) {
    match notify.wait() {
      :woke => {}
      :canceled => return
      :timed_out | :malformed => panic("only a wake or a cancel ends a wait for a queue")
    }
  }
}
