import cores
import ./packet { Packet }

fn batches(count: Int) -> Deque<Message> {
  var messages = Deque<Message>()
  for sequence in 0..count { messages.push_back(:packets([Packet.new(0, 64, sequence)])) }
  messages
}

test "messages use up room until the worker starts on them" {
  var spares = List<List<Packet>>()
  var inbox = Inbox.new(6), unsent = batches(20), taken = Deque<Message>()
  expect inbox.offer(0, edit unsent, edit spares, false).to_wait_on is not none
    and unsent.size == 14
  expect inbox.collect(0, edit taken, edit spares, false).to_wait_on is none and taken == batches(3)
  expect inbox.offer(0, edit unsent, edit spares, false).to_wait_on is not none
    and unsent.size == 13
}

test "the worker's spares reach the dispatcher" {
  var inbox = Inbox.new(1), messages = Deque<Message>()
  var spent = List.filled(2, List<Packet>()), spares = List<List<Packet>>()
  _ = inbox.collect(0, edit messages, edit spent, false)
  _ = inbox.offer(0, edit messages, edit spares, false)
  expect spent.is_empty() and spares.size == 2
}

test "a closed queue still gives up what it has, and then has nobody wait" {
  var spares = List<List<Packet>>()
  var inbox = Inbox.new(1), unsent = batches(1), taken = Deque<Message>(), later = Deque<Message>()
  expect inbox.collect(0, edit taken, edit spares, false).to_wait_on is not none
  expect inbox.offer(0, edit unsent, edit spares, false).to_wait_on is none
  _ = inbox.close(0)
  expect inbox.collect(0, edit taken, edit spares, false).to_wait_on is none and taken == batches(1)
  expect inbox.collect(0, edit later, edit spares, false).to_wait_on is none and later.is_empty()
}

test "in any order of the threads, every message arrives in order and nobody sleeps forever" {
  (capacity, polls) = (each(1, 2, 5), each(0, 1))
  simulate(only: [], () => with Inboxes = List.filled_by(1, _ => Inbox.new(capacity)) {
    cores.each(2, core => if core == 0 {
      var unsent = batches(7), spares = List<List<Packet>>()
      var poller = Poller.new(polls)
      send(0, edit unsent, edit spares, edit poller)
      close(0)
    } else {
      var taken = Deque<Message>(), received = Deque<Message>(), spares = List<List<Packet>>()
      var poller = Poller.new(polls)
      loop {
        if taken.is_empty() { receive(0, edit taken, edit spares, edit poller) }
        received.push_back(taken.pop_front() else break)
      }

      expect received == batches(7)
    })
  })
}
