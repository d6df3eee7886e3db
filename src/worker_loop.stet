// What a worker's thread does: it handles the messages in its queue, and hands back the state that
// each marker asks for.
part of gateway

// A longer list isn't used again, since every spare could grow to its size.
const max_spare_size = 1024

fn run_worker(take worker: Worker, polls: Size, on_leave: fn(WorkerId, [Packet])) {
  id = worker.id
  var messages = Deque<Message>(), spares = List<List<Packet>>(), poller = Poller.new(polls)
  loop {
    if messages.is_empty() { inbox.receive(id, edit messages, edit spares, edit poller) }
    message = messages.pop_front() else break
    handover = worker.handle(message, Clock.monotonic(), batch => {
      on_leave(id, batch)
      if batch.size <= max_spare_size { spares.push(batch) }
    }) else continue

    if not queue.try_put<Handover>(HandedBack.handle, handover) {
      panic("there's room for every bucket")
    }
  }

  if not queue.try_put<Worker>(Finished.handle, worker) { panic("there's room for every worker") }
}
