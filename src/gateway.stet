// Runs one policy on real threads: the dispatcher and the balancer on this one, and each worker on
// its own.
//
// The threads can't deadlock, because a worker only ever waits for its own queue to have a message.
// The queue that takes states back has room for every bucket.
import cores
import queue
import ./audit { Audit, audit }
import ./balancer { Policy, rebalance }
import ./dispatcher { Dispatcher }
import ./imbalance { Imbalance }
import ./packet { Packet, WorkerId }
import ./placement { Move, Placement }
import ./scenario { Positive, Scenario }
import ./traffic { Traffic }
import ./worker { Handover, Message, Worker }

// How many packets the dispatcher takes in before it looks at the queues again.
const burst_size = 64

pub data Outcome {
  policy: Policy,
  elapsed: Duration,
  imbalance: Imbalance,
  held_count: Int,

  // There's one for each move.
  handover_delays: List<Duration>,

  // The bytes that each worker forwarded.
  worker_bytes: List<Int>,
  audit: Audit,
}

pub data ThreadRefused { worker: WorkerId }

// Calls `on_move` as each move begins, and `on_leave` on a worker's thread as each batch leaves.
pub fn run(
  scenario: Scenario,
  policy: Policy,
  on_move: concurrent fn(Move),
  on_leave: concurrent fn(WorkerId, [Packet]),
) -> Outcome {
  with Inboxes = List.filled_by(scenario.workers, _ => Inbox.new(scenario.queue)),
      HandedBack = queue.Queue<Handover>.new(scenario.buckets),
      Finished = queue.Queue<Worker>.new(scenario.workers),
      Threads = cores.Crew<Worker>.new() {
    front = cores.with_threads(
      Threads,
      () => run_front(scenario, policy, on_move),
      worker => run_worker(worker, on_leave),
    )

    elapsed = Clock.monotonic() - front.started
    var workers = queue.drain<Worker>(Finished.handle)
    workers.sort_by(worker => worker.id)
    Outcome {
      policy,
      elapsed,
      imbalance: front.imbalance,
      held_count: front.dispatcher.held_count,
      handover_delays: workers.flat_map(worker => worker.handover_delays),
      worker_bytes: workers.map(worker => worker.bytes),
      audit: audit(visit => front.traffic.each_record(visit), workers),
    }
  }
}

// There's an Inbox for each worker, with its own lock, and `worker` picks one.
locked port Inboxes = Inbox { handle }
locked port HandedBack = queue.Queue<Handover> { handle }
locked port Finished = queue.Queue<Worker> { handle }
locked port Threads = cores.Crew<Worker>

type Inbox { messages: queue.Queue<Message> }

// No list can outgrow `max_items`, so a larger capacity would act the same.
fn Inbox.new(capacity: Positive) -> Inbox {
  Inbox { messages: queue.Queue<Message>.new(min(capacity, Size.max_items())) }
}

fn Inbox.handle(
  edit self,
  _worker: Int,
  take request: queue.Request<Message>,
) -> queue.Response<Message> {
  @messages.handle(request)
}

fn run_worker(take worker: Worker, on_leave: fn(WorkerId, [Packet])) {
  id = worker.id
  while take queue.pop<Message>(request => Inboxes.handle(id, request)) is :ok(message) {
    handover = worker.handle(message, Clock.monotonic(), batch => on_leave(id, batch)) else continue
    if not queue.try_put<Handover>(HandedBack.handle, handover) {
      panic("there's room for every bucket")
    }
  }

  if not queue.try_put<Worker>(Finished.handle, worker) { panic("there's room for every worker") }
}

// All that's on the dispatcher's thread.
type Front {
  traffic: Traffic,
  dispatcher: Dispatcher,
  imbalance: Imbalance,
  started: MonotonicTime,
}

fn run_front(scenario: Scenario, policy: Policy, on_move: fn(Move)) -> Front {
  traffic = Traffic.new(scenario)
  for id in 0..scenario.workers {
    worker = Worker.new(id, scenario, traffic.bucket_sizes)
    if not Threads.start(worker) { fail ThreadRefused { worker: id } }
  }

  var placement = Placement.new(scenario), remaining: Int = scenario.packets
  var front = Front {
    traffic,
    dispatcher: Dispatcher.new(scenario),
    imbalance: Imbalance.new(scenario.workers, scenario.packets.ceil_div(scenario.window)),
    started: Clock.monotonic(),
  }

  loop {
    packet_count = min(remaining, scenario.window)
    front.dispatch(packet_count)
    remaining -= packet_count

    placement.begin_round(front.dispatcher.end_window())
    front.imbalance.record(placement.worker_loads)
    front.finish_all_moves()
    if remaining == 0 { break }

    for move in rebalance(edit placement, policy, scenario.moves) {
      on_move(move)
      front.dispatcher.begin_move(move.bucket, move.to, Clock.monotonic())
    }

    front.deliver()
  }

  for id in 0..scenario.workers { queue.close<Message>(request => Inboxes.handle(id, request)) }
  front
}

fn Front.dispatch(edit self, packet_count: Int) {
  for done in 0..packet_count by burst_size {
    for _ in 0..min(burst_size, packet_count - done) { @dispatcher.accept(@traffic.next_packet()) }
    while @dispatcher.crossing_count > 0 {
      :ok(handover) = queue.try_pop<Handover>(HandedBack.handle) else break
      @dispatcher.finish_move(handover)
    }

    @deliver()
  }
}

// One round's moves finish before the next round's begin. That limits the held packets to one
// window, and lets the balancer's choices ignore how fast the threads happen to be.
fn Front.finish_all_moves(edit self) {
  @deliver()
  while @dispatcher.crossing_count > 0 {
    :ok(handover) =
      queue.pop<Handover>(HandedBack.handle) else panic("nothing cancels the dispatcher")
    @dispatcher.finish_move(handover)
    @deliver()
  }
}

// Waits while a worker's queue is full, so an overloaded worker slows the traffic and drops none.
fn Front.deliver(edit self) {
  while take @dispatcher.next_delivery() is some(delivery) {
    to = delivery.to
    if not queue.put<Message>(request => Inboxes.handle(to, request), take delivery.message) {
      panic("nothing cancels the dispatcher")
    }
  }
}
