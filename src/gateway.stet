// Runs one policy on real threads: the front on this one, and each worker's loop on its own.
//
// The threads can't deadlock, because a worker only ever waits for its own queue to have a message.
// The queue that takes states back has room for every bucket.
part front, worker_loop

import cores
import queue
import ./agenda { Dropped }
import ./audit { Audit, audit }
import ./balancer { Policy }
import ./billing { Bill }
import ./delays { Delays }
import ./imbalance { Imbalance }
import ./inbox { Inbox, Inboxes }
import ./packet { Packet, WorkerId }
import ./placement { Move }
import ./plan { Plan }
import ./scenario { Scenario }
import ./worker { Handover, Message, Worker }

locked port Threads = cores.Crew<Worker>
locked port HandedBack = queue.Queue<Handover> { handle }
locked port Finished = queue.Queue<Worker> { handle }

pub data Outcome {
  policy: Policy,
  elapsed: Duration,
  imbalance: Imbalance,
  held_count: Int,

  // There's one for each move.
  handover_delays: Delays,

  // The bytes that each worker forwarded.
  worker_bytes: List<Int>,
  audit: Audit,
  bill: Bill = [],
  dropped: List<Dropped> = [],
}

pub data ThreadRefused { worker: WorkerId }

// What the threads leave behind. The workers are in the order of their numbers.
pub type Ending {
  policy: Policy,
  front: Box<Front>,
  pub readonly workers: List<Worker>,
  elapsed: Duration,
}

// Calls `on_move` as each move begins, and `on_leave` on a worker's thread as each batch leaves.
pub fn run(
  plan: Plan,
  policy: Policy,
  on_move: concurrent fn(Move) = ignore_move,
  on_leave: concurrent fn(WorkerId, [Packet]) = ignore_batch,
) -> Ending {
  claim before Inbox.new(capacity) { capacity == plan.scenario.queue }

  scenario = plan.scenario
  with Inboxes = List.filled_by(scenario.workers, _ => Inbox.new(scenario.queue)),
      HandedBack = queue.Queue<Handover>.new(scenario.buckets),
      Finished = queue.Queue<Worker>.new(scenario.workers),
      Threads = cores.Crew<Worker>.new() {
    // The result is boxed, because with_threads makes room for one for each possible thread.
    front = cores.with_threads(
      Threads,
      () => {
        source = plan.workload.start(scenario)
        start_workers(scenario, source.bucket_sizes())
        Box.of(run_front(plan, policy, source, on_move))
      },
      worker => run_worker(worker, plan.polls, on_leave),
    )

    elapsed = Clock.monotonic() - front.value.started
    var workers = queue.drain<Worker>(Finished.handle)
    workers.sort_by(worker => worker.id)
    Ending { policy, front, workers, elapsed }
  }
}

pub fn ignore_move(_move: Move) {}
pub fn ignore_batch(_worker: WorkerId, _batch: [Packet]) {}

fn start_workers(scenario: Scenario, bucket_sizes: [Size]) {
  // Only the front sends to a queue or closes one, so its claims cover all that the workers get.
  claim never uses Inboxes

  for id in 0..scenario.workers {
    worker = Worker.new(id, scenario, bucket_sizes)
    if not Threads.start(worker) { fail ThreadRefused { worker: id } }
  }
}

// Audits the run, and gathers its figures. The bill is left empty.
pub fn Ending.outcome(self) -> Outcome {
  front = @front.value
  var handover_delays = Delays.new()
  for worker in @workers { handover_delays.add_all(worker.handover_delays) }

  Outcome {
    policy: @policy,
    elapsed: @elapsed,
    imbalance: front.imbalance,
    held_count: front.dispatcher.held_count,
    handover_delays,
    worker_bytes: @workers.map(worker => worker.bytes),
    audit: audit(visit => front.source.each_record(visit), @workers),
    dropped: front.agenda.dropped,
  }
}
