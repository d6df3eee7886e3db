// The front of the gateway, which is all that's on the dispatcher's thread. It takes in a window of
// packets, begins a round's moves, and so on in turn, and it delivers what the dispatcher lists.
part of gateway

import ./agenda { Agenda, answers_to }
import ./balancer { rebalance }
import ./dispatcher { Delivery, Dispatcher }
import ./history { are_loads_of, messages_for }
import ./placement { Placement, changes_in }
import ./poller { Poller }
import ./request { Request }
import ./scenario { Positive }
import ./workload { Source }

// How many packets the dispatcher takes in before it looks at the queues again. It's half of what a
// queue holds, so that short queues still give quick handovers.
fn burst_size(scenario: Scenario) -> Positive {
  Int((i128(scenario.batch) * scenario.queue / 2).clamp(64, 2048))
}

type Front {
  source: Source,
  dispatcher: Dispatcher,
  placement: Placement,
  agenda: Agenda,
  imbalance: Imbalance,
  burst_size: Positive,
  poller: Poller,

  // The messages for each worker, while they're being delivered.
  outgoing: List<Deque<Message>>,
  started: MonotonicTime,
}
  // The dispatcher carries out just the moves that the placement accepted, once each and in order.
  claim @dispatcher.begun == changes_in(@placement.accepted)
  claim @dispatcher.routes.size == @placement.owners.size
  claim @dispatcher.worker_count() == @placement.worker_loads.size
  claim every messages in @outgoing { messages.is_empty() }

  // The requested moves are among those.
  claim every move: Move {
    @agenda.made.count(each => each == move) <= @placement.accepted.count(each => each == move)
  }

// Sends all of the plan's packets from `source` to the workers, and then closes their queues.
fn run_front(plan: Plan, policy: Policy, take source: Source, on_move: fn(Move)) -> Front {
  spec total = plan.workload.packet_count()
  spec window = plan.scenario.window

  // All of the workload's packets have been sent before any queue is closed.
  claim result.dispatcher.arrived.size == total and result.dispatcher.has_delivered_all()

  claim before Front.run_window(_, _) { Inboxes.close never called }
  claim never uses Dispatcher.next_delivery except [Front.deliver]
  claim never uses inbox.send except [Front.deliver]

  // At most one window's packets are ever held, even if all of those that are coming in are.
  claim before take_in(count, _, dispatcher) { dispatcher.held_now() + count <= window }
  claim never uses Dispatcher.accept except [take_in]

  // Rounds only begin with a window's measurement, and each has one set of moves.
  claim never uses Placement.begin_round except [Front.run_window]
  claim before Front.begin_moves(_, _, _, _) {
    Front.run_window.calls.size == Front.begin_moves.calls.size + 1
  }

  // The cooling-off period is the one that was asked for, and no round comes early to shorten it.
  claim result.placement.cooldown == plan.scenario.cooldown
  claim before Front.begin_moves(front, _, _, _) {
    front.dispatcher.arrived.size == front.placement.round * window
  }

  // Each request is either carried out once or dropped, and is only too late if no packets follow
  // its round's window.
  claim every request: Request {
    plan.requests.count(each => each == request)
      == answers_to(request, result.agenda.made, result.agenda.dropped)
  }

  claim every dropped in result.agenda.dropped {
    (dropped.reason == :too_late) == (dropped.request.round * window >= total)
  }

  Plan { workload, scenario, requests, polls } = plan
  var remaining: Int = workload.packet_count()
  var front = Front {
    source,
    dispatcher: Dispatcher.new(scenario),
    placement: Placement.new(scenario),
    agenda: Agenda.new(requests),
    imbalance: Imbalance.new(scenario.workers, workload.packet_count().ceil_div(scenario.window)),
    burst_size: burst_size(scenario),
    poller: Poller.new(polls),
    outgoing: List.filled_by(scenario.workers, _ => Deque<Message>()),
    started: Clock.monotonic(),
  }

  loop {
    invariant front.dispatcher.held_now() == 0 and remaining > 0
    invariant front.agenda.given == requests
      and front.agenda.has_judged_through(front.placement.round)
    invariant front.dispatcher.arrived.size + remaining == total
    invariant front.dispatcher.arrived.size == front.placement.round * window

    packet_count = min(remaining, scenario.window)
    front.run_window(packet_count)
    remaining -= packet_count
    if remaining == 0 { break }
    front.begin_moves(policy, scenario.moves, on_move)
  }

  // The rounds that were judged are just those that packets followed.
  spec last = front.placement.round
  prove (last - 1) * window < total <= last * window
  prove every round: Int { (round * window < total) == (round < last) }

  front.agenda.close()
  for id in 0..scenario.workers { inbox.close(id) }
  front
}

fn Front.run_window(edit self, packet_count: Size) {
  proved require @dispatcher.window.is_empty() and @dispatcher.held_now() == 0
  claim @dispatcher.window.is_empty() and @dispatcher.held_now() == 0
  claim before take_in(count, _, dispatcher) { dispatcher.held_now() + count <= packet_count }

  // The next round's loads are the bytes of exactly the packets that arrive here.
  claim @dispatcher.arrived.size == old @dispatcher.arrived.size + packet_count
  claim are_loads_of(@placement.loads, @dispatcher.arrived[old @dispatcher.arrived.size..])
  claim @placement.round == old @placement.round + 1

  // The round begins with every bucket where the placement has it, so the loads are real ones.
  claim not @dispatcher.is_moving() and @dispatcher.routes == @placement.owners
  claim @dispatcher.has_delivered_all()

  @dispatch(packet_count)
  @placement.begin_round(@dispatcher.end_window())
  @imbalance.record(@placement.worker_loads)
  @finish_all_moves()
}

fn Front.begin_moves(edit self, policy: Policy, max_moves: Size, on_move: fn(Move)) {
  claim @dispatcher.window == old @dispatcher.window
  claim @dispatcher.held_now() == (old @dispatcher).held_now()

  // The moves are chosen on the loads that were measured.
  claim @placement.loads == old @placement.loads and @placement.round == old @placement.round

  claim @agenda.given == old @agenda.given
  claim if (old @agenda).has_judged_through(@placement.round - 1) {
    @agenda.has_judged_through(@placement.round)
  }

  requested = @agenda.make_moves(edit @placement)
  moves = requested + rebalance(edit @placement, policy, max_moves)
  for i, move in moves {
    invariant @dispatcher.begun == old @dispatcher.begun + changes_in(moves[..i])

    on_move(move)
    @dispatcher.begin_move(move.bucket, move.to, Clock.monotonic())
  }

  @deliver()
}

fn Front.dispatch(edit self, packet_count: Size) {
  proved require @dispatcher.window.is_empty() and @dispatcher.held_now() == 0
  claim before take_in(count, _, dispatcher) { dispatcher.held_now() + count <= packet_count }

  claim @dispatcher.window.size == packet_count
  claim @dispatcher.arrived == old @dispatcher.arrived + @dispatcher.window

  for done in 0..packet_count by @burst_size {
    invariant @dispatcher.held_now() <= @dispatcher.window.size
    invariant @dispatcher.window.size == min(done, packet_count)

    take_in(min(@burst_size, packet_count - done), edit @source, edit @dispatcher)
    while @dispatcher.is_moving() {
      :ok(handover) = queue.try_pop<Handover>(HandedBack.handle) else break
      @dispatcher.finish_move(handover)
    }

    @deliver()
  }
}

fn take_in(count: Size, edit source: Source, edit dispatcher: Dispatcher) {
  claim dispatcher.held_now() <= (old dispatcher).held_now() + count
  claim dispatcher.window.size == old dispatcher.window.size + count
  claim dispatcher.arrived
    == old dispatcher.arrived + dispatcher.window[old dispatcher.window.size..]
  claim (old dispatcher.window).is_prefix_of(dispatcher.window)

  source.send(count, packets => {
    // Whichever source it is, no more packets have been held than it has sent.
    invariant dispatcher.held_now() - (old dispatcher).held_now()
      <= dispatcher.window.size - old dispatcher.window.size

    dispatcher.accept(packets)
  })
}

// One round's states are sent on before the next round's moves begin. That limits the held packets
// to one window, and lets the balancer's choices ignore how fast the threads happen to be.
fn Front.finish_all_moves(edit self) {
  proved require @dispatcher.has_no_batches()
  claim not @dispatcher.is_moving()
    and @dispatcher.has_no_batches()
    and @dispatcher.outbox.is_empty()

  @deliver()
  while @dispatcher.is_moving() {
    :ok(handover) =
      queue.pop<Handover>(HandedBack.handle) else panic("nothing cancels the dispatcher")
    @dispatcher.finish_move(handover)
    @deliver()
  }
}

// Waits while a worker's queue is full, so an overloaded worker slows the traffic and drops none.
fn Front.deliver(edit self) {
  // Each worker is sent just its own messages from the outbox, in order, and none is left out.
  spec listed = old @dispatcher.outbox.items()
  claim before inbox.send(worker, messages, _, _) {
    identical(messages.items(), messages_for(listed, worker))
      and inbox.send(worker: worker) never called
  }

  claim every delivery in listed { inbox.send(worker: delivery.to) returned _ }
  claim @dispatcher.outbox.is_empty()

  spec var taken = List<Delivery>()
  while take @dispatcher.next_delivery() is some(delivery) {
    invariant identical(taken + @dispatcher.outbox.items(), listed)
    invariant every each in taken { each.to < @outgoing.size }
    invariant every worker, messages in @outgoing {
      identical(messages.items(), messages_for(taken, worker))
    }

    spec taken += [delivery]
    @outgoing[delivery.to].push_back(take delivery.message)
  }

  for worker in 0..@outgoing.size {
    invariant every id, messages in @outgoing {
      if id < worker {
        messages.is_empty()
      } else {
        identical(messages.items(), messages_for(listed, id))
      }
    }

    invariant every inbox.send(id, _, _, _) returned _ { id < worker }
    invariant every delivery in listed {
      delivery.to >= worker or inbox.send(worker: delivery.to) returned _
    }

    if not @outgoing[worker].is_empty() {
      inbox.send(worker, edit @outgoing[worker], edit @dispatcher.spares, edit @poller)
    }
  }
}
