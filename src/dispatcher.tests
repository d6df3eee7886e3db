import random
import ./bucket { Bucket }
import ./packet { flow_of }
import ./plain
import ./worker { Worker }

const ann = flow_of(0, 0)
const connection_count = 6

fn Dispatcher.accept_from_ann(edit self, first: Int, last: Int) {
  @accept(List.filled_by(last - first + 1, i => Packet.new(ann, 100, first + i)))
}

// Empties the outbox, and describes each message after the number of its worker.
fn Dispatcher.sent(edit self) -> List<Text> {
  var lines = List<Text>()
  while @next_delivery() is some(delivery) {
    lines.push(match delivery.message {
      :packets(batch) => "{delivery.to}: {batch.map(packet => packet.sequence)}"
      :release(_) => "{delivery.to}: marker"
      :adopt(_) => "{delivery.to}: state"
    })
  }

  lines
}

test "a batch is sent when it's full or the window ends" {
  var dispatcher = Dispatcher.new(Scenario { workers: 2, buckets: 1, batch: 3 })
  dispatcher.accept_from_ann(0, 6)
  expect dispatcher.sent() == ["0: [0, 1, 2]", "0: [3, 4, 5]"]
  expect dispatcher.end_window() == [700] and dispatcher.sent() == ["0: [6]"]
  expect dispatcher.end_window() == [0] and dispatcher.sent().is_empty()
}

test "a marker follows the last old packet, and new ones are held until the state has crossed" {
  var dispatcher = Dispatcher.new(Scenario { workers: 2, buckets: 1, batch: 3 })
  now = Clock.monotonic()
  dispatcher.accept_from_ann(0, 1)
  dispatcher.begin_move(0, 1, now)
  dispatcher.accept_from_ann(2, 5)
  expect dispatcher.end_window() == [600]
  expect dispatcher.sent() == ["0: [0, 1]", "0: marker"] and dispatcher.is_moving()

  dispatcher.finish_move(Handover { marker: Marker { bucket: 0, sent: now }, state: Bucket.new(1) })
  expect dispatcher.sent() == ["1: state", "1: [2, 3, 4]", "1: [5]"]
  expect not dispatcher.is_moving() and dispatcher.held_count == 4
}

// A dispatcher and its workers on one thread, so that a test decides who runs next.
type Stepper {
  dispatcher: Dispatcher,
  workers: List<Worker>,
  queues: List<Deque<Message>>,
  handed_back: List<Handover> = [],
  arrived: List<Packet> = [],
  left: List<Packet> = [],
}

fn Stepper.new(scenario: Scenario) -> Stepper {
  bucket_sizes = List<Size>.filled(scenario.buckets, connection_count)
  Stepper {
    dispatcher: Dispatcher.new(scenario),
    workers: List.filled_by(scenario.workers, id => Worker.new(id, scenario, bucket_sizes)),
    queues: List.filled_by(scenario.workers, _ => Deque<Message>()),
  }
}

// One to three packets arrive together.
fn Stepper.arrive(edit self, edit rng: random.Rng) {
  first = @arrived.size
  for _ in 0..rng.between(1, 3) {
    connection = rng.below(connection_count)
    flow = flow_of(connection % @dispatcher.routes.size, connection)
    sequence = @arrived.count(earlier => earlier.flow() == flow)
    @arrived.push(Packet.new(flow, u16(rng.between(64, 1500)), sequence))
  }

  @dispatcher.accept(@arrived[first..])
}

fn Stepper.run_worker(edit self, id: Int) {
  while take @dispatcher.next_delivery() is some(delivery) {
    @queues[delivery.to].push_back(delivery.message)
  }

  message = @queues[id].pop_front() else return
  var left = List<Packet>()
  handover = @workers[id].handle(message, Clock.monotonic(), batch => left.extend(batch))
  @left.append(left)
  if handover is some(state) { @handed_back.push(state) }
}

// Any bucket may move to any worker here, and states may come back in any order.
fn Stepper.take_random_step(edit self, edit rng: random.Rng) {
  worker = rng.below(@workers.size)
  match rng.below(20) {
    0..=7 => @arrive(edit rng)
    8..=14 => @run_worker(worker)
    15 | 16 => {
      bucket = rng.below(@dispatcher.routes.size)
      if not @dispatcher.crossings.has(bucket) {
        @dispatcher.begin_move(bucket, worker, Clock.monotonic())
      }
    }
    17 | 18 => if not @handed_back.is_empty() {
      @dispatcher.finish_move(@handed_back.remove(rng.below(@handed_back.size)))
    }
    else => { _ = @dispatcher.end_window() }
  }
}

fn Stepper.drain(edit self) {
  _ = @dispatcher.end_window()
  loop {
    for id in 0..@workers.size { @run_worker(id) }
    while take @handed_back.pop() is some(handover) { @dispatcher.finish_move(handover) }
    if @dispatcher.outbox.is_empty() and @queues.all(queue => queue.is_empty()) { return }
  }
}

test "however the threads take turns, packets leave once and in order, and totals are exact" (
  seed: Int,
) {
  var rng = random.new(seed)
  scenario = Scenario {
    workers: rng.between(1, 3),
    buckets: rng.between(1, 4),
    batch: rng.between(1, 5),
    work: u8(rng.below(2)),
  }

  var stepper = Stepper.new(scenario)
  for _ in 0..300 { stepper.take_random_step(edit rng) }
  stepper.drain()

  expect not stepper.dispatcher.is_moving()
  expect stepper.left.size == stepper.arrived.size
  states = stepper.workers.flat_map(worker => worker.buckets.filter_map(bucket => bucket))
  expect states.size == stepper.dispatcher.routes.size
  for flow in Set.of(stepper.arrived.map(packet => packet.flow())) {
    own = stepper.arrived.filter(packet => packet.flow() == flow)
    expect stepper.left.filter(packet => packet.flow() == flow) == own
    expect states.map(state => state.usage_of(own[0].slot()).bytes).filter(bytes => bytes > 0)
      == [own.sum(packet => packet.size())]

    var checksum: u64 = 0
    for packet in own {
      checksum = plain.checksum(checksum, packet.sequence, packet.size(), scenario.work)
    }

    expect states.map(state => state.checksum(own[0].slot())).filter(sum => sum != 0) == [checksum]
  }
}
