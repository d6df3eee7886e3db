import ./packet { Connection, Packet }
import ./scenario { Scenario }

const ann = Connection { subscriber: 1, server: 9, subscriber_port: 1, server_port: 443 }
const silent = Sender { connection: Connection { ..ann, subscriber: 2 } }
const senders = [Sender { connection: ann, packets: 2, bytes: 200 }, silent]

fn worker_after(sequences: [Int], size: u16 = 100, connection: Connection = ann) -> Worker {
  var worker = Worker.new(0, Scenario { workers: 1, buckets: 2 })
  batch = sequences.map(sequence => Packet { connection, size, sequence })
  _ = worker.handle(:packets(batch), Clock.monotonic(), _ => {})
  worker
}

test "exact totals in the right order are clean" {
  found = audit(senders, [worker_after([0, 1])])
  expect found == Audit { packets: 2, bytes: 200 } and found.is_clean()
}

test "packets in the wrong order are caught" {
  found = audit(senders, [worker_after([1, 0])])
  expect found == Audit { packets: 2, bytes: 200, out_of_order: 2 } and not found.is_clean()
}

test "every kind of wrong total is caught" {
  for workers in [
    [worker_after([0, 1], size: 101), worker_after([])],
    [worker_after([0], size: 200), worker_after([])],
    [worker_after([]), worker_after([])],
    [worker_after([0, 1]), worker_after([0, 1])],
    [worker_after([0, 1]), worker_after([0], connection: silent.connection)],
  ] {
    found = audit(senders, workers)
    expect found.wrong_totals == 1 and not found.is_clean()
  }
}
