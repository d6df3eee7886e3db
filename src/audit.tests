import ./packet { Flow, Packet, flow_of }
import ./scenario { Scenario }

const ann = flow_of(1, 0)
const silent = flow_of(1, 1)

fn audit_of(workers: [Worker]) -> Audit {
  records = [
    Sent { flow: ann, packets: 2, bytes: 200 },
    Sent { flow: silent, packets: 0, bytes: 0 },
  ]
  audit(visit => {
    for sent in records { visit(sent) }
  }, workers)
}

fn worker_after(sequences: [Int], size: u16 = 100, flow: Flow = ann) -> Worker {
  var worker = Worker.new(0, Scenario { workers: 1, buckets: 2 }, [0, 2])
  batch = sequences.map(sequence => Packet.new(flow, size, sequence))
  _ = worker.handle(:packets(batch), Clock.monotonic(), _ => {})
  worker
}

test "exact totals in the right order are clean" {
  found = audit_of([worker_after([0, 1])])
  expect found == Audit { packets: 2, bytes: 200 } and found.is_clean()
}

test "packets in the wrong order are caught" {
  found = audit_of([worker_after([1, 0])])
  expect found == Audit { packets: 2, bytes: 200, out_of_order: 2 } and not found.is_clean()
}

test "every kind of wrong total is caught" {
  for workers in [
    [worker_after([0, 1], size: 101), worker_after([])],
    [worker_after([0], size: 200), worker_after([])],
    [worker_after([1], size: 200), worker_after([])],
    [worker_after([]), worker_after([])],
    [worker_after([0, 1]), worker_after([0, 1])],
    [worker_after([0, 1]), worker_after([0], flow: silent)],
  ] {
    found = audit_of(workers)
    expect found.wrong_totals == 1 and not found.is_clean()
  }
}

test "a bucket that no worker has is caught" {
  expect audit_of([Worker.new(0, Scenario { workers: 2, buckets: 2 }, [0, 2])]).wrong_totals == 1
}
