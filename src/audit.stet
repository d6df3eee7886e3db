// Compares what the workers counted with the traffic's own record of what was sent.
import ./bucket { Usage }
import ./packet { WorkerId, bucket_of, slot_of }
import ./sending { Sent }
import ./worker { Worker }

// `packets` and `bytes` are the workers' totals.
pub data Audit {
  packets: Int = 0,
  bytes: Int = 0,
  out_of_order: Int = 0,

  // Connections whose totals are wrong, missing, kept in two places or made up.
  wrong_totals: Int = 0,
}

pub fn Audit.is_clean(self) -> Bool { @out_of_order == 0 and @wrong_totals == 0 }

// `each_record` visits the traffic's record of each connection.
pub fn audit(each_record: fn(fn(Sent)), workers: [Worker]) -> Audit {
  var found = Audit {}, holders = List<WorkerId?>.filled(workers[0].buckets.size, none)

  // Every total that a worker has counts as wrong, until the traffic's record matches it.
  for id, worker in workers {
    for number, entry in worker.buckets {
      bucket = entry else continue
      if holders[number] is none { holders[number] = id }
      for slot in 0..bucket.size() {
        usage = bucket.usage_of(slot)
        found.packets += usage.packets
        found.bytes += usage.bytes
        found.out_of_order += usage.out_of_order
        found.wrong_totals += Int(has_traffic(usage))
      }
    }
  }

  each_record(sent => if sent.packets > 0 {
    number = bucket_of(sent.flow)
    usage = if holders[number] is some(id) and workers[id].buckets[number] is some(bucket) {
      bucket.usage_of(slot_of(sent.flow))
    } else {
      Usage {}
    }

    if usage.packets == sent.packets and usage.bytes == sent.bytes {
      found.wrong_totals -= 1
    } else if not has_traffic(usage) {
      found.wrong_totals += 1
    }
  })

  found
}

fn has_traffic(usage: Usage) -> Bool { usage.packets != 0 or usage.bytes != 0 }
