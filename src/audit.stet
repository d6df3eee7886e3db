// Compares what the workers counted with the traffic's own record of what was sent.
import ./traffic { Sender }
import ./worker { Worker }

// `packets` and `bytes` are the workers' totals.
pub data Audit {
  packets: Int = 0,
  bytes: Int = 0,
  out_of_order: Int = 0,

  // Connections whose totals are wrong, missing, kept in two places or made up.
  wrong_totals: Int = 0,
}

pub fn Audit.is_clean(self) -> Bool { @out_of_order == 0 and @wrong_totals == 0 }

pub fn audit(senders: [Sender], workers: [Worker]) -> Audit {
  var found = Audit {}
  var unmatched = Map.of(
    senders.filter(sender => sender.packets > 0),
    sender => (sender.connection, (sender.packets, sender.bytes)),
  )

  for worker in workers {
    for entry in worker.buckets {
      bucket = entry else continue
      bucket.each_connection((connection, usage) => {
        found.packets += usage.packets
        found.bytes += usage.bytes
        found.out_of_order += usage.out_of_order
        if unmatched.swap_remove(connection) != (usage.packets, usage.bytes) {
          found.wrong_totals += 1
        }
      })
    }
  }

  found.wrong_totals += unmatched.size
  found
}
