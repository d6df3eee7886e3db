// Charges what the workers counted for each connection to its subscriber.
import ./bucket { Bucket }
import ./dues { charged, due, due_at_worker, due_in_bucket }
import ./packet { Connection }
import ./subscribers { Blocks, is_subscriber }
import ./worker { Worker }

pub type Account = subscriber(u32) | other
pub data Charge { connections: Int = 0, packets: Int = 0, bytes: Int = 0 }

// The accounts that have had traffic, in numeric order, with `other` last.
pub type Bill = List<(Account, Charge)>

pub fn bill(workers: [Worker], connections_by_bucket: [List<Connection>], blocks: Blocks) -> Bill {
  // An account is charged the bytes of just its own connections, whichever workers have them.
  claim every line in result {
    line.1.bytes == due(line.0, workers, connections_by_bucket, blocks)
  }

  // No account that has bytes is left out, and none is listed twice or out of order.
  claim every account: Account {
    due(account, workers, connections_by_bucket, blocks) == 0
      or any line in result { line.0 == account }
  }

  claim every j, later in result {
    every i in 0..j { result[i].0.rank() < later.0.rank() }
  }

  charges = charges_for(workers, connections_by_bucket, blocks)
  var accounts = charges.keys()
  accounts.sort_by_int(account => account.rank())
  accounts.map(account => (account, charges[account]))
}

fn charges_for(
  workers: [Worker],
  connections_by_bucket: [List<Connection>],
  blocks: Blocks,
) -> Map<Account, Charge> {
  claim every account: Account {
    charged(result, account) == due(account, workers, connections_by_bucket, blocks)
  }

  var charges = Map<Account, Charge>()
  for worker in workers {
    spec before = charges
    for number, entry in worker.buckets {
      invariant every account: Account {
        charged(charges, account)
          == charged(before, account)
            + due_at_worker(account, worker.buckets[..number], connections_by_bucket, blocks)
      }

      if entry is some(bucket) {
        charge_bucket(edit charges, bucket, connections_by_bucket[number], blocks)
      }
    }
  }

  charges
}

fn charge_bucket(
  edit charges: Map<Account, Charge>,
  bucket: Bucket,
  connections: [Connection],
  blocks: Blocks,
) {
  require connections.size == bucket.size()
  claim every account: Account {
    charged(charges, account)
      == charged(old charges, account) + due_in_bucket(account, bucket, connections, blocks)
  }

  for slot, connection in connections {
    invariant every account: Account {
      charged(charges, account)
        == charged(old charges, account)
          + due_in_bucket(account, bucket, connections[..slot], blocks)
    }

    usage = bucket.usage_of(slot)
    if usage.packets == 0 and usage.bytes == 0 { continue }
    edit charge = charges.get_or_insert(account_of(connection, blocks), Charge {})
    charge.connections += 1
    charge.packets += usage.packets
    charge.bytes += usage.bytes
  }
}

// If either end is in a block, the subscriber's end is, so the server's needn't be looked at.
fn account_of(connection: Connection, blocks: Blocks) -> Account {
  address = connection.subscriber.address
  if is_subscriber(address, blocks) { :subscriber(address) } else { :other }
}

fn Account.rank(self) -> Int {
  match self {
    :subscriber(address) => address
    :other => 1 << 32
  }
}
