// Charges what the workers counted for each connection to its subscriber.
import ./bucket { Bucket }
import ./packet { Connection }
import ./subscribers { Block, is_subscriber }
import ./worker { Worker }

pub type Account = subscriber(u32) | other
pub data Charge { connections: Int = 0, packets: Int = 0, bytes: Int = 0 }

// The accounts that have had traffic, in numeric order, with `other` last.
pub type Bill = List<(Account, Charge)>

pub fn bill(workers: [Worker], connections_by_bucket: [List<Connection>], blocks: [Block]) -> Bill {
  var charges = Map<Account, Charge>()
  for worker in workers {
    for number, entry in worker.buckets {
      if entry is some(bucket) {
        charge_bucket(edit charges, bucket, connections_by_bucket[number], blocks)
      }
    }
  }

  var lines = charges.into_list()
  lines.sort_by_int(((account, _)) => account.rank())
  lines
}

fn charge_bucket(
  edit charges: Map<Account, Charge>,
  bucket: Bucket,
  connections: [Connection],
  blocks: [Block],
) {
  require connections.size == bucket.size()

  for slot, connection in connections {
    usage = bucket.usage_of(slot)
    if usage.packets == 0 and usage.bytes == 0 { continue }
    edit charge = charges.get_or_insert(account_of(connection, blocks), Charge {})
    charge.connections += 1
    charge.packets += usage.packets
    charge.bytes += usage.bytes
  }
}

// If either end is in a block, the subscriber's end is, so the server's needn't be looked at.
fn account_of(connection: Connection, blocks: [Block]) -> Account {
  if is_subscriber(connection.subscriber, blocks) {
    :subscriber(connection.subscriber)
  } else {
    :other
  }
}

fn Account.rank(self) -> Int {
  match self {
    :subscriber(address) => address
    :other => 1 << 32
  }
}
