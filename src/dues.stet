// Terms for the claims about what each account is charged.
import ./billing { Account, Charge }
import ./bucket { Bucket }
import ./packet { Connection, Slot }
import ./subscribers { Blocks }
import ./worker { Worker }

pub spec fn charged(charges: Map<Account, Charge>, account: Account) -> Int {
  charges.get(account)?.bytes else 0
}

spec fn is_charged_to(account: Account, connection: Connection, blocks: Blocks) -> Bool {
  is_in_block = any block in blocks.given { block.has(connection.subscriber.address) }
  match account {
    :subscriber(address) => is_in_block and address == connection.subscriber.address
    :other => not is_in_block
  }
}

pub spec fn due_in_bucket(
  account: Account,
  bucket: Bucket,
  connections: [Connection],
  blocks: Blocks,
) -> Int {
  last = connections.last() else return 0
  due_in_bucket(account, bucket, connections[..connections.size - 1], blocks)
    + if Slot.of(connections.size - 1) is some(slot) and is_charged_to(account, last, blocks) {
      bucket.totals(slot).bytes
    } else {
      0
    }
}

pub spec fn due_at_worker(
  account: Account,
  buckets: [Bucket?],
  connections_by_bucket: [List<Connection>],
  blocks: Blocks,
) -> Int {
  last = buckets.last() else return 0
  due_at_worker(account, buckets[..buckets.size - 1], connections_by_bucket, blocks)
    + if last is some(bucket) and connections_by_bucket.get(buckets.size - 1) is some(connections) {
      due_in_bucket(account, bucket, connections, blocks)
    } else {
      0
    }
}

// The bytes that the workers have on record for this account's connections.
pub spec fn due(
  account: Account,
  workers: [Worker],
  connections_by_bucket: [List<Connection>],
  blocks: Blocks,
) -> Int {
  workers.sum(worker => due_at_worker(account, worker.buckets, connections_by_bucket, blocks))
}
