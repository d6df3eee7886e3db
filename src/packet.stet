// Packets, and the hash that sorts their connections into buckets.

pub type WorkerCount = Int where 1 <= it <= 255  // The runtime can't start more threads.
pub type WorkerId = Int where 0 <= it < 255
pub type BucketCount = Int where 1 <= it <= 65_536
pub type BucketId = Int where 0 <= it < 65_536

pub const min_packet_size = 64
pub const max_packet_size = 1500

pub type PacketSize = u16 where min_packet_size <= it <= max_packet_size

// The IPv4 addresses and the ports of a connection's two ends.
pub data Connection { subscriber: u32, server: u32, subscriber_port: u16, server_port: u16 }

// Each connection's packets are numbered from 0, in the order that they arrive.
pub data Packet { connection: Connection, size: PacketSize, sequence: Int }

pub fn Connection.bucket(self, bucket_count: BucketCount) -> BucketId {
  claim result < bucket_count

  // Multiplying scales the hash to any number of buckets, and is much cheaper than a remainder.
  Int(@hash()) * bucket_count / (1 << 32)
}

// Connections often differ in only a few bits, so this multiplies twice to spread those around.
pub fn Connection.hash(self) -> u32 {
  addresses = (u64(@subscriber) << 32) | u64(@server)
  ports = (u64(@subscriber_port) << 16) | u64(@server_port)
  mixed = (addresses *% 0x9e37_79b9_7f4a_7c15).rotate_left(32) ^ ports
  u32((mixed *% 0xbf58_476d_1ce4_e5b9) >> 32)
}

// Buckets start out dealt to the workers in turn, as in a network card's default table.
pub fn first_owner(bucket: BucketId, worker_count: WorkerCount) -> WorkerId {
  claim result < worker_count

  bucket % worker_count
}
