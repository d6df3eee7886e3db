// Packets, and the hash that sorts their connections into buckets.
import ./address { Endpoint }

pub type WorkerCount = Int where 1 <= it <= 255  // The runtime can't start more threads.
pub type WorkerId = Int where 0 <= it < 255
pub type BucketCount = Int where 1 <= it <= 65_536
pub type BucketId = Int where 0 <= it < 65_536

pub const min_packet_size = 20
pub const max_packet_size = 65_535

pub type PacketSize = u16 where min_packet_size <= it <= max_packet_size

pub data Connection { subscriber: Endpoint, server: Endpoint }

// A connection's position among those in its bucket.
pub type Slot = Int where 0 <= it < 1 << 24

// Says where a connection's state is. A connection is hashed once, before the run, and its packets
// carry this in place of their addresses, like the mark from a network card's flow table.
pub type Flow = u64 where it < 1 << flow_bits

pub const flow_bits = 40

pub fn flow_of(bucket: BucketId, slot: Slot) -> Flow {
  claim bucket_of(result) == bucket and slot_of(result) == slot

  u64(slot * 0x1_0000 + bucket)
}

// The size is above the flow, in one word, so that a packet is copied in two moves. Each
// connection's packets are numbered from 0, in the order that they arrive.
pub type Packet { header: u64, pub readonly sequence: Int }

pub fn Packet.new(flow: Flow, size: PacketSize, sequence: Int) -> Packet {
  claim result.flow() == flow and result.size() == size and result.sequence == sequence

  Packet { header: (u64(size) << flow_bits) + flow, sequence }
}

pub fn Packet.flow(self) -> Flow { @header % (1 << flow_bits) }
pub fn Packet.bucket(self) -> BucketId { bucket_of(@flow()) }
pub fn Packet.slot(self) -> Slot { slot_of(@flow()) }
pub fn Packet.size(self) -> Int { Int(@header >> flow_bits) }

pub fn bucket_of(flow: Flow) -> BucketId { Int(flow % 0x1_0000) }
pub fn slot_of(flow: Flow) -> Slot { Int(flow / 0x1_0000) }

pub fn Connection.bucket(self, bucket_count: BucketCount) -> BucketId {
  claim result < bucket_count

  // Multiplying scales the hash to any number of buckets, and is much cheaper than a remainder.
  Int(@hash()) * bucket_count / (1 << 32)
}

// Connections often differ in only a few bits, so this multiplies twice to spread those around.
pub fn Connection.hash(self) -> u32 {
  addresses = (u64(@subscriber.address) << 32) | u64(@server.address)
  ports = (u64(@subscriber.port) << 16) | u64(@server.port)
  mixed = (addresses *% 0x9e37_79b9_7f4a_7c15).rotate_left(32) ^ ports
  u32((mixed *% 0xbf58_476d_1ce4_e5b9) >> 32)
}

// Buckets start out dealt to the workers in turn, as in a network card's default table.
pub fn first_owner(bucket: BucketId, worker_count: WorkerCount) -> WorkerId {
  claim result < worker_count

  bucket % worker_count
}
