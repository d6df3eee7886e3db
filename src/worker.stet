// A worker keeps the state of the buckets that it owns, and acts on its messages in order.
import ./bucket { Bucket, Totals, no_totals }
import ./delays { Delays }
import ./packet { BucketId, Flow, Packet, WorkerId, bucket_of, first_owner, slot_of }
import ./payload { Reader, max_run, mix }
import ./scenario { Scenario }

// Follows a bucket's last packets through its old owner's queue. `sent` is when the move began.
pub data Marker { bucket: BucketId, sent: MonotonicTime }

// A bucket's state, on its way from one worker to another.
pub data Handover { marker: Marker, state: Bucket }

pub type Message = packets(List<Packet>) | release(Marker) | adopt(Handover)

pub type Worker {
  pub readonly id: WorkerId,
  passes: u8,
  reader: Box<Reader> = Reader.new(),

  // There's an entry for every bucket, which is none unless this worker has its state.
  pub readonly buckets: List<Bucket?>,

  // The bytes that this worker has forwarded, whoever owns their buckets now.
  pub readonly bytes: Int = 0,

  // How long each bucket that it adopted took to get here.
  pub readonly handover_delays: Delays = Delays.new(),
}

// `bucket_sizes` has the number of connections in each bucket.
pub fn Worker.new(id: WorkerId, scenario: Scenario, bucket_sizes: [Size]) -> Worker {
  claim every bucket in 0..scenario.buckets {
    result.buckets.get(bucket) is some(entry)
      and (entry is not none) == (bucket % scenario.workers == id)
  }

  claim every flow: Flow { totals_of(result.buckets, flow) == no_totals() }

  buckets = List<Bucket?>.filled_by(scenario.buckets, bucket => {
    if first_owner(bucket, scenario.workers) == id {
      Bucket.new(bucket_sizes[bucket])
    } else {
      none
    }
  })

  Worker { id, passes: scenario.work, buckets }
}

// Passes packets to `leave` once they're counted. For a marker, it returns the bucket's state.
pub fn Worker.handle(
  edit self,
  take message: Message,
  now: MonotonicTime,
  leave: fn(take List<Packet>),
) -> Handover? {
  // A batch is counted and then passed on, once and as it came. Nothing else is passed on.
  claim pass_on.calls.size == (if old message is :packets(_) { 1 } else { 0 })
  claim before pass_on(batch, _) {
    old message is :packets(sent) and batch == sent and Worker.forward returned _
  }

  // No byte is lost or counted twice. Each connection's totals go on by its own packets, and a
  // marker or a state moves one whole bucket and changes no other.
  claim match old message {
    :packets(batch) => result is none
      and are_counted(batch, old @buckets, @buckets)
      and @bytes == old @bytes + batch.sum(packet => packet.size())
    :release(marker) => result is some(out)
      and out.marker == marker
      and identical((old @buckets)[marker.bucket], some(out.state))
      and identical(@buckets, (old @buckets).with_item_at(marker.bucket, none))
      and @bytes == old @bytes
    :adopt(handover) => result is none
      and (old @buckets)[handover.marker.bucket] is none
      and identical(
        @buckets,
        (old @buckets).with_item_at(handover.marker.bucket, some(handover.state)),
      )
      and @bytes == old @bytes
  }

  match take message {
    :packets(batch) => {
      @forward(batch)
      pass_on(batch, leave)
    }
    :release(marker) => return @release(marker)
    :adopt(handover) => @adopt(handover, now)
  }

  none
}

// Claims can't name a callback's calls, so `handle` only calls `leave` through this.
fn pass_on(take batch: List<Packet>, leave: fn(take List<Packet>)) { leave(batch) }

// Each connection's totals have gone on by its own packets, in order, and no bucket has come or
// gone.
spec fn are_counted(packets: [Packet], before: [Bucket?], after: [Bucket?]) -> Bool {
  after.size == before.size
    and every number, entry in after { (entry is none) == (before[number] is none) }
    and every flow: Flow {
      totals_of(after, flow)
        == totals_of(before, flow).after_all(packets.filter(packet => packet.flow() == flow))
    }
}

spec fn totals_of(buckets: [Bucket?], flow: Flow) -> Totals {
  if bucket_of(flow) < buckets.size and buckets[bucket_of(flow)] is some(bucket) {
    bucket.totals(slot_of(flow))
  } else {
    no_totals()
  }
}

fn Worker.forward(edit self, batch: [Packet]) {
  claim are_counted(batch, old @buckets, @buckets)
  claim @bytes == old @bytes + batch.sum(packet => packet.size())

  var done: Size = 0
  while done < batch.size {
    run = batch[done..min(done + max_run, batch.size)]
    @bytes += if @passes == 0 {
      count(run, edit @buckets)
    } else {
      read_and_count(run, @passes, edit @reader.value, edit @buckets)
    }

    done += run.size
  }
}

// Records packets without reading their payloads, and returns their bytes.
simd fn count(run: [Packet], edit buckets: [Bucket?]) -> Int {
  claim are_counted(run, old buckets, buckets) and result == run.sum(packet => packet.size())

  // The packets are still in the dispatcher's cache, and few states are in any.
  for i in 0..run.size by 4 { run.prefetch(i) }
  for packet in run { prefetch(buckets, packet.flow()) }

  var bytes = 0
  for i, packet in run {
    invariant are_counted(run[..i], old buckets, buckets)

    bytes += record(edit buckets, packet, checksum => mix(checksum, u64(packet.sequence)))
  }

  bytes
}

fn read_and_count(run: [Packet], passes: u8, edit reader: Reader, edit buckets: [Bucket?]) -> Int {
  claim are_counted(run, old buckets, buckets) and result == run.sum(packet => packet.size())

  reader.read(run, passes, flow => prefetch(buckets, flow), flow => checksum_of(buckets, flow))
  var bytes = 0
  for i, packet in run {
    invariant are_counted(run[..i], old buckets, buckets)

    bytes += record(edit buckets, packet, _ => reader.checksums[i])
  }

  bytes
}

inline fn prefetch(buckets: [Bucket?], flow: Flow) {
  if buckets[bucket_of(flow)] is some(bucket) { bucket.prefetch(slot_of(flow)) }
}

inline fn checksum_of(buckets: [Bucket?], flow: Flow) -> u64 {
  bucket = buckets[bucket_of(flow)] else panic("a packet reached a worker without its bucket")
  bucket.checksum(slot_of(flow))
}

inline fn record(edit buckets: [Bucket?], packet: Packet, update: fn(u64) -> u64) -> Int {
  claim every flow: Flow {
    totals_of(buckets, flow)
      == if flow == packet.flow() {
        totals_of(old buckets, flow).after(packet)
      } else {
        totals_of(old buckets, flow)
      }
  }

  edit bucket = buckets[packet.bucket()] else panic("a packet reached a worker without its bucket")
  bucket.record(packet, update)
  packet.size()
}

fn Worker.release(edit self, marker: Marker) -> Handover {
  // The state leaves whole, and no copy of it stays behind.
  claim (old @buckets)[marker.bucket] == result.state and result.marker == marker
  claim @buckets[marker.bucket] is none

  state = @buckets[marker.bucket].take() else panic("a marker reached the wrong worker")
  Handover { marker, state }
}

fn Worker.adopt(edit self, take handover: Handover, now: MonotonicTime) {
  claim @buckets[(old handover).marker.bucket] == (old handover).state

  Handover { marker, state } = take handover
  if @buckets[marker.bucket] is not none { panic("a worker was sent a bucket that it has") }
  @buckets[marker.bucket] = state
  @handover_delays.add(now - marker.sent)
}
