// A gateway's own traffic. It's read whole before any policy runs, so that a bad line stops them
// all, and each gets the same packets even from a pipe.
import io
import system
import ./address { Endpoint, lower_first }
import ./capture_line { Line, Mistake, parse_line }
import ./packet { BucketCount, Connection, PacketSize, bucket_of, flow_of, slot_of }
import ./scenario { ConnectionCount, max_connections }
import ./sending { Sent }
import ./subscribers { Blocks, connection_between }

// There's one for every packet, so it's kept to 8 bytes. `sender` is a position in the records.
pub data Arrival { sender: u32, size: PacketSize }

pub type Capture {
  pub readonly blocks: Blocks,
  pub readonly arrivals: List<Arrival> = [],

  // What each connection sends, by its ends, the lower first. It's added up as the lines are read,
  // so the audit doesn't rely on the replay.
  pub readonly records: Map<(Endpoint, Endpoint), Sent> = Map(),

  // The connection in each slot of each bucket.
  pub readonly connections_by_bucket: List<List<Connection>>,
}
  // Each record's flow names the slot of its own connection, so nobody is charged for another's.
  claim every ends, sent in @records {
    @connections_by_bucket.get(bucket_of(sent.flow)) is some(connections)
      and connections.get(slot_of(sent.flow)) == connection_between(ends.0, ends.1, @blocks)
  }

pub type BadCapture = bad_line(number: Int, Mistake) | no_packets | too_many_connections(limit: Int)

pub BadCapture is Shown {
  fn text(self) -> LogLine {
    match self {
      :bad_line(number, mistake) => "line {number}: {mistake.message}"
      :no_packets => "the capture has no packets"
      :too_many_connections(limit) =>
        "the capture has over {system.unquoted_line(limit.with_commas())} connections"
    }
  }
}

pub fn Capture.new(bucket_count: BucketCount, blocks: Blocks) -> Capture {
  Capture { blocks, connections_by_bucket: List.filled(bucket_count, List<Connection>()) }
}

pub fn Capture.add(edit self, line: Line, limit: ConnectionCount = max_connections) {
  // The line adds one packet, with its own size and ends, and changes no earlier one.
  claim if succeeds {
    @arrivals.last() is some(last)
      and @arrivals == old @arrivals + [last]
      and last.size == line.size
      and @records.keys().get(last.sender) is some(ends)
      and (ends == (line.source, line.destination) or ends == (line.destination, line.source))
      and ends.0 <= ends.1
  }

  claim (old @records).keys().is_prefix_of(@records.keys())
  claim fails
    == (old @records.size >= limit
      and not (old @records).has(lower_first(line.source, line.destination)))

  ends = lower_first(line.source, line.destination)
  sender = @records.position(ends) else @records.size
  if sender == @records.size {
    if sender >= limit { fail BadCapture.too_many_connections(limit) }
    connection = connection_between(line.source, line.destination, @blocks)
    bucket = connection.bucket(@connections_by_bucket.size)
    flow = flow_of(bucket, @connections_by_bucket[bucket].size)
    @connections_by_bucket[bucket].push(connection)
    @records[ends] = Sent { flow, packets: 0, bytes: 0 }
  }

  edit sent = @records.value_at(sender)
  sent.packets += 1
  sent.bytes += line.size
  @arrivals.push(Arrival { sender: u32(sender), size: line.size })
}

pub fn read_capture(take input: io.Reader, bucket_count: BucketCount, blocks: Blocks) -> Capture {
  var capture = Capture.new(bucket_count, blocks), number = 0
  while next_line(edit input) is some(text) {
    number += 1
    parsed = parse_line(text) catch mistake { fail BadCapture.bad_line(number, mistake) }
    if parsed is some(line) { capture.add(line) }
  }

  if capture.arrivals.is_empty() { fail BadCapture.no_packets }
  capture
}

// Only an LF or a CRLF is dropped. The reader's own lines would lose a byte-order mark too.
fn next_line(edit input: io.Reader) -> List<u8>? {
  start = input.position()
  var text = try input.read_until('\n')
  has_lf = input.position() > start + text.size
  if has_lf and text.ends_with("\r") { text.truncate(text.size - 1) }
  text
}
