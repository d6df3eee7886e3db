import system { FakeDisk }
import ./subscribers { Blocks, default_block }

with Fs, Disk, FileInfo, FileControl = FakeDisk.new()

fn capture_of(text: [u8]) -> Capture {
  io.save("capture.txt", text)
  read_capture(io.reader("capture.txt"), 256, Blocks.new([default_block]))
}

const up = "100.64.0.10 50000 198.18.0.1 443 20"
const down = "198.18.0.1 443 100.64.0.10 50000 65535"
const lookup = "9.9.9.9 53 100.64.0.9 0 61"

test "both directions are one connection, in the bucket of its subscriber's and server's ends" {
  capture = capture_of("{down}\r\n# evening\n{lookup}\n\r\n{up}{each("", "\n", "\r\n", "\n ")}")
  expect capture.arrivals.map(arrival => (arrival.sender, arrival.size))
    == [(0, 65_535), (1, 61), (0, 20)]
  expect capture.records.values() == [
    Sent { flow: flow_of(184, 0), packets: 2, bytes: 65_555 },
    Sent { flow: flow_of(195, 0), packets: 1, bytes: 61 },
  ]

  expect capture.connections_by_bucket[195] == [
    Connection {
      subscriber: Endpoint { address: 0x6440_0009, port: 0 },
      server: Endpoint { address: 0x0909_0909, port: 53 },
    },
  ]
}

test "ends that trade ports are another connection" {
  expect capture_of("1.1.1.1 1 2.2.2.2 2 20\n1.1.1.1 2 2.2.2.2 1 20").records.size == 2
}

test "the first bad line is named, counting those that are skipped" {
  expect capture_of("# evening\n{up}\r\n\n{up} 1\nx") fails :bad_line(4, :too_many_fields)
  expect capture_of("{up}\r{each("", "\r\n")}") fails :bad_line(1, :bytes)
  expect capture_of("\u{feff}{up}") fails :bad_line(1, :source_address)
}

test "a capture needs a packet" {
  expect capture_of(each("", "\n", "# evening\r\n \t")) fails :no_packets
}

test "at the limit, only a new connection is refused" {
  lines = [up, down, lookup].filter_map(text => parse_line(text))
  var capture = Capture.new(1, Blocks.new([]))
  capture.add(lines[0], limit: 1)
  capture.add(lines[1], limit: 1)
  expect capture.add(lines[2], limit: 1) fails :too_many_connections(1)
}
