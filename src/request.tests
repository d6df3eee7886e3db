expect Request.read("1:3:2") == Request { round: 1, bucket: 3, to: 2 }
expect Request.read("1:0:0") == Request { round: 1, bucket: 0, to: 0 }

expect Request.read("1000000000000000:65535:254")
  == Request { round: 1_000_000_000_000_000, bucket: 65_535, to: 254 }

test "a malformed request is refused" {
  for text in [
    "", "1", "1:2", "1:2:", ":2:0", "1::0", "1:2:0:", "1:2:0:0", "1,2,0", "1:2:0,2:2:1", "a:2:0",
    "01:2:0", "1:02:0", "1:2:00", "+1:2:0", "1:+2:0", "1:2:-0", " 1:2:0", "1:2:0\n", "1_0:2:0",
    "1e3:2:0", "0:2:0", "1000000000000001:2:0", "18446744073709551617:2:0", "1:65536:0", "1:2:255",
  ] {
    expect Request.read(text) is none
  }
}

test "a request reads back from its text" (request: Request) {
  expect Request.read("{request}") == request
}
