fn block_of(text: Str) -> Block { Block.read(text) else panic("it's a block") }
fn address_of(text: Str) -> u32 { parse_address(text) else panic("it's an address") }

fn is_in(address: Str, block: Str) -> Bool { block_of(block).has(address_of(address)) }

expect "{default_block}" == "100.64.0.0/10"

test is_in {
  "100.63.255.255", "100.64.0.0/10"       => false
  "100.64.0.0", "100.64.0.0/10"           => true
  "100.127.255.255", "100.64.0.0/10"      => true
  "100.128.0.0", "100.64.0.0/10"          => false
  "0.0.0.0", "0.0.0.0/0"                  => true
  "255.255.255.255", "0.0.0.0/0"          => true
  "255.255.255.255", "255.255.255.255/32" => true
  "255.255.255.254", "255.255.255.255/32" => false
}

test "a bad block is refused" {
  for text in [
    "", "10.0.0.0", "10.0.0.0/", "10.0.0.0/33", "10.0.0.0/08", "10.0.0.0/+8", "10.0.0.0/8/8",
    "10.0.0/8", "10.0.0.1/8", "10.128.0.0/8", "128.0.0.0/0", "::/0",
  ] {
    expect Block.read(text) is none
  }
}

type Offset = Int where 0 <= it < 32
type HostBits = Int where 0 <= it <= 4

// The blocks are all among the first or the last 32 addresses, so they often touch or overlap.
test "an address is a subscriber's just if it starts with the bits of a block" (
  drawn: List<(Offset, HostBits)>,
  is_at_top: Bool,
) {
  base = if is_at_top { (1 << 32) - 32 } else { 0 }
  blocks = Blocks.new(drawn.map(((offset, bits)) => {
    block_of("{dotted(u32(base + ((offset >> bits) << bits)))}/{32 - bits}")
  }))

  for at in 0..32 {
    expected = drawn.any(((offset, bits)) => (offset >> bits) == (at >> bits))
    expect is_subscriber(u32(base + at), blocks) == expected
  }
}

// Returns the subscriber's end, which has to be the same whichever end sends.
fn subscriber_end(one: Str, one_port: u16, other: Str, other_port: u16) -> Text {
  blocks = Blocks.new([block_of("10.0.0.0/8"), block_of("10.1.0.0/16")])
  a = Endpoint { address: address_of(one), port: one_port }
  b = Endpoint { address: address_of(other), port: other_port }
  connection = connection_between(a, b, blocks)
  expect connection_between(b, a, blocks) == connection
  connection.subscriber.text()
}

test subscriber_end {
  "10.0.0.1", 9, "11.0.0.1", 1 => "10.0.0.1:9"
  "10.0.0.1", 9, "9.0.0.1", 1  => "10.0.0.1:9"
  "10.0.0.1", 9, "10.1.0.1", 1 => "10.0.0.1:9"
  "9.0.0.1", 9, "200.0.0.1", 1 => "9.0.0.1:9"
  "10.0.0.1", 9, "10.0.0.1", 1 => "10.0.0.1:1"
  "10.0.0.1", 9, "10.0.0.1", 9 => "10.0.0.1:9"
}
