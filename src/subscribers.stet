// Which addresses are subscribers', and so which end of a connection is its subscriber's.
import cost
import ./address { Endpoint, dotted, lower_first, parse_address, parse_number }
import ./packet { Connection }

type PrefixLength = Int where 0 <= it <= 32

// The addresses whose first `prefix_length` bits are those of `first`.
pub type Block { first: u32, prefix_length: PrefixLength }

// 100.64.0.0/10 is kept for providers, and has every made-up subscriber.
pub const default_block = Block { first: 0x6440_0000, prefix_length: 10 }

pub Block is Shown {
  fn text(self) -> Text { "{dotted(@first)}/{@prefix_length}" }
}

pub Block is FromText {
  misfit = "must be A.B.C.D/N, with N from 0 to 32 and no bits set after the first N"

  fn read(text: Str) -> Block? {
    (address, length) = text.cut('/')
    block = Block {
      first: try parse_address(address),
      prefix_length: try PrefixLength.of(try parse_number(try length)),
    }

    if block.first % block.size() == 0 { block } else { none }
  }
}

fn Block.size(self) -> Int { 1 << (32 - @prefix_length) }

pub fn Block.has(self, address: u32) -> Bool { @first <= address < @first + @size() }

pub fn is_subscriber(address: u32, blocks: [Block]) -> Bool {
  // It's asked for every connection, so it can't afford to go through a long list of blocks.
  claim cost.steps() <= 100

  blocks.any(block => block.has(address))
}

// The subscriber's end is the one that's in a block. If both or neither are, it's the lower.
pub fn connection_between(one: Endpoint, other: Endpoint, blocks: [Block]) -> Connection {
  spec own = Endpoint { address: result.subscriber, port: result.subscriber_port }
  spec far = Endpoint { address: result.server, port: result.server_port }
  claim (own, far) == (one, other) or (own, far) == (other, one)
  claim if is_subscriber(own.address, blocks) == is_subscriber(far.address, blocks) {
    own.address < far.address or (own.address == far.address and own.port <= far.port)
  } else {
    is_subscriber(own.address, blocks)
  }

  (lower, higher) = lower_first(one, other)
  is_higher = is_subscriber(higher.address, blocks) and not is_subscriber(lower.address, blocks)
  (subscriber, server) = if is_higher { (higher, lower) } else { (lower, higher) }
  Connection {
    subscriber: subscriber.address,
    subscriber_port: subscriber.port,
    server: server.address,
    server_port: server.port,
  }
}

pub proof fn directions_share_a_connection(one: Endpoint, other: Endpoint, blocks: List<Block>) {
  claim connection_between(one, other, blocks) == connection_between(other, one, blocks)
}
