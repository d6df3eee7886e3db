// Which addresses are subscribers', and so which end of a connection is its subscriber's.
import ./address { Endpoint, dotted, lower_first, parse_address, parse_number }
import ./packet { Connection }

type PrefixLength = Int where 0 <= it <= 32

// The addresses whose first `prefix_length` bits are those of `first`.
pub type Block { first: u32, prefix_length: PrefixLength }

// 100.64.0.0/10 is kept for providers, and has every made-up subscriber.
pub const default_block = Block { first: 0x6440_0000, prefix_length: 10 }

pub Block is Shown {
  fn text(self) -> Text { "{dotted(@first)}/{@prefix_length}" }
}

pub Block is FromText {
  misfit = "must be A.B.C.D/N, with N from 0 to 32 and no bits set after the first N"

  fn read(text: Str) -> Block? {
    (address, length) = text.cut('/')
    block = Block {
      first: try parse_address(address),
      prefix_length: try PrefixLength.of(try parse_number(try length)),
    }

    if block.first % block.size() == 0 { block } else { none }
  }
}

fn Block.size(self) -> Int { 1 << (32 - @prefix_length) }

pub fn Block.has(self, address: u32) -> Bool { @first <= address < @first + @size() }

// The addresses from `first` up to, but not including, `end`.
data Span { first: u32, end: Int }

// Any blocks, merged and sorted so that an address can be found by halving.
pub type Blocks { pub readonly given: ProofOnly<List<Block>>, spans: List<Span> }
  claim are_apart(@spans)
  claim every address: u32 {
    is_in_spans(address, @spans) == is_in_blocks(address, @given)
  }

spec fn are_apart(spans: [Span]) -> Bool {
  every j, later in spans {
    later.first < later.end and every i in 0..j { spans[i].end < later.first }
  }
}

spec fn is_in_spans(address: u32, spans: [Span]) -> Bool {
  any span in spans { span.first <= address < span.end }
}

spec fn is_in_blocks(address: u32, blocks: [Block]) -> Bool {
  any block in blocks { block.has(address) }
}

pub fn Blocks.new(given: [Block]) -> Blocks {
  claim result.given == given

  sorted = given.sorted_by(block => block.first)
  var spans = List<Span>()
  for done, block in sorted {
    // The spans so far are in order and apart, and have the addresses of just the blocks so far.
    invariant are_apart(spans)
    invariant every span in spans {
      every later in sorted[done..] { span.first <= later.first }
    }

    invariant every address: u32 {
      is_in_spans(address, spans) == is_in_blocks(address, sorted[..done])
    }

    end = block.first + block.size()
    if edit spans.last() is some(last) and block.first <= last.end {
      last.end = max(last.end, end)
    } else {
      spans.push(Span { first: block.first, end })
    }
  }

  Blocks { given: proof_only(given), spans }
}

// It's asked for every connection, so it can't afford to go through a long list of blocks.
pub fn is_subscriber(address: u32, blocks: Blocks) -> Bool {
  claim result == is_in_blocks(address, blocks.given)

  count = blocks.spans.partition_point(span => span.first <= address)
  count > 0 and address < blocks.spans[count - 1].end
}

// The subscriber's end is the one that's in a block. If both or neither are, it's the lower.
pub fn connection_between(one: Endpoint, other: Endpoint, blocks: Blocks) -> Connection {
  spec own = result.subscriber
  spec far = result.server
  claim (own, far) == (one, other) or (own, far) == (other, one)
  claim if is_subscriber(own.address, blocks) == is_subscriber(far.address, blocks) {
    own.address < far.address or (own.address == far.address and own.port <= far.port)
  } else {
    is_subscriber(own.address, blocks)
  }

  (lower, higher) = lower_first(one, other)
  is_higher = is_subscriber(higher.address, blocks) and not is_subscriber(lower.address, blocks)
  (subscriber, server) = if is_higher { (higher, lower) } else { (lower, higher) }
  Connection { subscriber, server }
}

pub proof fn directions_share_a_connection(one: Endpoint, other: Endpoint, blocks: Blocks) {
  claim connection_between(one, other, blocks) == connection_between(other, one, blocks)
}
