// The work that's done on payloads. It stands in for a gateway's real work, such as encryption, and
// like that takes a time that grows with the packet's size.
//
// Each word is mixed into its connection's checksum, and has to wait for the word before it. The
// processor could mix several in that time. So a batch is split into a *chain* of packets for each
// connection, and a few chains are read side by side, each in its own *lane*.
import ./packet { Flow, Packet, flow_bits }

// Every packet's payload begins like this, and repeats every 256 words, so that a lane can begin a
// packet at any time, and still share the loop's counter.
const payload: List<u64> = List.filled_by(3 * 256, i => u64(i % 256 + 1) *% 0x9e37_79b9_7f4a_7c15)

// The most words that are mixed in one go. A longer payload is read in several stretches.
const max_stretch = 255

// Mixing a word takes five cycles. A fifth lane would fit in those, but measured slower.
const max_lanes = 4

type LaneNumber = Int where 0 <= it < max_lanes

// A batch is read in *runs* of at most this many packets.
pub const max_run = 256

// A position in a run, of a packet or a chain. `max_run` stands for no packet.
type Link = u16 where it <= max_run

// The table has eight entries for each packet of a run, so that few flows collide.
const table_bits = 11
const table_size = 1 << table_bits

// A chain's entry in the table. From the lowest bit up, it has the flow, the position of the first
// packet and the length, so one load or store covers them all. A free entry is 0.
type Entry = u64

const first_bits = 12
const length_shift = flow_bits + first_bits

fn flow_in(entry: Entry) -> Flow { entry % (1 << flow_bits) }
fn length_in(entry: Entry) -> u64 { entry >> length_shift }

// The position is stored with `max_run` added, so that a free entry has no packet.
fn first_in(entry: Entry) -> Link { u16(((entry >> flow_bits) % (1 << first_bits)) ^ max_run) }

// Returns the entry with one more packet at the front of its chain.
inline fn prepended(entry: Entry, flow: Flow, position: Int) -> Entry {
  ((length_in(entry) + 1) << length_shift) | (u64(position + max_run) << flow_bits) | flow
}

// Where the search for a flow's entry begins. A product's top bits are the best mixed.
fn home_of(flow: Flow) -> u64 { (flow *% 0x9e37_79b9_7f4a_7c15) >> (64 - table_bits) }

// It only holds scratch space, and remembers nothing between runs.
pub type Reader {
  // Finds a connection's chain, by open addressing.
  table: [Entry; table_size] = [0; table_size],

  // These have an item for each chain, and one to spare.
  entries: [u16; max_run + 1] = [0; max_run + 1],
  firsts: [Link; max_run + 1] = [max_run; max_run + 1],
  seeds: [u64; max_run + 1] = [0; max_run + 1],

  // Each packet's successor in its chain.
  next: [Link; max_run + 1] = [max_run; max_run + 1],

  // For each packet, its connection's checksum once it has been read.
  pub readonly checksums: [u64; max_run + 1] = [0; max_run + 1],
}

pub fn Reader.new() -> Box<Reader> { Box.of(Reader {}) }

// Mixes each packet's sequence number into its connection's checksum, and then its payload,
// `passes` times over. `checksum_of` gives a connection's checksum from before the run.
pub fn Reader.read(
  edit self,
  run: [Packet],
  passes: u8,
  prefetch: fn(Flow),
  checksum_of: fn(Flow) -> u64,
) {
  require 1 <= run.size <= max_run, passes > 0

  count = @link(run, prefetch)
  (longest, length) = @list_chains(count, checksum_of)

  // The longest chain sets the pace, so it begins first, and has no more company than it needs.
  @firsts.swap(0, longest)
  @seeds.swap(0, longest)
  @read_chains(run, passes, min(min(count, max_lanes), lanes_needed(run.size, length)))
}

// How many lanes can read a whole run in the time that its longest chain takes. Lengths count
// packets, but time goes by their sizes, so this allows an eighth more for the difference. That's a
// rough margin, and it only affects speed.
fn lanes_needed(run_size: Int, longest_length: Int) -> Int {
  (run_size * 9 / 8).ceil_div(longest_length)
}

// Moves the chains out of the table, which leaves it free for the next run. Returns the position of
// the longest, and its length.
inline fn Reader.list_chains(edit self, count: Int, checksum_of: fn(Flow) -> u64) -> (Int, Int) {
  // A chain's position is packed below its length, so that `max` keeps both without a branch.
  var longest = 0
  for i in 0..count {
    entry = replace(edit @table[@entries[i]], 0)
    @firsts[i] = first_in(entry)
    @seeds[i] = checksum_of(flow_in(entry))
    longest = max(longest, Int(length_in(entry)) * max_run + i)
  }

  @firsts[count] = max_run
  (longest % max_run, longest / max_run)
}

// Links each packet to its connection's next, and returns the number of chains.
fn Reader.link(edit self, run: [Packet], prefetch: fn(Flow)) -> Int {
  require run.size <= max_run

  var count = 0
  for i, packet in reverse run {
    flow = packet.flow()
    prefetch(flow)
    var at = home_of(flow)
    var entry = @table[at]

    // One branch tests that the entry is neither free nor this flow's, since either is likely.
    while min(entry, flow_in(entry ^ flow)) != 0 {
      at = (at + 1) % table_size
      entry = @table[at]
    }

    @table[at] = prepended(entry, flow, i)
    @next[i] = first_in(entry)
    @entries[count] = u16(at)
    count += Int(entry == 0)
  }

  count
}

// Says when a lane's pass ends, and which lane it is, so that the least of several gives both. It's
// the time in bytes, which is a whole number of words, and so leaves its low bits for the lane.
type End = Int

const word_shift = 3
const word_size = 1 << word_shift

inline fn end_of_pass(now: u32, packet: Packet, lane: LaneNumber) -> End {
  padded_size = (packet.size() + word_size - 1) & ~(word_size - 1)
  Int(now) * word_size + padded_size + lane
}

inline fn time_of(end: End) -> Int { end >> word_shift }

// This needs `max_lanes` to be a power of two, and no more than `word_size`.
inline fn lane_of(end: End) -> LaneNumber { end & (max_lanes - 1) }

// Time is counted in words.
type Lanes {
  checksums: [u64; max_lanes] = [0; max_lanes],
  ends: [End; max_lanes] = [0; max_lanes],
  packets: [Link; max_lanes] = [0; max_lanes],

  // Added to the time, modulo 256, this is the lane's position in the payload.
  offsets: [u8; max_lanes] = [0; max_lanes],
  passes_left: [u8; max_lanes] = [0; max_lanes],
}

// Each width gets its own copy of the loop, so that its checksums can stay in registers.
fn Reader.read_chains(edit self, run: [Packet], passes: u8, width: Int) {
  var lanes = Lanes {}, now: u32 = 0, begun: Link = u16(width)
  for k in 0..width { lanes.begin(k, 0, run, @firsts[k], @seeds[k], passes) }
  if width >= 4 {
    @read_lanes(4, edit lanes, edit now, edit begun, run, passes)
  }

  if width >= 3 {
    @read_lanes(3, edit lanes, edit now, edit begun, run, passes)
  }

  if width >= 2 {
    @read_lanes(2, edit lanes, edit now, edit begun, run, passes)
  }

  @read_lanes(1, edit lanes, edit now, edit begun, run, passes)
}

// Reads in `width` lanes until one runs out of work, and moves the last into its place. `begun`
// counts the chains that have had a lane.
inline fn Reader.read_lanes(
  edit self,
  width: Int,
  edit lanes: Lanes,
  edit now: u32,
  edit begun: Link,
  run: [Packet],
  passes: u8,
) {
  loop {
    // A loop here would be vectorized, and then stall on the end that was just stored.
    var soonest = lanes.ends[0]
    if width > 1 { soonest = min(soonest, lanes.ends[1]) }
    if width > 2 {
      soonest = min(soonest, min(lanes.ends[2], lanes.ends[width - 1]))
    }

    while time_of(soonest) - now > max_stretch {
      lanes.mix_words(width, u8.wrap(now), max_stretch)
      now += max_stretch
    }

    lanes.mix_words(width, u8.wrap(now), u8(time_of(soonest) - now))
    now = u32(time_of(soonest))

    k = lane_of(soonest)
    done = lanes.packets[k]
    if lanes.passes_left[k] > 0 {
      lanes.passes_left[k] -= 1
      lanes.begin_pass(k, now, run[done])
      continue
    }

    // Whether the chain goes on is unpredictable, so both answers are loaded, to need no branch.
    (checksum, following) = (lanes.checksums[k], @next[done])
    (seed, first) = (@seeds[begun], @firsts[begun])
    @checksums[done] = checksum
    is_over = following == max_run
    packet = if is_over { first } else { following }
    if packet >= run.size {
      lanes.move(width - 1, k)
      return
    }

    begun += u16(Int(is_over))
    lanes.begin(k, now, run, packet, if is_over { seed } else { checksum }, passes)
  }
}

inline fn Lanes.begin(
  edit self,
  k: LaneNumber,
  now: u32,
  run: [Packet],
  packet: Link,
  checksum: u64,
  passes: u8,
) {
  @checksums[k] = mix(checksum, u64(run[packet].sequence))
  (@packets[k], @passes_left[k]) = (packet, passes - 1)
  @begin_pass(k, now, run[packet])
}

inline fn Lanes.begin_pass(edit self, k: LaneNumber, now: u32, packet: Packet) {
  @ends[k] = end_of_pass(now, packet, k)
  @offsets[k] = 0 -% u8.wrap(now)
}

inline fn Lanes.move(edit self, from: LaneNumber, to: LaneNumber) {
  @checksums[to] = @checksums[from]
  @ends[to] = @ends[from] - from + to
  @packets[to] = @packets[from]
  @offsets[to] = @offsets[from]
  @passes_left[to] = @passes_left[from]
}

inline fn Lanes.mix_words(edit self, width: Int, from: u8, count: u8) {
  var sums = [u64(0); max_lanes], offsets = [u8(0); max_lanes]
  words = payload[..3 * 256]
  for k in 0..width { (sums[k], offsets[k]) = (@checksums[k], @offsets[k]) }
  for i in Int(from)..Int(from) + count {
    for k in 0..width { sums[k] = mix(sums[k], words[offsets[k] + i]) }
  }

  for k in 0..width { @checksums[k] = sums[k] }
}

pub fn mix(checksum: u64, word: u64) -> u64 {
  ((checksum ^ word) *% 0xbf58_476d_1ce4_e5b9).rotate_left(29)
}
