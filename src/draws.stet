// Turns random numbers into choices of sender and size, many at a time.
//
// Each number of `random.Rng` depends on the last, so they can't be made side by side. But its
// generator, xoshiro256**, can leap ahead. So a block of draws is cut into stretches, each is given
// the state that one generator would have there, and all of them are made at once, in vector lanes.
import random { Rng }
import ./packet { PacketSize }

pub const busy_slots = 1024

const lane_count = 8
const stretch_size = 1024
pub const block_size = lane_count * stretch_size

const acknowledgment_size = 64
const full_size = 1500

// Three packets in eight are acknowledgments, one is of middling size, and four are full.
const sizes: List<PacketSize> = List.filled_by(256, i => match i {
  0..=95 => u16(acknowledgment_size + i / 4)
  96..=127 => u16(200 + (i - 96) * 37)
  else => u16(full_size)
})

// The choices for one packet, which are packed so that they can be made in a vector. The top 32
// bits are the sender, the bottom 8 pick the size, and the 11 above those are the busy slot.
pub type Draw = u64

// It's `busy_slots` if the packet may be from anybody.
pub fn busy_slot_of(draw: Draw) -> Int { Int((draw >> 8) % (2 * busy_slots)) }

// It's 0 if the packet is from a busy connection.
pub fn sender_of(draw: Draw) -> Int { Int(draw >> 32) }

pub fn size_of(draw: Draw) -> PacketSize { sizes[draw & 0xff] }

// A packet is from a busy connection if a random 14-bit number is below `busy_below`.
pub data Odds { busy_below: u16, connections: u32 }

// One number makes every choice.
inline fn Odds.draw(self, bits: u64) -> Draw {
  if (bits >> 18) & 0x3fff < @busy_below {
    bits % (busy_slots << 8)
  } else {
    (((bits >> 32) * @connections) & 0xffff_ffff_0000_0000) | (busy_slots << 8) | (bits & 0xff)
  }
}

// Fills `draws` from the generator's next numbers. A whole block is much quicker than any other
// size.
pub fn Odds.fill(self, edit draws: [Draw], edit rng: Rng) {
  if draws.size != block_size {
    for edit draw in draws { draw = @draw(rng.next()) }
    return
  }

  (a, b, c, d) = rng.stand_in()
  last = @fill_block(edit draws, [a, b, c, d])
  rng = Rng.from_stand_in((last[0], last[1], last[2], last[3])) else panic("a state stays valid")
}

type State = [u64; 4]

// Returns the state after the block.
simd fn Odds.fill_block(self, edit draws: [Draw], first: State) -> State {
  require draws.size == block_size

  var a = [u64(0); lane_count], b = copy a, c = copy a, d = copy a, state = copy first
  for k in 0..lane_count {
    if k > 0 { state = leap(state) }
    (a[k], b[k], c[k], d[k]) = (state[0], state[1], state[2], state[3])
  }

  for at in 0..stretch_size by 8 {
    var rows = [[u64(0); lane_count]; 8]
    for i in 0..8 {
      for k in 0..lane_count {
        times_five = b[k] +% (b[k] <<% 2)
        rotated = times_five.rotate_left(7)
        rows[i][k] = @draw(rotated +% (rotated <<% 3))
        (a[k], b[k], c[k], d[k]) = step(a[k], b[k], c[k], d[k])
      }
    }

    for k in 0..lane_count {
      for i in 0..8 { draws[k * stretch_size + at + i] = rows[i][k] }
    }
  }

  [a[lane_count - 1], b[lane_count - 1], c[lane_count - 1], d[lane_count - 1]]
}

inline fn step(a: u64, b: u64, c: u64, d: u64) -> (u64, u64, u64, u64) {
  (a ^ b ^ d, a ^ b ^ c, a ^ c ^ (b <<% 17), (b ^ d).rotate_left(45))
}

// For each bit of the state, what a state with only that bit becomes after one stretch.
const leaps: List<State> = List.filled_by(256, bit => {
  var state = [u64(0); 4]
  state[bit / 64] = u64(1) << (bit % 64)
  for _ in 0..stretch_size {
    (a, b, c, d) = step(state[0], state[1], state[2], state[3])
    state = [a, b, c, d]
  }

  state
})

// A step only moves bits and XORs them, so each bit's effect can be worked out by itself.
inline fn leap(state: State) -> State {
  var later = [u64(0); 4]
  for word in 0..4 {
    effects = leaps[word * 64..][..64]
    var bits = state[word]
    while bits != 0 {
      for k in 0..4 { later[k] ^= effects[bits.trailing_zeros()][k] }
      bits &= bits - 1
    }
  }

  later
}
