// The four converters are read together, one in each lane of a vector: phases A, B and C, and then
// the supply.
part of machine

import random

const per_amp = F64(board.counts_per_amp)

const counts_per_alpha = [
  per_amp * axis(:a).alpha,
  per_amp * axis(:b).alpha,
  per_amp * axis(:c).alpha,
  0.0,
]

const counts_per_beta = [
  per_amp * axis(:a).beta,
  per_amp * axis(:b).beta,
  per_amp * axis(:c).beta,
  0.0,
]

const counts_per_volt = [0.0, 0.0, 0.0, F64(board.counts_per_volt)]

const zero_amps = F64(board.zero_amps_count)
const zero_counts = [zero_amps, zero_amps, zero_amps, 0.0]

// What each converter would read in a tick if its input were zero, plus half a count for rounding.
// These are whole 128ths, so an F32 holds them exactly.
pub type Offsets = [F32; 4]

// The noise doesn't depend on anything else, so it can be drawn ahead of time.
pub type Noise { source: random.Rng }

// The noise is triangular, and up to two counts.
pub inline fn Noise.next(edit self) -> Offsets {
  bits = @source.next()
  var offsets = [F32(0); 4]
  for k in 0..4 {
    pair = i32(u16.wrap(bits >> (16 * k)))
    offsets[k] = F32((pair >> 8) - (pair & 0xff)) / 128.0 + F32(zero_counts[k] + 0.5)
  }

  offsets
}

// `next` on a copy, for claims to name.
pub fn Noise.drawn(self) -> (Noise, Offsets) {
  claim never panics
  claim terminates

  var after = self
  offsets = after.next()
  (after, offsets)
}

pub spec fn Noise.after(self, ticks: Int) -> Noise {
  if ticks <= 0 { self } else { @after(ticks - 1).drawn().0 }
}

type NarrowCount = u16 where it <= board.max_count
pub type Counts = [NarrowCount; 4]

// A converter sticks at the end of its range.
inline fn to_counts(exact: [F64; 4]) -> Counts {
  var counts: Counts = [0; 4]
  for k in 0..4 { counts[k] = u16(exact[k].to_int_clamped(0, board.max_count)) }
  counts
}

pub inline fn to_sample(counts: Counts) -> Sample {
  Sample { a: counts[0], b: counts[1], c: counts[2], supply: counts[3] }
}
