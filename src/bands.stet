// One band's levels, for a run of pixels, as they were read.

// A whole number that a sample can hold, or one that's below them all.
pub type Level = i32 where -32_769 <= it <= 65_535

// A sample is above this exactly when it's above `limit`.
pub fn level_below(limit: F32) -> Level { i32(limit.floor().to_int_clamped(-32_769, 65_535)) }

// The level that equals `value`, if there's one.
pub fn exact_level(value: F32) -> Level? {
  level = level_below(value)
  if F32(level) == value { level } else { none }
}

// Samples are little-endian and 16 bits wide. `bias` is 32,768 if they're signed, and otherwise 0.
pub data Band { samples: [u8], bias: u16 }

// A level plus the bias, which is in the same order as the levels are, and fits a narrower lane.
pub inline fn Band.rank(self, pixel: Size) -> u16 {
  require 2 * pixel + 2 <= @samples.size

  @samples.load_le16(2 * pixel) ^ @bias
}

pub inline fn Band.level(self, pixel: Size) -> i32 {
  require 2 * pixel + 2 <= @samples.size

  i32(@rank(pixel)) - i32(@bias)
}

// The same as `F32(@level(pixel))`, in fewer instructions. The low bits of the float 2^23 count
// ones.
pub inline fn Band.float_level(self, pixel: Size) -> F32 {
  require 2 * pixel + 2 <= @samples.size

  zero = 0x4b00_0000 | u32(@bias)
  F32.from_bits(u32(@samples.load_le16(2 * pixel)) ^ zero) - F32.from_bits(zero)
}

pub inline fn Band.part(self, first: Size, count: Size) -> Band {
  require 2 * (first + count) <= @samples.size

  Band { samples: @samples[2 * first..2 * first + 2 * count], bias: @bias }
}

// One band of one pixel, apart from where it's stored.
pub data Sample { bits: u16, bias: u16 }

pub spec fn Sample.rank(self) -> u16 { @bits ^ @bias }

pub spec fn Sample.level(self) -> Int { @rank() - @bias }

pub spec fn Band.sample(self, pixel: Int) -> Sample {
  Sample { bits: @samples.le16(2 * pixel) else 0, bias: @bias }
}

pub spec fn samples_at(bands: [Band], pixel: Int) -> [Sample] {
  bands.map(band => band.sample(pixel))
}
