// How much of a pixel each ingredient takes up, in whole thousandths.

pub const whole = 1000

pub type Share = u16 where it <= whole

pub type Shares {
  pub readonly leaves: Share,
  pub readonly dead_wood: Share,
  pub readonly soil: Share,
  pub readonly shade: Share,
}
  claim @leaves + @dead_wood + @soil + @shade == 1000

// Rounds fractions of a pixel to shares. Shade takes the rest.
//
// Rounding each fraction alone could total 999 or 1,001. So this rounds the running totals, and
// takes their differences, which leaves each share within a thousandth of its fraction.
pub inline fn Shares.rounded(leaves: F32, dead_wood: F32, soil: F32) -> Shares {
  first = nearest_share(leaves)
  second = max(first, nearest_share(leaves + dead_wood))
  third = max(second, nearest_share(leaves + dead_wood + soil))
  Shares { leaves: first, dead_wood: second - first, soil: third - second, shade: whole - third }
}

// The most that `Shares.rounded` moves a running total, such as the leaves or the lit part, as a
// fraction. It's half a thousandth, and a little more because it works in F32s.
pub const max_rounding = 0.000_51

inline fn nearest_share(fraction: F32) -> Share {
  u16(fraction.mul_add(F32(whole), 0.5).to_int_clamped(0, whole))
}

pub fn Shares.all_shade() -> Shares { Shares { leaves: 0, dead_wood: 0, soil: 0, shade: whole } }

// The part of the pixel that isn't shade.
pub inline fn Shares.lit(self) -> Share {
  claim result == @leaves + @dead_wood + @soil

  whole - @shade
}

// The dead wood and the soil together.
pub inline fn Shares.bare(self) -> Share { @dead_wood + @soil }
