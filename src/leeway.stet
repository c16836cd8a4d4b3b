// Three things keep a pixel's shares from being the truth, and each has its own name in this code:
//
// - *Quantization:* the sensor stored each band as a whole level. `Space.leeway` bounds that.
// - *Float error:* the solver's arithmetic isn't exact. `Space.float_error` bounds that.
// - *Rounding:* fractions become whole thousandths. `shares.max_rounding` bounds that.
//
// A *leeway* allows for all three together.
import ./shares { max_rounding }

type TenThousandths = i32 where 0 <= it <= 10_000

// The most that a pixel's leaves and its bare part can be from the truth, in ten-thousandths.
pub data Leeway { leaves: TenThousandths, bare: TenThousandths }

// For shares that were rounded from fractions that are off by at most these. The leaves are one
// running total, and the bare part is the difference of two.
pub fn Leeway.of(leaves: F64, bare: F64) -> Leeway {
  Leeway {
    leaves: in_ten_thousandths(leaves + max_rounding),
    bare: in_ten_thousandths(bare + 2.0 * max_rounding),
  }
}

// It errs on the large side, though no share can be off by more than the whole pixel.
fn in_ten_thousandths(fraction: F64) -> TenThousandths {
  i32((10_000.0 * fraction).ceil().to_int_clamped(0, 10_000))
}
