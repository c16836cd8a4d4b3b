import random
import ./hard_cases { Palette, any_colors, any_forest }
import ./samples
import ./solver { Solver }

const no_limits = Limits { cloud_level: 65_535, max_error: 1e9, max_shade: 999 }

fn is_surely_good(estimates: Estimates, k: Size) -> Bool { (estimates.surely_good >> k) & 1 == 1 }

test "an estimate that's surely good is within its slack of the solver's shares" {
  palette = each(Palette.all)
  var rng = random.new(1), good = 0
  for _ in 0..150 {
    solver = Solver.new(any_colors(palette, edit rng))
    pixels = samples.stored(List.filled_by(group_size, _ => any_forest(solver.space, edit rng)))
    fits = solver.fit(pixels.batch(0, group_size).bands, group_size)

    // A low limit on the error leaves the least slack.
    max_error = F32(solver.space.reach()) * [F32(0.03), 1.0][rng.below(2)]
    estimator = Estimator.new(solver.space, Limits { ..no_limits, max_error })
    estimates = estimator.fit(pixels, 0)
    for k, shares in fits.shares {
      if not is_surely_good(estimates, k) { continue }
      good += 1
      expect estimates.leaves[k].is_near(F32(shares.leaves) / 1000.0, estimator.slack)
      expect estimates.lit[k].is_near(F32(shares.lit()) / 1000.0, estimator.slack)
    }
  }

  // Float error hides everything about a needle, so all of its pixels get the full fit.
  expect good >= 100 or palette is :needle
}

// The limits are chosen to suit the pixel, so that each is as near to one as it can be.
test "a pixel that's beyond a limit by the least amount is never surely good" {
  palette = each(Palette.all)
  var rng = random.new(1)
  for _ in 0..20 {
    solver = Solver.new(any_colors(palette, edit rng))
    pixels = samples.stored(List.filled_by(group_size, _ => any_forest(solver.space, edit rng)))
    fits = solver.fit(pixels.batch(0, group_size).bands, group_size)
    for k in 0..group_size {
      (error, shade) = (fits.errors[k], fits.shares[k].shade)
      if error == 0.0 or shade == 0 { continue }
      for limits in [
        Limits { ..no_limits, max_error: F32.from_bits(error.bits() - 1) },
        Limits { ..no_limits, max_shade: shade - 1 },
      ] {
        estimator = Estimator.new(solver.space, limits)
        expect not (estimator.is_useful() and is_surely_good(estimator.fit(pixels, 0), k))
      }
    }
  }
}
