import ./pixels { Pixels }
import ./samples { blue_roof, cloud, landsat, mixture }

const thresholds = Thresholds { forest_cover: 750, damage_drop: 100, cleared_cover: 400 }

fn verdict(before: [Int], after: [Int], masks: (u8, u8) = (0, 0)) -> Verdict {
  limits = Limits { cloud_level: 2000, max_error: 200.0, max_shade: 850 }
  method = Method { solver: Solver.new(landsat()), limits, thresholds }
  (first, second) = (strip_of(before, masks.0), strip_of(after, masks.1))
  method.compare(first.batch(0, 1), second.batch(0, 1))[0]
}

fn strip_of(pixel: [Int], mask: u8) -> Pixels {
  Pixels { ..samples.stored([copy pixel], no_data: -9999), mask: [mask] }
}

const forest = mixture(450, 30, 20)  // Its cover is 900.
const bare = mixture(100, 250, 500)

test "each threshold is exact" {
  expect verdict(mixture(375, 125, 0), bare) == :cleared
  expect verdict(mixture(374, 126, 0), bare) == :not_forest
  expect verdict(forest, mixture(401, 99, 0)) == :intact
  expect verdict(forest, mixture(400, 100, 0)) == :damaged
  expect verdict(forest, mixture(200, 100, 200)) == :damaged
  expect verdict(forest, mixture(199, 100, 201)) == :cleared
}

test "growth isn't loss" {
  expect verdict(bare, forest) == :not_forest
  expect verdict(forest, mixture(500, 0, 0)) == :intact
}

test "a problem on either date is reported in place of a change" {
  (pixel, problem) = each(
    (copy cloud, Verdict.cloudy),
    (copy blue_roof, Verdict.bad_fit),
    (mixture(0, 50, 50), Verdict.dark),
    (List.filled(6, -9999), Verdict.no_data),
  )
  expect verdict(forest, pixel) == problem and verdict(pixel, bare) == problem
}

expect verdict(forest, bare, masks: each((1, 0), (0, 1), (1, 1))) == :cloudy
expect verdict(blue_roof, cloud) == :cloudy

type Thousandths = Int where 0 <= it <= 1000

// Rounding the shares alone moves these pixels' covers by a few thousandths.
test "a change of light alone isn't loss, however low the limit on the drop is" {
  limits = Limits { cloud_level: 2000, max_error: 200.0, max_shade: each(850, 999) }
  method = Method {
    ..samples.method(),
    limits,
    thresholds: Thresholds { ..thresholds, damage_drop: 1 },
  }

  full_light = mixture(870, 80, 50)
  lights = List.filled_by(1000, lit => full_light.map(level => (level * lit + 500) / 1000))
  (before, after) =
    (samples.stored(List.filled(1000, lights[each(150, 500)])), samples.stored(lights))
  expect not method.compare(before.batch(0, 1000), after.batch(0, 1000))
    .any(found => found.is_loss())
}

test "a low limit still finds a drop that's just beyond the rounding of the shares" {
  low = Thresholds { ..thresholds, damage_drop: 1 }
  (before, leeway) = (Shares.rounded(0.45, 0.05, 0.0), Solver.new(landsat()).leeway)
  expect classify(before, Shares.rounded(0.447, 0.053, 0.0), low, leeway) == :intact
  expect classify(before, Shares.rounded(0.446, 0.054, 0.0), low, leeway) == :damaged
}

test "loss is dark just where the leeway could undo it, and nothing else is" {
  (before, open) = (Shares.rounded(0.4, 0.0, 0.0), Shares.rounded(0.2, 0.2, 0.0))
  (damaged, cleared) = (Shares.rounded(0.3, 0.1, 0.0), Shares.rounded(0.1, 0.1, 0.2))
  expect classify(before, damaged, thresholds, Leeway { leaves: 499, bare: 500 }) == :damaged
  expect classify(before, damaged, thresholds, Leeway { leaves: 500, bare: 500 }) == :dark
  expect classify(before, cleared, thresholds, Leeway { leaves: 1499, bare: 1500 }) == :cleared
  expect classify(before, cleared, thresholds, Leeway { leaves: 1500, bare: 1500 }) == :dark

  most = Leeway { leaves: 10_000, bare: 10_000 }
  expect classify(before, cleared, thresholds, most) == :dark
  expect classify(before, before, thresholds, most) == :intact
  expect classify(open, cleared, thresholds, most) == :not_forest
}

// README.md gives these. `small_leeway_hides_no_usual_loss` needs them to be at most 20.
test "the demo's colors have too little leeway to matter at the default limits" {
  expect Solver.new(landsat()).leeway == Leeway { leaves: 12, bare: 15 }
}

test "a change of light alone is never loss" (
  parts: [u8; 3],
  lit_before: Thousandths,
  lit_after: Thousandths,
) {
  total = parts.sum(part => Int(part))
  if total == 0 { return }

  pixels = [lit_before, lit_after].map(lit => {
    mixture(lit * parts[0] / total, lit * parts[1] / total, lit * parts[2] / total)
  })

  expect not verdict(pixels[0], pixels[1]).is_loss()
}
