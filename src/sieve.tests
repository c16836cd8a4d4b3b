import random
import ./change { Thresholds }
import ./colors { Colors }
import ./hard_cases { Palette, any_forest }
import ./samples { landsat, mixture }
import ./screening { Limits }
import ./solver { Solver }

fn real_or_scattered_colors(edit rng: random.Rng) -> Colors {
  if rng.chance(0.5) { return landsat() }
  (band_count, spread) = ([3, 4, 6, 13][rng.below(4)], [255, 3_000, 30_000][rng.below(3)])
  lowest = [-30_000, 0, 0, 35_000][rng.below(4)]
  hard_cases.scattered_colors(band_count, F64(lowest), F64(spread), edit rng)
}

// Just above or below `limit`, by anything from nothing to a lot.
fn near(limit: F64, edit rng: random.Rng) -> F64 {
  limit + (rng.float() - 0.5) * [0.002, 0.02, 0.1, 1.0][rng.below(4)]
}

fn any_pixel(colors: Colors, limits: Limits, cover: F64, edit rng: random.Rng) -> List<Int> {
  lit = near([0.5, 0.5, 1.0, 1.0 - F64(limits.max_shade) / 1000.0][rng.below(4)], edit rng)
  wood = (1.0 - cover) * near([0.0, 0.5, 1.0][rng.below(3)], edit rng)
  fractions = [lit * cover, lit * wood, lit * (1.0 - cover - wood), 1.0 - lit]
  noise = F64(limits.max_error) * [0.0, 0.0, 0.2, 1.4][rng.below(4)]
  (lowest, highest) = if colors.lowest() < 0.0 { (-32_768, 32_767) } else { (0, 65_535) }
  List.filled_by(colors.band_count(), band => {
    var level = if rng.chance(0.5) { noise } else { -noise }
    for i, fraction in fractions { level += fraction * colors.levels[i][band] }
    level.round().to_int_clamped(lowest, highest)
  })
}

test "the sieve agrees with the full fit on pixels that are near every limit" (seed: u32) {
  var rng = random.new(seed)
  colors = real_or_scattered_colors(edit rng)
  solver = Solver.new(colors) catch _ { return }
  limits = Limits {
    cloud_level: bands.level_below(
      [screening.default_cloud_level(colors), F32(colors.lowest()), -1e9, 1e9, 1e9][rng.below(5)]
    ),
    max_error: screening.default_max_error(colors) * [F32(0), 0.5, 1.0, 1.0, 50.0][rng.below(5)],
    max_shade: u16([0, 500, 850, 850, 999][rng.below(5)]),
  }

  thresholds = Thresholds {
    forest_cover: i32([0, 400, 750, 750, 1000][rng.below(5)]),
    damage_drop: i32([1, 100, 100, 500, 1000][rng.below(5)]),
    cleared_cover: 400,
  }

  var before = List<List<Int>>(), after = List<List<Int>>()
  for _ in 0..2 * group_size + rng.below(3) {
    cover = near([0.95, F64(thresholds.forest_cover) / 1000.0][rng.below(2)], edit rng)
    drop = near([0.0, F64(thresholds.damage_drop) / 1000.0][rng.below(2)], edit rng)
    before.push(any_pixel(colors, limits, cover, edit rng))
    after.push(any_pixel(colors, limits, cover - drop, edit rng))
  }

  var first = samples.stored(before, no_data: [i32(before[0][1]), -9999][rng.below(2)])
  var second = samples.stored(after)
  if rng.chance(0.5) { second.no_data = i32(after[1][2]) }
  for _ in 0..4 {
    first.mask[rng.below(first.count)] = 1
    second.mask[rng.below(first.count)] = 128
  }

  // These two pixels may lack data.
  (first.mask[0], first.gap_mark) = (u8(rng.below(3)), u8(rng.below(3)))
  (second.mask[1], second.gap_mark) = (u8(rng.below(3)), u8(rng.below(3)))

  method = Method { solver, limits, thresholds }
  sieve = Sieve.new(method)
  expected = method.compare(first.batch(0, first.count), second.batch(0, second.count))
  expect sieve.compare(first, second) == expected

  // What it settles is right too, even if there's too little of that to use.
  var settled = List.filled(first.count, Verdict.no_data)
  for pixel in sieve.sift(first, second, edit settled) { settled[pixel] = expected[pixel] }
  expect settled == expected
}

// The thresholds are chosen to suit the pixel, so that it's within a thousandth of each.
test "a pixel that only just is forest, or only just falls far enough, is never misjudged" {
  palette = each(Palette.all)
  var rng = random.new(1)
  for _ in 0..6 {
    solver = Solver.new(hard_cases.any_colors(palette, edit rng))
    dates = List.filled_by(2, _ => {
      samples.stored(List.filled_by(group_size, _ => any_forest(solver.space, edit rng)))
    })

    (first, second) = (dates[0].batch(0, group_size), dates[1].batch(0, group_size))
    (before, after) = (solver.fit(first.bands, group_size), solver.fit(second.bands, group_size))
    for k in 0..group_size {
      (was, now) = (before.shares[k], after.shares[k])
      (lit_before, lit_after) = (max(1, Int(was.lit())), max(1, Int(now.lit())))
      cover = 1000 * Int(was.leaves) / lit_before
      drop = 1000 * (was.leaves * lit_after - now.leaves * lit_before) / (lit_before * lit_after)
      for (forest_cover, damage_drop) in [
        (cover, 1000),
        (min(cover + 1, 1000), 1000),
        (0, max(drop, 1)),
      ] {
        method = Method {
          solver,
          limits: Limits {
            cloud_level: 65_535,
            max_error: 2.0 * max(before.errors[k], after.errors[k])
              + F32(solver.space.reach()) / 50.0,
            max_shade: 999,
          },
          thresholds: Thresholds {
            forest_cover: i32(forest_cover),
            damage_drop: i32(damage_drop),
            cleared_cover: 400,
          },
        }

        var settled = List.filled(group_size, Verdict.no_data)
        if Sieve.new(method).sift(dates[0], dates[1], edit settled).has(k) { continue }
        expect settled[k] == method.compare(dates[0].batch(k, k + 1), dates[1].batch(k, k + 1))[0]
      }
    }
  }
}

test "with real colors, only loss and other problems need the full fit" {
  (forest, bare) = (mixture(450, 30, 20), mixture(100, 250, 500))
  (before, after, expected, needs_fit) = each(
    (copy forest, mixture(600, 0, 30), Verdict.intact, false),
    (copy bare, copy forest, Verdict.not_forest, false),
    (copy forest, copy samples.cloud, Verdict.cloudy, false),
    (List.filled(6, -9999), copy samples.cloud, Verdict.cloudy, false),
    (copy samples.cloud, List.filled(6, -9999), Verdict.cloudy, false),
    (List.filled(6, -9999), copy forest, Verdict.no_data, false),
    (copy forest, List.filled(6, -9999), Verdict.no_data, false),
    (copy forest, copy bare, Verdict.cleared, true),
    (copy forest, copy samples.blue_roof, Verdict.bad_fit, true),
  )
  sieve = Sieve.new(samples.method())
  count = if expected is :cleared { batch_size + group_size } else { group_size }
  first = samples.stored(List.filled(count, before), -9999)
  second = samples.stored(List.filled(count, after), -9999)
  var verdicts = List.filled(count, Verdict.no_data)
  expect sieve.sift(first, second, edit verdicts).size == if needs_fit { count } else { 0 }
  expect sieve.compare(first, second) == List.filled(count, expected)
}

test "more doubtful pixels than fit in a batch are each put back in their place" {
  (forest, bare) = (mixture(450, 30, 20), mixture(100, 250, 500))
  count = 2 * batch_size + 99
  after = List.filled_by(count, i => if i % 2 == 0 {
    copy forest
  } else if i % 7 == 0 {
    copy samples.blue_roof
  } else {
    copy bare
  })

  (first, second) = (samples.stored(List.filled(count, forest)), samples.stored(after))
  expect Sieve.new(samples.method()).compare(first, second)
    == List.filled_by(count, i => if i % 2 == 0 {
      Verdict.intact
    } else if i % 7 == 0 {
      Verdict.bad_fit
    } else {
      Verdict.cleared
    })
}

// The levels of land that has these fractions of leaves, dead wood and soil, when `lit` of it
// isn't shade.
fn shaded_and_quantized(colors: Colors, unshaded: [F64], lit: F64) -> List<Int> {
  List.filled_by(colors.band_count(), band => {
    var level = (1.0 - lit) * colors.levels[3][band]
    for i, fraction in unshaded { level += lit * fraction * colors.levels[i][band] }
    level.round().to_int() else panic("it's within the colors' range")
  })
}

// These limits are the lowest, so any others find less loss.
test "unchanged land that was only shaded and quantized is never loss, in any colors" (seed: u32) {
  var rng = random.new(seed)
  colors = if rng.chance(0.7) {
    hard_cases.coarse_colors(edit rng)
  } else {
    hard_cases.any_colors(Palette.all[rng.below(Palette.all.size)], edit rng)
  }

  mixtures = List.filled_by(2 * group_size, _ => {
    leaves = [1.0, 0.9, rng.float(), rng.float()][rng.below(4)]
    wood = (1.0 - leaves) * [0.0, 1.0, rng.float()][rng.below(3)]
    [leaves, wood, 1.0 - leaves - wood]
  })

  dates = List.filled_by(2, _ => samples.stored(mixtures.map(unshaded => {
    shaded_and_quantized(colors, unshaded, [1.0, rng.float(), rng.float().powi(4)][rng.below(3)])
  })))

  sieve = Sieve.new(Method {
    solver: Solver.new(colors),
    limits: Limits { cloud_level: 65_535, max_error: 1e9, max_shade: 999 },
    thresholds: Thresholds { forest_cover: 0, damage_drop: 1, cleared_cover: 400 },
  })

  expect sieve.compare(dates[0], dates[1]).count(verdict => verdict.is_loss()) == 0
}
