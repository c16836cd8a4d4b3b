// Compares two dates quickly, by sparing most pixels the full fit.
//
// Nearly every pixel is missing, cloudy, plainly intact or plainly not forest. The sieve estimates
// its mixture, and settles it only if it clears every limit by more than rounding could explain.
// The rest, which include every loss, go to `Method.compare`.
import masks
import cpu/simd512
import ./bands
import ./change { Method, Verdict }
import ./estimates { Estimates, Estimator, group_size }
import ./pixels { Pixels }

pub type Sieve {
  method: Method,
  estimator: Estimator,
  // The thresholds, as fractions.
  forest_cover: F32,
  damage_drop: F32,
}

pub fn Sieve.new(method: Method) -> Sieve {
  Sieve {
    method,
    estimator: Estimator.new(method.solver.space, method.limits),
    forest_cover: F32(method.thresholds.forest_cover) / 1000.0,
    damage_drop: F32(method.thresholds.damage_drop) / 1000.0,
  }
}

spec fn Sieve.can_see(self, pixels: Pixels, pixel: Int) -> Bool {
  scene = pixels.scene(0, pixels.count)
  not scene.lacks_data(pixel) and not scene.is_cloudy(pixel, @method.limits.cloud_level)
}

// The full fit takes this many pixels at a time, so that its results stay in the cache.
const batch_size = 1 << 11

// Gives the same verdicts as `Method.compare`.
pub fn Sieve.compare(self, before: Pixels, after: Pixels) -> List<Verdict> {
  require before.count == after.count
  claim result.size == before.count

  // A pixel that's cloudy or lacks data, on either date, is never reported as forest loss.
  tested claim every pixel, verdict in result {
    if verdict.is_loss() { @can_see(before, pixel) and @can_see(after, pixel) }
  }

  var verdicts = List.filled(before.count, Verdict.no_data)
  doubtful = @sift(before, after, edit verdicts)

  // It's quicker to fit a few more pixels than to pick out nearly all of them.
  if doubtful.size > before.count / 4 * 3 {
    for start in 0..before.count by batch_size {
      end = min(start + batch_size, before.count)
      verdicts[start..end].copy_from(
        @method.compare(before.scene(start, end), after.scene(start, end))
      )
    }

    return verdicts
  }

  for batch in doubtful.chunks(batch_size) {
    (first, second) = (before.pick(batch), after.pick(batch))
    judged = @method.compare(first.scene(0, batch.size), second.scene(0, batch.size))
    for i, pixel in batch { verdicts[pixel] = judged[i] }
  }

  verdicts
}

// Settles what it can, and returns the other pixels. `verdicts` has to start as `no_data`.
simd fn Sieve.sift(self, before: Pixels, after: Pixels, edit verdicts: [Verdict]) -> List<Size> {
  // An estimate never makes a loss.
  claim every pixel, verdict in verdicts {
    if verdict.is_loss() { verdict == old verdicts[pixel] }
  }

  simd512.enable()

  var doubtful = List<Size>()
  cloud_level = @method.limits.cloud_level
  for group in 0..verdicts.size / group_size {
    start = group * group_size
    (gaps_before, clouds_before) = obscured(before, start, cloud_level)
    if gaps_before == whole_group { continue }
    (gaps_after, clouds_after) = obscured(after, start, cloud_level)
    gaps = gaps_before | gaps_after
    hidden = gaps | clouds_before | clouds_after

    var intact: u32 = 0, not_forest: u32 = 0
    if hidden != whole_group and @estimator.is_useful() {
      (intact, not_forest) = @settle(@estimator.fit(before, start), @estimator.fit(after, start))
    }

    edit settled = verdicts[start..start + group_size]
    for k in 0..group_size {
      seen: Verdict = if has_bit(intact, k) { :intact } else { :not_forest }
      unseen: Verdict = if has_bit(gaps, k) { :no_data } else { :cloudy }
      settled[k] = if has_bit(hidden, k) { unseen } else { seen }
    }

    var rest = u64(~(hidden | intact | not_forest))
    while rest != 0 {
      doubtful.push(start + masks.first_set_bit(rest))
      rest = masks.clear_first_set_bit(rest)
    }
  }

  for pixel in verdicts.size / group_size * group_size..verdicts.size { doubtful.push(pixel) }
  doubtful
}

// A mask has a bit for each pixel of a group.
const whole_group: u32 = 0xffff_ffff

inline fn has_bit(mask: u32, k: masks.Lane32) -> Bool { mask & (u32(1) << k) != 0 }

// Returns masks of the pixels that lack data, and of those that are cloudy.
inline fn obscured(pixels: Pixels, start: Size, cloud_level: bands.Level) -> (u32, u32) {
  missing = if pixels.no_data is some(level) { u16.of(level + i32(pixels.bias)) } else { none }
  rank_if_missing = missing else 0
  var darkest = [u16.max_value(); group_size], mismatch = [u16.max_value(); group_size]
  for band in 0..pixels.band_count {
    part = pixels.band(band, start, group_size)
    for k in 0..group_size {
      darkest[k] = min(darkest[k], part.rank(k))
      mismatch[k] = min(mismatch[k], part.rank(k) ^ rank_if_missing)
    }
  }

  limit = cloud_level + i32(pixels.bias)
  highest_clear = u16(limit.clamp(0, 65_535))
  bright = if limit < 0 { whole_group } else { masks.bitmask_x32(k => darkest[k] > highest_clear) }
  mask = pixels.mask[start..start + group_size]
  gaps = if missing is none { 0 } else { masks.bitmask_x32(k => mismatch[k] == 0) }
  (gaps, bright | masks.bitmask_x32(k => mask[k] != 0))
}

// Returns masks of the pixels that are surely intact, and of those that surely weren't forest.
//
// If the leaves and the lit part are each off by at most `slack`, the cover is off by at most twice
// that over the lit part.
inline fn Sieve.settle(self, before: Estimates, after: Estimates) -> (u32, u32) {
  slack = 2.0 * @estimator.slack
  was_forest = masks.bitmask_x32(k => before.leaves[k] - slack >= @forest_cover * before.lit[k])
  was_open = masks.bitmask_x32(k => before.leaves[k] + slack < @forest_cover * before.lit[k])
  has_held = masks.bitmask_x32(k => {
    least_kept = (before.leaves[k] + slack) - @damage_drop * before.lit[k]
    least_kept * after.lit[k] < (after.leaves[k] - slack) * before.lit[k]
  })

  good = before.surely_good & after.surely_good
  (good & was_forest & has_held, good & was_open)
}
