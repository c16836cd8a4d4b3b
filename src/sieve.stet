// Compares two dates quickly, by sparing most pixels the full fit.
//
// Nearly every pixel is missing, cloudy, plainly intact or plainly not forest. The sieve estimates
// its mixture, and settles it only if it clears every limit by more than it could be off.
// The rest, which include every loss, go to `Method.compare`.
import masks
import cpu/simd512
import ./bands { Sample }
import ./change { Method, Verdict }
import ./estimates { Estimates, Estimator, group_size }
import ./pixels { Pixels }
import ./screening { Pixel }

pub type Sieve {
  pub readonly method: Method,
  estimator: Estimator,
  // The thresholds, as fractions.
  forest_cover: F32,
  damage_drop: F32,
}

pub fn Sieve.new(method: Method) -> Sieve {
  claim identical(result.method, method)

  Sieve {
    method,
    estimator: Estimator.new(method.solver.space, method.limits),
    forest_cover: F32(method.thresholds.forest_cover) / 1000.0,
    damage_drop: F32(method.thresholds.damage_drop) / 1000.0,
  }
}

// The class that the estimates give a pixel, if they leave no doubt.
spec fn Sieve.estimate(self, before: Pixels, after: Pixels, at: Int) -> Verdict? {
  opaque

  claim result is none | some(:intact) | some(:not_forest)

  if not (0 <= at < before.count / group_size * group_size and @estimator.is_useful()) {
    return none
  }

  (start, k) = (at / group_size * group_size, at % group_size)
  (intact, not_forest) = @settle(@estimator.fit(before, start), @estimator.fit(after, start))
  if has_bit(intact, k) { :intact } else if has_bit(not_forest, k) { :not_forest } else { none }
}

// Whether a pixel has its verdict from the table, or else can be seen and has that of its estimate.
spec fn Sieve.is_judged(self, before: Pixels, after: Pixels, at: Int, verdict: Verdict) -> Bool {
  (first, second) = (before.pixel(at), after.pixel(at))
  verdict == @method.verdict(first, second)
    or (@method.can_see(first)
      and @method.can_see(second)
      and @estimate(before, after, at) == verdict)
}

// The full fit takes this many pixels at a time, so that its results stay in the cache.
const batch_size = 1 << 11

// Gives the same verdicts as `Method.compare`. Where an estimate settles one, that's only tested.
pub fn Sieve.compare(self, before: Pixels, after: Pixels) -> List<Verdict> {
  require before.count == after.count
  claim result.size == before.count

  // Every pixel gets its own verdict.
  claim every at, verdict in result { @is_judged(before, after, at, verdict) }

  // A cloudy or badly fitting pixel, on either date, is never reported as forest loss.
  claim every at, verdict in result {
    if verdict.is_loss() {
      @method.can_trust(before.pixel(at)) and @method.can_trust(after.pixel(at))
    }
  }

  // Every cloud that either date shows is marked, so that it gets its margin, and nothing else is.
  claim every at, verdict in result {
    (verdict == :cloudy)
      == (@method.sees_cloud(before.pixel(at)) or @method.sees_cloud(after.pixel(at)))
  }

  // That includes each cloud in a mask, whatever the images hold there.
  claim every at, verdict in result {
    if before.pixel(at).is_masked() or after.pixel(at).is_masked() { verdict == :cloudy }
  }

  // Where there's loss there was forest, and its leaves now take less of what's lit.
  claim every at, verdict in result {
    if verdict.is_loss() { @method.lost_leaves(before.pixel(at), after.pixel(at)) }
  }

  // No pixel that can be trusted is set aside, unless it's too dark to judge, or to show that what
  // it seems to have lost is more than its leeway.
  claim every at, verdict in result {
    if @method.can_judge(before.pixel(at)) and @method.can_judge(after.pixel(at)) {
      not verdict.is_set_aside()
        or (verdict == :dark and @method.doubts_loss(before.pixel(at), after.pixel(at)))
    }
  }

  var verdicts = List.filled(before.count, Verdict.no_data)
  doubtful = @sift(before, after, edit verdicts)

  // It's quicker to fit a few more pixels than to pick out nearly all of them.
  if doubtful.size > before.count / 4 * 3 {
    @fit_all(before, after, edit verdicts)
  } else {
    @fit_some(before, after, doubtful, edit verdicts)
  }

  verdicts
}

fn Sieve.fit_all(self, before: Pixels, after: Pixels, edit verdicts: [Verdict]) {
  claim every at, verdict in verdicts {
    verdict == @method.verdict(before.pixel(at), after.pixel(at))
  }

  for start in 0..verdicts.size by batch_size {
    end = min(start + batch_size, verdicts.size)
    verdicts[start..end].copy_from(
      @method.compare(before.batch(start, end), after.batch(start, end))
    )
  }
}

// Fits the pixels at these positions, and leaves the others alone.
fn Sieve.fit_some(
  self,
  before: Pixels,
  after: Pixels,
  positions: [Size],
  edit verdicts: [Verdict],
) {
  claim every at, verdict in verdicts {
    verdict == @method.verdict(before.pixel(at), after.pixel(at))
      or (verdict == old verdicts[at] and not positions.has(at))
  }

  spec sifted = verdicts
  for start in 0..positions.size by batch_size {
    batch = positions[start..min(start + batch_size, positions.size)]
    (first, second) = (before.pick(batch), after.pick(batch))
    judged = @method.compare(first.batch(0, batch.size), second.batch(0, batch.size))

    for i, pixel in batch {
      invariant every at, verdict in verdicts {
        verdict == @method.verdict(before.pixel(at), after.pixel(at))
          or (verdict == sifted[at] and every j in 0..start + i { positions[j] != at })
      }

      verdicts[pixel] = judged[i]
    }
  }
}

// Settles what it can, and returns the other pixels.
simd fn Sieve.sift(self, before: Pixels, after: Pixels, edit verdicts: [Verdict]) -> List<Size> {
  proved require verdicts.size == before.count
  claim every at, verdict in verdicts { result.has(at) or @is_judged(before, after, at, verdict) }

  simd512.enable()

  var doubtful = List<Size>()
  for group in 0..verdicts.size / group_size {
    invariant every at in 0..group * group_size {
      doubtful.has(at) or @is_judged(before, after, at, verdicts[at])
    }

    start = group * group_size
    rest = @sift_group(before, after, start, edit verdicts[start..start + group_size])
    list_pixels(rest, start, edit doubtful)
  }

  for pixel in verdicts.size / group_size * group_size..verdicts.size {
    invariant every at in 0..pixel {
      doubtful.has(at) or @is_judged(before, after, at, verdicts[at])
    }

    doubtful.push(pixel)
  }

  doubtful
}

// Returns a mask of the pixels that it couldn't settle.
inline fn Sieve.sift_group(
  self,
  before: Pixels,
  after: Pixels,
  start: Size,
  edit settled: [Verdict],
) -> u32 {
  require settled.size == group_size
  proved require start % group_size == 0, start + group_size <= before.count
  claim every k in 0..group_size {
    has_bit(result, k) or @is_judged(before, after, start + k, settled[k])
  }

  cloud_level = @method.limits.cloud_level
  (gaps_before, clouds_before) = obscured(before, start, cloud_level)
  (gaps_after, clouds_after) = obscured(after, start, cloud_level)
  clouds = clouds_before | clouds_after
  hidden = gaps_before | gaps_after | clouds
  prove every k in 0..group_size {
    has_bit(clouds, k)
      == (@method.sees_cloud(before.pixel(start + k)) or @method.sees_cloud(after.pixel(start + k)))
  }

  prove every k in 0..group_size {
    has_bit(hidden, k)
      == not (@method.can_see(before.pixel(start + k)) and @method.can_see(after.pixel(start + k)))
  }

  var intact: u32 = 0, not_forest: u32 = 0
  if hidden != whole_group and @estimator.is_useful() {
    (intact, not_forest) = @settle(@estimator.fit(before, start), @estimator.fit(after, start))
  }

  prove every k in 0..group_size {
    if has_bit(intact, k) {
      @estimate(before, after, start + k) == :intact
    } else if has_bit(not_forest, k) {
      @estimate(before, after, start + k) == :not_forest
    } else {
      true
    }
  }

  for k in 0..group_size {
    seen: Verdict = if has_bit(intact, k) { :intact } else { :not_forest }
    unseen: Verdict = if has_bit(clouds, k) { :cloudy } else { :no_data }
    settled[k] = if has_bit(hidden, k) { unseen } else { seen }
  }

  ~(hidden | intact | not_forest)
}

// Adds the position of each pixel in `mask`, which is for the group at `start`.
inline fn list_pixels(mask: u32, start: Size, edit positions: List<Size>) {
  claim every at in old positions { positions.has(at) }
  claim every at in start..start + group_size {
    if has_bit(mask, at - start) { positions.has(at) }
  }

  var rest = u64(mask)
  while rest != 0 {
    invariant every k in 0..group_size {
      if has_bit(mask, k) { (rest >> k) & 1 == 1 or positions.has(start + k) }
    }

    positions.push(start + masks.first_set_bit(rest))
    rest = masks.clear_first_set_bit(rest)
  }
}

// A mask has a bit for each pixel of a group.
const whole_group: u32 = 0xffff_ffff

inline fn has_bit(mask: u32, k: masks.Lane32) -> Bool {
  claim result == ((u64(mask) >> k) & 1 == 1)

  mask & (u32(1) << k) != 0
}

// The least of the first `count` ranks, with some of their bits flipped.
spec fn least_rank(samples: [Sample], count: Int, flipped: u16) -> u16 {
  claim every i in 0..count {
    count > samples.size or result <= samples[i].rank() ^ flipped
  }

  claim if 0 < count <= samples.size {
    any i in 0..count { result == samples[i].rank() ^ flipped }
  }

  if not (0 < count <= samples.size) { return u16.max_value() }
  min(least_rank(samples, count - 1, flipped), samples[count - 1].rank() ^ flipped)
}

proof fn least_ranks_tell(pixel: Pixel, bias: u16, cloud_level: bands.Level) {
  require pixel.samples.size > 0, every sample in pixel.samples { sample.bias == bias }

  spec count = pixel.samples.size
  claim pixel.lacks_data()
    == (pixel.no_data is some(level)
      and u16.of(level + bias) is some(rank)
      and least_rank(pixel.samples, count, rank) == 0)
  claim pixel.is_bright(cloud_level) == (least_rank(pixel.samples, count, 0) > cloud_level + bias)
}

// Returns masks of the pixels that lack data, and of those that are cloudy.
inline fn obscured(pixels: Pixels, start: Size, cloud_level: bands.Level) -> (u32, u32) {
  claim every k in 0..group_size { has_bit(result.0, k) == pixels.pixel(start + k).lacks_data() }
  claim every k in 0..group_size {
    has_bit(result.1, k) == pixels.pixel(start + k).is_cloudy(cloud_level)
  }

  missing = if pixels.no_data is some(level) { u16.of(level + i32(pixels.bias)) } else { none }
  rank_if_missing = missing else 0
  var darkest = [u16.max_value(); group_size], mismatch = [u16.max_value(); group_size]
  for band in 0..pixels.band_count {
    invariant every k in 0..group_size {
      darkest[k] == least_rank(pixels.pixel(start + k).samples, band, 0)
        and mismatch[k] == least_rank(pixels.pixel(start + k).samples, band, rank_if_missing)
    }

    part = pixels.band(band, start, group_size)
    prove every k in 0..group_size { part.sample(k) == pixels.pixel(start + k).samples[band] }
    prove every k in 0..group_size { part.rank(k) == part.sample(k).rank() }
    for k in 0..group_size {
      darkest[k] = min(darkest[k], part.rank(k))
      mismatch[k] = min(mismatch[k], part.rank(k) ^ rank_if_missing)
    }
  }

  prove every k in 0..group_size {
    pixels.pixel(start + k).lacks_data() == (missing is not none and mismatch[k] == 0)
  } by {
    least_ranks_tell(pixels.pixel(start + k), pixels.bias, cloud_level)
  }

  prove every k in 0..group_size {
    pixels.pixel(start + k).is_bright(cloud_level) == (darkest[k] > cloud_level + pixels.bias)
  } by {
    least_ranks_tell(pixels.pixel(start + k), pixels.bias, cloud_level)
  }

  limit = cloud_level + i32(pixels.bias)
  highest_clear = u16(limit.clamp(0, 65_535))
  bright = if limit < 0 { whole_group } else { masks.bitmask_x32(k => darkest[k] > highest_clear) }
  mask = pixels.mask[start..start + group_size]
  gaps = if missing is none { 0 } else { masks.bitmask_x32(k => mismatch[k] == 0) }
  marked = masks.bitmask_x32(k => mask[k] != 0)
  marked_gaps = gaps & masks.bitmask_x32(k => mask[k] == pixels.gap_mark)
  (gaps, (marked & ~marked_gaps) | (bright & ~gaps))
}

// Returns masks of the pixels that are surely intact, and of those that surely weren't forest.
//
// If the leaves and the lit part are each off by at most `slack`, the cover is off by at most twice
// that over the lit part.
inline fn Sieve.settle(self, before: Estimates, after: Estimates) -> (u32, u32) {
  slack = 2.0 * @estimator.slack
  was_forest = masks.bitmask_x32(k => before.leaves[k] - slack >= @forest_cover * before.lit[k])
  was_open = masks.bitmask_x32(k => before.leaves[k] + slack < @forest_cover * before.lit[k])
  has_held = masks.bitmask_x32(k => {
    least_kept = (before.leaves[k] + slack) - @damage_drop * before.lit[k]
    least_kept * after.lit[k] < (after.leaves[k] - slack) * before.lit[k]
  })

  good = before.surely_good & after.surely_good
  (good & was_forest & has_held, good & was_open)
}
