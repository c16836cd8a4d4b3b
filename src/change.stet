// Compares two dates, a pixel at a time.
//
// The measure is leaf cover: the leaves' thousandths of the part of a pixel that isn't shade.
// Logging replaces leaves with dead wood and soil, while the sun's angle only changes the shade.
//
// A fall in cover has to get past two doubts to be loss (leeway.stet explains the terms). If
// rounding the shares could undo it, it's too slight to be a change, so it's intact. If only the
// leeway could, the images are too coarse or too dim to tell, so it's dark.
import ./leeway { Leeway }
import ./screening { Limits, Pixel, Quality, Batch }
import ./shares { Shares }
import ./solver { Solver }

// Saved maps hold each case's position.
pub type Verdict = no_data | intact | damaged | cleared | not_forest | cloudy | bad_fit | dark

pub fn Verdict.is_loss(self) -> Bool { self is :damaged | :cleared }

pub fn Verdict.was_forest(self) -> Bool { self is :intact | :damaged | :cleared }

pub spec fn Verdict.is_set_aside(self) -> Bool { self is :no_data | :cloudy | :bad_fit | :dark }

pub type Cover = i32 where 0 <= it <= 1000
pub type CoverDrop = i32 where 1 <= it <= 1000

pub data Thresholds {
  forest_cover: Cover,     // Forest has at least this cover on the first date.
  damage_drop: CoverDrop,  // It's damaged if its cover falls by at least this much,
  cleared_cover: Cover,    // and cleared if that leaves it with less than this.
}

// All that's needed to compare two dates' pixels.
pub data Method { solver: Solver, limits: Limits, thresholds: Thresholds }

// The README's table, for one pixel.
pub spec fn Method.verdict(self, before: Pixel, after: Pixel) -> Verdict {
  opaque

  (first, second) = (before.quality(@solver, @limits), after.quality(@solver, @limits))
  if first == :cloudy or second == :cloudy { return :cloudy }
  if first == :no_data or second == :no_data { return :no_data }
  if first == :bad_fit or second == :bad_fit { return :bad_fit }
  if first == :dark or second == :dark { return :dark }
  change_of(@shares_of(before), @shares_of(after), @thresholds, @solver.leeway)
}

pub spec fn Method.shares_of(self, pixel: Pixel) -> Shares { @solver.fit_of(pixel.samples).shares }

spec fn change_of(
  before: Shares,
  after: Shares,
  thresholds: Thresholds,
  leeway: Leeway,
) -> Verdict {
  (lit_before, lit_after) = (1000 - before.shade, 1000 - after.shade)
  fall = 1000 * (before.leaves * lit_after - after.leaves * lit_before)
  if 1000 * before.leaves < thresholds.forest_cover * lit_before { return :not_forest }
  if fall < thresholds.damage_drop * lit_before * lit_after { return :intact }
  if rounding_undoes_fall(before, after) { return :intact }
  if leeway_undoes_fall(before, after, leeway) { return :dark }
  if 1000 * after.leaves < thresholds.cleared_cover * lit_after { :cleared } else { :damaged }
}

// Whether moving each date's leaves and lit part by a thousandth could leave no fall in cover.
spec fn rounding_undoes_fall(before: Shares, after: Shares) -> Bool {
  (lit_before, lit_after) = (1000 - before.shade, 1000 - after.shade)
  (before.leaves - 1) * (lit_after - 1) <= (after.leaves + 1) * (lit_before + 1)
}

// Whether the least cover that the first date could have is at most the greatest that the second
// could.
spec fn leeway_undoes_fall(before: Shares, after: Shares, leeway: Leeway) -> Bool {
  (least_leaves, least_bare) = (10 * before.leaves - leeway.leaves, 10 * after.bare() - leeway.bare)
  (most_leaves, most_bare) = (10 * after.leaves + leeway.leaves, 10 * before.bare() + leeway.bare)
  least_leaves <= 0 or least_bare <= 0 or least_leaves * least_bare <= most_leaves * most_bare
}

pub spec fn Method.sees_cloud(self, pixel: Pixel) -> Bool { pixel.is_cloudy(@limits.cloud_level) }

// Whether a pixel is there, and has no cloud.
pub spec fn Method.can_see(self, pixel: Pixel) -> Bool {
  not pixel.lacks_data() and not pixel.is_cloudy(@limits.cloud_level)
}

// Whether it also has a fit that's within the limit.
pub spec fn Method.can_trust(self, pixel: Pixel) -> Bool {
  @can_see(pixel) and @solver.fit_of(pixel.samples).error <= @limits.max_error
}

// Whether it also isn't too dark.
pub spec fn Method.can_judge(self, pixel: Pixel) -> Bool {
  @can_trust(pixel) and @shares_of(pixel).shade <= @limits.max_shade
}

// Whether there was forest, and its leaves now take less of what's lit.
pub spec fn Method.lost_leaves(self, before: Pixel, after: Pixel) -> Bool {
  (was, now) = (@shares_of(before), @shares_of(after))
  was.leaves * 1000 >= @thresholds.forest_cover * was.lit()
    and now.leaves * was.lit() < was.leaves * now.lit()
}

// Whether it seems to have lost leaves, but its leeway could explain that.
pub spec fn Method.doubts_loss(self, before: Pixel, after: Pixel) -> Bool {
  @lost_leaves(before, after)
    and leeway_undoes_fall(@shares_of(before), @shares_of(after), @solver.leeway)
}

// What the table can't do, whatever its limits are.
pub proof fn table_is_safe(method: Method, before: Pixel, after: Pixel) {
  about method.verdict(before, after)
  spec verdict = method.verdict(before, after)
  claim if verdict.is_loss() { method.can_trust(before) and method.can_trust(after) }
  claim if verdict.is_loss() { method.lost_leaves(before, after) }
  claim (verdict == :cloudy) == (method.sees_cloud(before) or method.sees_cloud(after))
  claim if before.is_masked() or after.is_masked() { verdict == :cloudy }
  claim if method.can_judge(before) and method.can_judge(after) {
    not verdict.is_set_aside() or (verdict == :dark and method.doubts_loss(before, after))
  } else {
    verdict.is_set_aside()
  }
}

// Whether shares are within a thousandth of those of a pixel whose cover is `part / whole`.
spec fn could_have_cover(shares: Shares, part: Int, whole: Int) -> Bool {
  (shares.leaves - 1) * whole <= part * (shares.lit() + 1)
    and part * (shares.lit() - 1) <= (shares.leaves + 1) * whole
}

// If one cover could explain both dates' shares, there's no loss, whatever the light and the
// limits.
//
// This is for the first doubt, and `quantized_levels_are_not_loss` is for the second. Neither
// follows from the other, since a leeway may be far more than a thousandth, or less. This one also
// holds whatever the leeway is, while that one is only as good as the leeway, whose size is only
// tested.
pub proof fn rounded_shares_are_not_loss(
  method: Method,
  before: Pixel,
  after: Pixel,
  part: Int,
  whole: Int,
) {
  require 0 <= part <= whole, whole > 0
  require could_have_cover(method.shares_of(before), part, whole)
  require could_have_cover(method.shares_of(after), part, whole)
  claim not method.verdict(before, after).is_loss()
}

// What a pixel really holds, in parts of any size: `per_unit` of them make a ten-thousandth.
pub spec data Truth { leaves: Int, bare: Int }

spec fn is_within(shares: Shares, leeway: Leeway, truth: Truth, per_unit: Int) -> Bool {
  truth.leaves >= 0
    and truth.bare >= 0
    and (10 * shares.leaves - leeway.leaves) * per_unit <= truth.leaves
    and truth.leaves <= (10 * shares.leaves + leeway.leaves) * per_unit
    and (10 * shares.bare() - leeway.bare) * per_unit <= truth.bare
    and truth.bare <= (10 * shares.bare() + leeway.bare) * per_unit
}

// If the true cover didn't fall, and the shares are within their leeway of the truth, there's no
// loss, whatever the light and the limits.
pub proof fn quantized_levels_are_not_loss(
  method: Method,
  before: Pixel,
  after: Pixel,
  was: Truth,
  now: Truth,
  per_unit: Int,
) {
  require per_unit > 0, now.leaves * (was.leaves + was.bare) >= was.leaves * (now.leaves + now.bare)
  require is_within(method.shares_of(before), method.solver.leeway, was, per_unit)
  require is_within(method.shares_of(after), method.solver.leeway, now, per_unit)
  claim not method.verdict(before, after).is_loss()

  spec leeway = method.solver.leeway
  spec (first, second) = (method.shares_of(before), method.shares_of(after))
  spec least_leaves = max(10 * first.leaves - leeway.leaves, 0)
  spec least_bare = max(10 * second.bare() - leeway.bare, 0)
  spec most_leaves = 10 * second.leaves + leeway.leaves
  spec most_bare = 10 * first.bare() + leeway.bare
  prove (least_leaves * per_unit) * (least_bare * per_unit) <= was.leaves * now.bare

  // This is the true cover not falling, and the steps around it are the leeway.
  prove was.leaves * now.bare <= now.leaves * was.bare
  prove now.leaves * was.bare <= (most_leaves * per_unit) * (most_bare * per_unit)
  prove least_leaves * least_bare <= most_leaves * most_bare
}

// Whether forest's cover fell by the limit, and neither date is too shaded, at the default limits
// or stricter ones.
spec fn is_usual_loss(before: Shares, after: Shares, thresholds: Thresholds) -> Bool {
  before.shade <= 850
    and after.shade <= 850
    and thresholds.damage_drop >= 100
    and 1000 * before.leaves >= thresholds.forest_cover * before.lit()
    and 1000 * (before.leaves * after.lit() - after.leaves * before.lit())
      >= thresholds.damage_drop * before.lit() * after.lit()
}

// The first doubt never applies to such a loss, though the second may.
pub proof fn usual_loss_is_never_intact(
  before: Shares,
  after: Shares,
  thresholds: Thresholds,
  leeway: Leeway,
) {
  require is_usual_loss(before, after, thresholds)
  claim change_of(before, after, thresholds, leeway) is :damaged | :cleared | :dark
}

// Neither doubt does, if the leeway is as small as that of 16-bit colors like the demo's.
pub proof fn small_leeway_hides_no_usual_loss(
  before: Shares,
  after: Shares,
  thresholds: Thresholds,
  leeway: Leeway,
) {
  require is_usual_loss(before, after, thresholds), leeway.leaves <= 20, leeway.bare <= 20
  claim change_of(before, after, thresholds, leeway).is_loss()
}

pub fn Method.compare(self, before: Batch, after: Batch) -> List<Verdict> {
  require before.pixel_count() == after.pixel_count()
  claim result.size == before.pixel_count()
  claim every at, verdict in result { verdict == @verdict(before.pixel(at), after.pixel(at)) }

  (first, second) = (before.read(@solver, @limits), after.read(@solver, @limits))
  judge_all(first, second, @thresholds, @solver.leeway)
}

simd fn judge_all(
  before: screening.Readings,
  after: screening.Readings,
  thresholds: Thresholds,
  leeway: Leeway,
) -> List<Verdict> {
  require before.shares.size == after.shares.size

  var verdicts = List.filled(before.shares.size, Verdict.no_data)
  for pixel in 0..verdicts.size {
    verdicts[pixel] = classify(before.shares[pixel], after.shares[pixel], thresholds, leeway)
  }

  // Merged with the loop above, this leaves that one's arithmetic scalar.
  for pixel in 0..verdicts.size {
    verdicts[pixel] = judge(before.qualities[pixel], after.qualities[pixel], verdicts[pixel])
  }

  verdicts
}

// A change only stands if the pixel is good on both dates.
inline fn judge(before: Quality, after: Quality, change: Verdict) -> Verdict {
  claim if before == :good and after == :good { result == change } else { not result.was_forest() }

  // A cloud comes first, since it needs its margin even if the other date has a gap there.
  if before == :cloudy or after == :cloudy {
    :cloudy
  } else if before == :no_data or after == :no_data {
    :no_data
  } else if before == :bad_fit or after == :bad_fit {
    :bad_fit
  } else if before == :dark or after == :dark {
    :dark
  } else {
    change
  }
}

// Covers are fractions, so they're compared by multiplying across, which is exact.
inline fn classify(
  before: Shares,
  after: Shares,
  thresholds: Thresholds,
  leeway: Leeway,
) -> Verdict {
  claim result == change_of(before, after, thresholds, leeway)

  (leaves_before, lit_before) = (i32(before.leaves), i32(before.lit()))
  (leaves_after, lit_after) = (i32(after.leaves), i32(after.lit()))
  drop = leaves_before * lit_after - leaves_after * lit_before

  was_forest = leaves_before * 1000 >= thresholds.forest_cover * lit_before
  has_fallen = drop * 1000 >= thresholds.damage_drop * lit_before * lit_after
  is_a_change = has_fallen & is_beyond_share_rounding(before, after)
  is_certain = is_beyond_leeway(before, after, leeway)
  is_cleared = leaves_after * 1000 < thresholds.cleared_cover * lit_after
  if not was_forest {
    :not_forest
  } else if not is_a_change {
    :intact
  } else if not is_certain {
    :dark
  } else if is_cleared {
    :cleared
  } else {
    :damaged
  }
}

// Whether the cover still fell if each date's leaves and lit part are off by a thousandth.
inline fn is_beyond_share_rounding(before: Shares, after: Shares) -> Bool {
  (least_leaves_before, most_lit_before) = (i32(before.leaves) - 1, i32(before.lit()) + 1)
  (most_leaves_after, least_lit_after) = (i32(after.leaves) + 1, i32(after.lit()) - 1)
  least_leaves_before * least_lit_after > most_leaves_after * most_lit_before
}

// Whether the cover still fell if each date's leaves and bare part are off by their leeway.
inline fn is_beyond_leeway(before: Shares, after: Shares, leeway: Leeway) -> Bool {
  least_leaves_before = max(10 * i32(before.leaves) - leeway.leaves, 0)
  most_bare_before = 10 * i32(before.bare()) + leeway.bare
  most_leaves_after = 10 * i32(after.leaves) + leeway.leaves
  least_bare_after = 10 * i32(after.bare()) - leeway.bare
  least_leaves_before * least_bare_after > most_leaves_after * most_bare_before
}
