// Compares two dates, a pixel at a time.
//
// The measure is leaf cover: the leaves' thousandths of the part of a pixel that isn't shade.
// Logging replaces leaves with dead wood and soil, while the sun's angle only changes the shade.
import ./screening { Limits, Quality, Scene }
import ./shares { Shares }
import ./solver { Solver }

// Saved maps hold each case's position.
pub type Verdict = no_data | intact | damaged | cleared | not_forest | cloudy | bad_fit | dark

pub fn Verdict.is_loss(self) -> Bool { self is :damaged | :cleared }

pub fn Verdict.was_forest(self) -> Bool { self is :intact | :damaged | :cleared }

pub type Cover = i32 where 0 <= it <= 1000
pub type CoverDrop = i32 where 1 <= it <= 1000

pub data Thresholds {
  forest_cover: Cover,     // Forest has at least this cover on the first date.
  damage_drop: CoverDrop,  // It's damaged if its cover falls by at least this much,
  cleared_cover: Cover,    // and cleared if that leaves it with less than this.
}

// All that's needed to compare two scenes.
pub data Method { solver: Solver, limits: Limits, thresholds: Thresholds }

// Whether a pixel is there, has no cloud, and has a fit that's within the limit.
spec fn Method.can_trust(self, scene: Scene, pixel: Int, fits: solver.Fits) -> Bool {
  not scene.lacks_data(pixel)
    and not scene.is_cloudy(pixel, @limits.cloud_level)
    and fits.errors[pixel] <= @limits.max_error
}

spec fn lost_leaves(before: Shares, after: Shares, forest_cover: Cover) -> Bool {
  before.leaves * 1000 >= forest_cover * before.lit()
    and after.leaves * before.lit() < before.leaves * after.lit()
}

pub fn Method.compare(self, before: Scene, after: Scene) -> List<Verdict> {
  require before.pixel_count() == after.pixel_count()
  claim result.size == before.pixel_count()

  spec first = @solver.fit(before.bands, before.pixel_count())
  spec second = @solver.fit(after.bands, after.pixel_count())

  // A cloudy or badly fitting pixel, on either date, is never reported as forest loss.
  claim every pixel, verdict in result {
    if verdict.is_loss() {
      @can_trust(before, pixel, first) and @can_trust(after, pixel, second)
    }
  }

  // Where there's loss there was forest, and its leaves now take less of what's lit.
  claim every pixel, verdict in result {
    if verdict.is_loss() {
      lost_leaves(first.shares[pixel], second.shares[pixel], @thresholds.forest_cover)
    }
  }

  // No other pixel is set aside, unless it's too dark.
  claim every pixel, verdict in result {
    if @can_trust(before, pixel, first)
        and @can_trust(after, pixel, second)
        and max(first.shares[pixel].shade, second.shares[pixel].shade) <= @limits.max_shade {
      verdict == classify(first.shares[pixel], second.shares[pixel], @thresholds)
    }
  }

  judge_all(before.read(@solver, @limits), after.read(@solver, @limits), @thresholds)
}

simd fn judge_all(
  before: screening.Readings,
  after: screening.Readings,
  thresholds: Thresholds,
) -> List<Verdict> {
  require before.shares.size == after.shares.size

  var verdicts = List.filled(before.shares.size, Verdict.no_data)
  for pixel in 0..verdicts.size {
    verdicts[pixel] = classify(before.shares[pixel], after.shares[pixel], thresholds)
  }

  // Merged with the loop above, this leaves that one's arithmetic scalar.
  for pixel in 0..verdicts.size {
    verdicts[pixel] = judge(before.qualities[pixel], after.qualities[pixel], verdicts[pixel])
  }

  verdicts
}

// A change only stands if the pixel is good on both dates.
inline fn judge(before: Quality, after: Quality, change: Verdict) -> Verdict {
  claim if before == :good and after == :good { result == change } else { not result.was_forest() }

  if before == :no_data or after == :no_data {
    :no_data
  } else if before == :cloudy or after == :cloudy {
    :cloudy
  } else if before == :bad_fit or after == :bad_fit {
    :bad_fit
  } else if before == :dark or after == :dark {
    :dark
  } else {
    change
  }
}

// Covers are fractions, so they're compared by multiplying across, which is exact.
inline fn classify(before: Shares, after: Shares, thresholds: Thresholds) -> Verdict {
  (leaves_before, lit_before) = (i32(before.leaves), i32(before.lit()))
  (leaves_after, lit_after) = (i32(after.leaves), i32(after.lit()))
  drop = leaves_before * lit_after - leaves_after * lit_before

  was_forest = leaves_before * 1000 >= thresholds.forest_cover * lit_before
  has_fallen = drop * 1000 >= thresholds.damage_drop * lit_before * lit_after
  is_bare = leaves_after * 1000 < thresholds.cleared_cover * lit_after
  if not was_forest {
    :not_forest
  } else if not has_fallen {
    :intact
  } else if is_bare {
    :cleared
  } else {
    :damaged
  }
}
