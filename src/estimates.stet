// Estimates the mixtures of pixels that have both leaves and shade, as nearly all of a forest does.
//
// Only four subsets have both. Which of them is the best valid one shows in the signs of the fit
// with all four ingredients, so they take only a few operations together.
import masks
import ./geometry { Space }
import ./pixels { Pixels }
import ./screening { Limits }
import ./shares { max_rounding }
import ./solver { Projection }

pub const group_size = 32

pub type Estimator {
  projections: List<Projection<F32>>,  // one for each band
  // In the Space, leaves are at (1 / per_leaves, 0, 0), and dead wood has a z of 0.
  per_leaves: F32,
  wood: [F32; 2],
  soil: [F32; 3],
  // These turn a point's y and z into a fraction, in a fit with the other ingredient or without it.
  wood_with_soil: [F32; 2],
  wood_alone: F32,
  soil_with_wood: F32,
  soil_alone: [F32; 2],
  // The most that the leaves or the lit part can differ from the solver's shares, as fractions.
  pub readonly slack: F32,
  // A pixel that's within these is surely within the Limits.
  least_lit: F32,
  most_squared_distance: F32,
}

pub fn Estimator.new(space: Space, limits: Limits) -> Estimator {
  distance = min(F64(limits.max_error) * F64(space.origin.size).sqrt(), space.reach())
  float_error = space.float_error(F64(F32.epsilon()), distance)

  // An estimate and the solver each have their own float error, and a share is then rounded.
  moved = float_error.plain + float_error.total
  slack = moved / min(space.heights[0], space.heights[3]) + max_rounding

  // A squared distance is estimated as the difference between two large squares.
  in_squares = 2.0 * (space.longest_edge + distance) * float_error.plain
  (wood, soil) = (space.corners[1], space.corners[2])
  soil_squared = soil[1] * soil[1] + soil[2] * soil[2]
  Estimator {
    projections: solver.projections(space),
    per_leaves: F32(1.0 / space.corners[0][0]),
    wood: [F32(wood[0]), F32(wood[1])],
    soil: [F32(soil[0]), F32(soil[1]), F32(soil[2])],
    wood_with_soil: [F32(1.0 / wood[1]), F32(-soil[1] / (wood[1] * soil[2]))],
    wood_alone: F32(1.0 / wood[1]),
    soil_with_wood: F32(1.0 / soil[2]),
    soil_alone: [F32(soil[1] / soil_squared), F32(soil[2] / soil_squared)],
    slack: F32(slack),
    least_lit: F32(F64(1000 - limits.max_shade) / 1000.0 + slack),
    most_squared_distance: F32(max(distance - moved, 0.0).powi(2) - in_squares),
  }
}

// It isn't if the colors are so alike, or the largest error so small, that float error hides it.
pub inline fn Estimator.is_useful(self) -> Bool { @most_squared_distance > 0.0 }

// Fractions of each pixel of a group. They only mean anything where `surely_good` has its bit set,
// which says that the pixel has both leaves and shade, fits well and isn't dark.
pub data Estimates { leaves: [F32; group_size], lit: [F32; group_size], surely_good: u32 }

pub inline fn Estimator.fit(self, pixels: Pixels, start: Size) -> Estimates {
  var xs = zeros(), ys = zeros(), zs = zeros(), squares = zeros()
  for band, axis in @projections {
    part = pixels.band(band, start, group_size)
    for k in 0..group_size {
      offset = part.float_level(k) - axis.origin
      xs[k] = offset.mul_add(axis.x, xs[k])
      ys[k] = offset.mul_add(axis.y, ys[k])
      zs[k] = offset.mul_add(axis.z, zs[k])
      squares[k] = offset.mul_add(offset, squares[k])
    }
  }

  var leaves = zeros(), lit = zeros(), squared_distances = zeros()
  for k in 0..group_size {
    (x, y, z) = (xs[k], ys[k], zs[k])

    // If the fit with both wants less than none of one, the other is fitted without it.
    wood_with_soil = y.mul_add(@wood_with_soil[0], z * @wood_with_soil[1])
    soil_with_wood = z * @soil_with_wood
    soil_alone = y.mul_add(@soil_alone[0], z * @soil_alone[1])
    wood = at_least_none(if soil_with_wood < 0.0 { y * @wood_alone } else { wood_with_soil })
    soil = at_least_none(if wood_with_soil < 0.0 { soil_alone } else { soil_with_wood })
    leaves[k] = (-wood).mul_add(@wood[0], (-soil).mul_add(@soil[0], x)) * @per_leaves
    lit[k] = leaves[k] + wood + soil

    // The mixture is at right angles to what it leaves unexplained.
    (mixed_y, mixed_z) = (wood.mul_add(@wood[1], soil * @soil[1]), soil * @soil[2])
    squared_distances[k] =
      (-mixed_z).mul_add(mixed_z, (-mixed_y).mul_add(mixed_y, (-x).mul_add(x, squares[k])))
  }

  most_lit = 1.0 - @slack
  surely_good = masks.bitmask_x32(k => {
    (leaves[k] >= @slack)
      & (lit[k] >= @least_lit)
      & (lit[k] <= most_lit)
      & (squared_distances[k] <= @most_squared_distance)
  })

  Estimates { leaves, lit, surely_good }
}

inline fn at_least_none(fraction: F32) -> F32 {
  if fraction > 0.0 { fraction } else { 0.0 }
}

inline fn zeros() -> [F32; group_size] { [F32(0); group_size] }
