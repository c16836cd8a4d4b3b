// Finds the mixture of the four ingredients that's nearest to each pixel.
//
// A pixel is first projected into the three dimensions that mixtures can reach. Each of the 15
// subsets of ingredients then costs nine multiply-adds, however many bands there are. Every loop
// over pixels here has no branches, so that it runs with one pixel in each vector lane.
import cpu/simd512
import ./bands { Band }
import ./colors { Colors }
import ./geometry { Form, Space }
import ./shares { Shares }

// Each pixel's shares, and its fit error: the root mean square, over the bands, of the difference
// between the pixel and its best mixture, in image units.
pub data Fits { shares: List<Shares>, errors: List<F32> } where shares.size == errors.size

// Rounding moves a fit error by about the float's epsilon times the Space's thinness. Up to this
// limit, which is several times that of real reference colors, F32 is well within the tolerance of
// 0.1. Beyond it, the same code runs in F64, at half the speed.
const max_thinness_for_f32 = 200_000.0

pub type Solver { pub readonly space: Space, precision: Precision }

type Precision = fast(Kernel<F32>) | precise(Kernel<F64>)

pub fn Solver.new(colors: Colors) -> Solver {
  space = Space.new(colors)
  precision: Precision = if space.thinness <= max_thinness_for_f32 {
    :fast(Kernel.new(space, F64(F32.epsilon())))
  } else {
    :precise(Kernel.new(space, F64.epsilon()))
  }

  Solver { space, precision }
}

// Vector loops take this many pixels at a time.
pub const group_size = 16

pub fn Solver.fit(self, bands: [Band], pixel_count: Size) -> Fits {
  require every band in bands { band.samples.size == 2 * pixel_count }
  claim result.shares.size == pixel_count

  padded_count = pixel_count.round_up(group_size)
  var shares = List.filled(padded_count, Shares.all_shade())
  var errors = List.filled(padded_count, F32(0))
  whole = pixel_count - pixel_count % group_size
  @fit_groups(bands, edit shares[..whole], edit errors[..whole])

  if whole < pixel_count {
    var padded = List.filled(bands.size, [u8(0); 2 * group_size])
    for i, band in bands {
      rest = band.samples[2 * whole..]
      padded[i][..rest.size].copy_from(rest)
    }

    var last_bands = List<Band>()
    for i, band in bands {
      last_bands.push(Band { samples: padded[i], bias: band.bias })
    }

    @fit_groups(last_bands, edit shares[whole..], edit errors[whole..])
  }

  shares.truncate(pixel_count)
  errors.truncate(pixel_count)
  Fits { shares, errors }
}

fn Solver.fit_groups(self, bands: [Band], edit shares: [Shares], edit errors: [F32]) {
  match @precision {
    :fast(kernel) => kernel.fit_groups(bands, edit shares, edit errors)
    :precise(kernel) => kernel.fit_groups(bands, edit shares, edit errors)
  }
}

type Kernel<T: Float + Ordered> {
  projections: List<Projection<T>>,  // one for each band
  forms: [[Form<T>; 3]; 16],  // for each subset, whose index has a bit for each of its members
  clearance: T,  // a fraction of leaves or shade that's too large to be rounding,
  squared_reach: T,  // in a pixel whose squared distance from its mixture is at most this
}

// One band's part of the Space: its origin, and its component of each axis.
pub data Projection<T: Float> { origin: T, x: T, y: T, z: T }

pub fn projections<T: Float>(space: Space) -> List<Projection<T>> {
  List.filled_by(space.origin.size, band => Projection {
    origin: T(space.origin[band]),
    x: T(space.axes[0][band]),
    y: T(space.axes[1][band]),
    z: T(space.axes[2][band]),
  })
}

fn Kernel.new<T: Float + Ordered>(space: Space, epsilon: F64) -> Kernel<T> {
  var forms = [[Form<T> { x: 0.0, y: 0.0, z: 0.0, constant: 0.0 }; 3]; 16]
  for subset in 1..16 {
    forms[subset] = space.forms([0, 1, 2, 3].filter(member => (subset >> member) & 1 == 1))
  }

  reach = space.reach()
  clearance = 4.0 * space.rounding(epsilon, reach).total / min(space.heights[0], space.heights[3])
  Kernel {
    projections: projections<T>(space),
    forms,
    clearance: T(clearance),
    squared_reach: T(reach * reach),
  }
}

simd fn Kernel.fit_groups(self, bands: [Band], edit shares: [Shares], edit errors: [F32]) {
  require bands.size == @projections.size, errors.size == shares.size

  simd512.enable()

  per_band = 1.0 / T(bands.size)
  for group in 0..shares.size / group_size {
    first = group * group_size

    // A border that has no data repeats one pixel.
    if first > 0 and repeats_last_pixel(bands, first) {
      (same_shares, same_error) = (shares[first - 1], errors[first - 1])
      shares.chunk(group, group_size).fill(same_shares)
      errors.chunk(group, group_size).fill(same_error)
      continue
    }

    var xs = [T(0); group_size], ys = [T(0); group_size], zs = [T(0); group_size]
    for band, axis in @projections {
      part = bands[band].part(first, group_size)
      for k in 0..group_size {
        offset = T(part.float_level(k)) - axis.origin
        xs[k] = offset.mul_add(axis.x, xs[k])
        ys[k] = offset.mul_add(axis.y, ys[k])
        zs[k] = offset.mul_add(axis.z, zs[k])
      }
    }

    // This is the squared error that no mixture can explain. Subtracting the projection's squared
    // length from the pixel's would save this pass, but in F32 would lose a small error entirely.
    var unexplained = [T(0); group_size]
    for band, axis in @projections {
      part = bands[band].part(first, group_size)
      for k in 0..group_size {
        rest = xs[k].mul_add(axis.x, ys[k].mul_add(axis.y, zs[k].mul_add(axis.z, axis.origin)))
          - T(part.float_level(k))
        unexplained[k] = rest.mul_add(rest, unexplained[k])
      }
    }

    best = @nearest(Points { x: xs, y: ys, z: zs })
    edit group_shares = shares[first..first + group_size]
    for k in 0..group_size {
      group_shares[k] =
        Shares.rounded(F32(best.leaves[k]), F32(best.dead_wood[k]), F32(best.soil[k]))
    }

    edit group_errors = errors[first..first + group_size]
    for k in 0..group_size {
      group_errors[k] = F32((unexplained[k] + best.squared_distance[k]) * per_band).sqrt()
    }
  }
}

// Whether every pixel of the group that begins at `first` is the same as the one before it.
inline fn repeats_last_pixel(bands: [Band], first: Size) -> Bool {
  for band in bands {
    part = band.part(first - 1, group_size + 1)
    var differences: u32 = 0
    for k in 0..group_size {
      differences |= if part.rank(k) == part.rank(k + 1) { 0 } else { u32(1) << k }
    }

    if differences != 0 { return false }
  }

  true
}

// Each of these types has a vector for each field, with a lane for each pixel of a group.
data Points<T: Float> { x: [T; group_size], y: [T; group_size], z: [T; group_size] }

// Fractions of a pixel, of which shade takes the rest, and how far they are from a point.
data Mixtures<T: Float> {
  leaves: [T; group_size],
  dead_wood: [T; group_size],
  soil: [T; group_size],
  squared_distance: [T; group_size],
  // The least fraction of leaves or of shade in any fit that was tried, valid or not.
  clearance: [T; group_size],
}

inline fn Mixtures.untried<T: Float>() -> Mixtures<T> {
  (zeros, infinite) = ([T(0); group_size], [T(F32.infinity()); group_size])
  Mixtures {
    leaves: zeros,
    dead_wood: zeros,
    soil: zeros,
    squared_distance: infinite,
    clearance: infinite,
  }
}

// Nearly all of a forest has both leaves and shade, so the four subsets that have both are tried
// first. If each of them wants clearly more than none of both, then so does the best mixture, and
// every other subset is worse by more than rounding could hide. So this always agrees with
// `try_every_subset`.
inline fn Kernel.nearest(self, points: Points<T>) -> Mixtures<T> {
  var best = Mixtures.untried<T>()
  @try_subset(points, [0, 3], edit best)
  @try_subset(points, [0, 1, 3], edit best)
  @try_subset(points, [0, 2, 3], edit best)
  @try_subset(points, [0, 1, 2, 3], edit best)

  var doubts: u32 = 0
  for k in 0..group_size {
    is_sure = (best.clearance[k] >= @clearance) & (best.squared_distance[k] <= @squared_reach)
    doubts |= if is_sure { 0 } else { u32(1) << k }
  }

  if doubts == 0 { best } else { @try_every_subset(points) }
}

// The smallest come first, so that a tie goes to the one with fewer ingredients. A single
// ingredient is always valid. The calls are written out so that each is compiled for its own
// members.
inline fn Kernel.try_every_subset(self, points: Points<T>) -> Mixtures<T> {
  var best = Mixtures.untried<T>()
  @try_subset(points, [0], edit best)
  @try_subset(points, [1], edit best)
  @try_subset(points, [2], edit best)
  @try_subset(points, [3], edit best)
  @try_subset(points, [0, 1], edit best)
  @try_subset(points, [0, 2], edit best)
  @try_subset(points, [0, 3], edit best)
  @try_subset(points, [1, 2], edit best)
  @try_subset(points, [1, 3], edit best)
  @try_subset(points, [2, 3], edit best)
  @try_subset(points, [0, 1, 2], edit best)
  @try_subset(points, [0, 1, 3], edit best)
  @try_subset(points, [0, 2, 3], edit best)
  @try_subset(points, [1, 2, 3], edit best)
  @try_subset(points, [0, 1, 2, 3], edit best)
  best
}

// Replaces each of `best` if these ingredients come nearer, with no negative fraction.
inline fn Kernel.try_subset<T: Float + Ordered, n>(
  self,
  points: Points<T>,
  members: [Int; n],
  edit best: Mixtures<T>,
) {
  var subset = 0
  for i in 0..n { subset |= 1 << members[i] }

  forms = @forms[subset]
  for k in 0..group_size {
    (x, y, z) = (points.x[k], points.y[k], points.z[k])
    var fractions = [T(0); 4], rest = T(1), squared_distance = T(0), is_valid = true
    for i in 0..3 {
      form = forms[i]
      value = x.mul_add(form.x, y.mul_add(form.y, z.mul_add(form.z, form.constant)))
      if i < n - 1 {
        fractions[members[i]] = value
        rest -= value
        is_valid &= value >= 0.0
      } else {
        squared_distance = value.mul_add(value, squared_distance)
      }
    }

    fractions[members[n - 1]] = rest
    is_better = is_valid & (rest >= 0.0) & (squared_distance < best.squared_distance[k])
    best.leaves[k] = if is_better { fractions[0] } else { best.leaves[k] }
    best.dead_wood[k] = if is_better { fractions[1] } else { best.dead_wood[k] }
    best.soil[k] = if is_better { fractions[2] } else { best.soil[k] }
    best.squared_distance[k] = if is_better { squared_distance } else { best.squared_distance[k] }
    best.clearance[k] = lesser(best.clearance[k], lesser(fractions[0], fractions[3]))
  }
}

// Unlike `min`, this is one instruction, since it makes no promise about NaN.
inline fn lesser<T: Float + Ordered>(a: T, b: T) -> T {
  if a < b { a } else { b }
}
