// Finds the mixture of the four ingredients that's nearest to each pixel.
//
// A pixel is first projected into the three dimensions that mixtures can reach. Each of the 15
// subsets of ingredients then costs nine multiply-adds, however many bands there are. Every loop
// over pixels here has no branches, so that it runs with one pixel in each vector lane.
part pixel_fit

import masks { Lane16 }
import cpu/simd512
import ./bands { Band, Sample, samples_at }
import ./colors { Colors }
import ./geometry { Form, Space }
import ./leeway { Leeway }
import ./shares { Shares }

// Each pixel's shares, and its fit error: the root mean square, over the bands, of the difference
// between the pixel and its best mixture, in image units.
pub data Fits { shares: List<Shares>, errors: List<F32> } where shares.size == errors.size

// A fit error is off by about the float's epsilon times the Space's thinness. Up to this
// limit, which is several times that of real reference colors, F32 is well within the tolerance of
// 0.1. Beyond it, the same code runs in F64, at half the speed.
const max_thinness_for_f32 = 200_000.0

// Adding up the bands in F32 can also move the largest fit errors by about 0.002 for each band.
const max_bands_for_f32 = 16

pub type Solver { pub readonly space: Space, pub readonly leeway: Leeway, precision: Precision }

type Precision = fast(Kernel<F32>) | precise(Kernel<F64>)

pub fn Solver.new(colors: Colors) -> Solver {
  space = Space.new(colors)
  is_f32_enough =
    space.thinness <= max_thinness_for_f32 and colors.band_count() <= max_bands_for_f32
  epsilon = if is_f32_enough { F64(F32.epsilon()) } else { F64.epsilon() }
  precision: Precision = if is_f32_enough {
    :fast(Kernel.new(space, epsilon))
  } else {
    :precise(Kernel.new(space, epsilon))
  }

  Solver { space, leeway: space.leeway(epsilon), precision }
}

// Vector loops take this many pixels at a time.
pub const group_size = 16

pub fn Solver.fit(self, bands: [Band], pixel_count: Size) -> Fits {
  require every band in bands { band.samples.size == 2 * pixel_count }
  claim result.shares.size == pixel_count

  // Each pixel gets its own fit, wherever it is and whatever its neighbors are.
  claim every pixel in 0..pixel_count {
    @fit_of(samples_at(bands, pixel)).matches(result.shares[pixel], result.errors[pixel])
  }

  padded_count = pixel_count.round_up(group_size)
  var shares = List.filled(padded_count, Shares.all_shade())
  var errors = List.filled(padded_count, F32(0))
  whole = pixel_count - pixel_count % group_size
  @fit_groups(bands, edit shares[..whole], edit errors[..whole])

  if whole < pixel_count {
    var padded = List.filled(bands.size, [u8(0); 2 * group_size])
    for i, band in bands {
      rest = band.samples[2 * whole..]
      padded[i][..rest.size].copy_from(rest)
    }

    var last_bands = List<Band>()
    for i, band in bands {
      invariant last_bands.size == i
      invariant every j in 0..i {
        last_bands[j].samples == padded[j][..] and last_bands[j].bias == bands[j].bias
      }

      last_bands.push(Band { samples: padded[i], bias: band.bias })
    }

    prove every pixel in whole..pixel_count {
      samples_at(last_bands, pixel - whole) == samples_at(bands, pixel)
    }

    @fit_groups(last_bands, edit shares[whole..], edit errors[whole..])
  }

  shares.truncate(pixel_count)
  errors.truncate(pixel_count)
  Fits { shares, errors }
}

fn Solver.fit_groups(self, bands: [Band], edit shares: [Shares], edit errors: [F32]) {
  proved require shares.size % group_size == 0
  proved require every band in bands { band.samples.size >= 2 * shares.size }
  claim errors.size == shares.size
  claim every pixel in 0..shares.size {
    @fit_of(samples_at(bands, pixel)).matches(shares[pixel], errors[pixel])
  }

  match @precision {
    :fast(kernel) => kernel.fit_groups(bands, edit shares, edit errors)
    :precise(kernel) => kernel.fit_groups(bands, edit shares, edit errors)
  }
}

type Kernel<T: Float + Ordered> {
  projections: List<Projection<T>>,  // one for each band
  forms: [[Form<T>; 3]; 16],  // for each subset, whose index has a bit for each of its members
  clearance: T,  // a fraction of leaves or shade that's too large to be float error,
  squared_reach: T,  // in a pixel whose squared distance from its mixture is at most this
}

// One band's part of the Space: its origin, and its component of each axis.
pub data Projection<T: Float> { origin: T, x: T, y: T, z: T }

pub fn projections<T: Float>(space: Space) -> List<Projection<T>> {
  List.filled_by(space.origin.size, band => Projection {
    origin: T(space.origin[band]),
    x: T(space.axes[0][band]),
    y: T(space.axes[1][band]),
    z: T(space.axes[2][band]),
  })
}

fn Kernel.new<T: Float + Ordered>(space: Space, epsilon: F64) -> Kernel<T> {
  var forms = [[Form<T> { x: 0.0, y: 0.0, z: 0.0, constant: 0.0 }; 3]; 16]
  for subset in 1..16 {
    forms[subset] = space.forms([0, 1, 2, 3].filter(member => (subset >> member) & 1 == 1))
  }

  reach = space.reach()
  clearance =
    4.0 * space.float_error(epsilon, reach).total / min(space.heights[0], space.heights[3])
  Kernel {
    projections: projections<T>(space),
    forms,
    clearance: T(clearance),
    squared_reach: T(reach * reach),
  }
}

simd fn Kernel.fit_groups(self, bands: [Band], edit shares: [Shares], edit errors: [F32]) {
  require bands.size == @projections.size, errors.size == shares.size
  proved require shares.size % group_size == 0
  proved require every band in bands { band.samples.size >= 2 * shares.size }
  claim every pixel in 0..shares.size {
    @fit_of(samples_at(bands, pixel)).matches(shares[pixel], errors[pixel])
  }

  simd512.enable()

  per_band = 1.0 / T(bands.size)
  for group in 0..shares.size / group_size {
    invariant every pixel in 0..group * group_size {
      @fit_of(samples_at(bands, pixel)).matches(shares[pixel], errors[pixel])
    }

    first = group * group_size

    // A border that has no data repeats one pixel.
    if first > 0 and repeats_last_pixel(bands, first) {
      (same_shares, same_error) = (shares[first - 1], errors[first - 1])
      shares.chunk(group, group_size).fill(same_shares)
      errors.chunk(group, group_size).fill(same_error)
      continue
    }

    points = @project(bands, first)
    unexplained = @unexplained(bands, first, points)
    best = @nearest(points)
    edit group_shares = shares[first..first + group_size]
    for k in 0..group_size {
      group_shares[k] =
        Shares.rounded(F32(best.leaves[k]), F32(best.dead_wood[k]), F32(best.soil[k]))
    }

    edit group_errors = errors[first..first + group_size]
    for k in 0..group_size {
      group_errors[k] = F32((unexplained[k] + best.squared_distance[k]) * per_band).sqrt()
    }
  }
}

inline fn Kernel.project(self, bands: [Band], first: Size) -> Points<T> {
  require bands.size == @projections.size
  proved require every band in bands { band.samples.size >= 2 * (first + group_size) }
  claim every k in 0..group_size {
    identical(result.lane(k), @point_of(samples_at(bands, first + k), bands.size))
  }

  var xs = [T(0); group_size], ys = [T(0); group_size], zs = [T(0); group_size]
  for band, axis in @projections {
    invariant every k in 0..group_size {
      identical(
        Point { x: xs[k], y: ys[k], z: zs[k] },
        @point_of(samples_at(bands, first + k), band),
      )
    }

    part = bands[band].part(first, group_size)
    for k in 0..group_size {
      offset = T(part.level(k)) - axis.origin
      xs[k] = offset.mul_add(axis.x, xs[k])
      ys[k] = offset.mul_add(axis.y, ys[k])
      zs[k] = offset.mul_add(axis.z, zs[k])
    }
  }

  Points { x: xs, y: ys, z: zs }
}

// This is the squared error that no mixture can explain. Subtracting the projection's squared
// length from the pixel's would save this pass, but in F32 would lose a small error entirely.
inline fn Kernel.unexplained(
  self,
  bands: [Band],
  first: Size,
  points: Points<T>,
) -> [T; group_size] {
  require bands.size == @projections.size
  proved require every band in bands { band.samples.size >= 2 * (first + group_size) }
  claim every k in 0..group_size {
    identical(result[k], @unexplained_of(samples_at(bands, first + k), points.lane(k), bands.size))
  }

  var squares = [T(0); group_size]
  for band, axis in @projections {
    invariant every k in 0..group_size {
      identical(squares[k], @unexplained_of(samples_at(bands, first + k), points.lane(k), band))
    }

    part = bands[band].part(first, group_size)
    for k in 0..group_size {
      (x, y, z) = (points.x[k], points.y[k], points.z[k])
      rest = x.mul_add(axis.x, y.mul_add(axis.y, z.mul_add(axis.z, axis.origin))) - T(part.level(k))
      squares[k] = rest.mul_add(rest, squares[k])
    }
  }

  squares
}

// Whether every pixel of the group that begins at `first` is the same as the one before it.
inline fn repeats_last_pixel(bands: [Band], first: Size) -> Bool {
  claim if result {
    every pixel in first..first + group_size {
      samples_at(bands, pixel) == samples_at(bands, first - 1)
    }
  }

  for i, band in bands {
    invariant every earlier in bands[..i] {
      every pixel in first..first + group_size {
        earlier.sample(pixel) == earlier.sample(first - 1)
      }
    }

    part = band.part(first - 1, group_size + 1)
    var differences: u32 = 0
    for k in 0..group_size {
      prove if part.rank(k) == part.rank(k + 1) { part.sample(k) == part.sample(k + 1) }
      differences |= if part.rank(k) == part.rank(k + 1) { 0 } else { u32(1) << k }
    }

    if differences != 0 { return false }
  }

  true
}

// A pixel's place in the Space.
data Point<T: Float> { x: T, y: T, z: T }

// Fractions of a pixel, of which shade takes the rest, and how far they are from a point.
data Mixture<T: Float> {
  leaves: T,
  dead_wood: T,
  soil: T,
  squared_distance: T,
  clearance: T,  // the least fraction of leaves or of shade in any fit that was tried, valid or not
}

// Each of these types has a vector for each field, with a lane for each pixel of a group.
data Points<T: Float> { x: [T; group_size], y: [T; group_size], z: [T; group_size] }

data Mixtures<T: Float> {
  leaves: [T; group_size],
  dead_wood: [T; group_size],
  soil: [T; group_size],
  squared_distance: [T; group_size],
  clearance: [T; group_size],
}

inline fn Points.lane(self, k: Lane16) -> Point<T> { Point { x: @x[k], y: @y[k], z: @z[k] } }

inline fn Mixtures.lane(self, k: Lane16) -> Mixture<T> {
  Mixture {
    leaves: @leaves[k],
    dead_wood: @dead_wood[k],
    soil: @soil[k],
    squared_distance: @squared_distance[k],
    clearance: @clearance[k],
  }
}

inline fn Mixtures.set_lane(edit self, k: Lane16, mixture: Mixture<T>) {
  @leaves[k] = mixture.leaves
  @dead_wood[k] = mixture.dead_wood
  @soil[k] = mixture.soil
  @squared_distance[k] = mixture.squared_distance
  @clearance[k] = mixture.clearance
}

inline fn Mixtures.untried<T: Float>() -> Mixtures<T> {
  (zeros, infinite) = ([T(0); group_size], [T(F32.infinity()); group_size])
  Mixtures {
    leaves: zeros,
    dead_wood: zeros,
    soil: zeros,
    squared_distance: infinite,
    clearance: infinite,
  }
}

// Nearly all of a forest has both leaves and shade, so the four subsets that have both are tried
// first. If each of them wants clearly more than none of both, then so does the best mixture, and
// every other subset is worse by more than float error could hide. So this always agrees with
// `try_every_subset`.
inline fn Kernel.nearest(self, points: Points<T>) -> Mixtures<T> {
  claim every k in 0..group_size { identical(result.lane(k), @nearest_to(points.lane(k))) }

  best = @try_four_subsets(points)
  var doubts: u32 = 0
  for k in 0..group_size {
    invariant if doubts == 0 {
      every j in 0..k { @is_sure(best.lane(j)) }
    }

    doubts |= if @is_sure(best.lane(k)) { 0 } else { u32(1) << k }
  }

  if doubts == 0 { return best }

  // A pixel that's sure keeps its mixture, so that none depends on its neighbors.
  var full = @try_every_subset(points)
  for k in 0..group_size {
    full.set_lane(k, either(@is_sure(best.lane(k)), best.lane(k), full.lane(k)))
  }

  full
}

inline fn Kernel.is_sure(self, best_of_four: Mixture<T>) -> Bool {
  (best_of_four.clearance >= @clearance) & (best_of_four.squared_distance <= @squared_reach)
}

inline fn Kernel.try_four_subsets(self, points: Points<T>) -> Mixtures<T> {
  claim every k in 0..group_size { identical(result.lane(k), @best_of_four(points.lane(k))) }

  var best = Mixtures.untried<T>()
  @try_subset(points, [0, 3], edit best)
  @try_subset(points, [0, 1, 3], edit best)
  @try_subset(points, [0, 2, 3], edit best)
  @try_subset(points, [0, 1, 2, 3], edit best)
  best
}

// The smallest come first, so that a tie goes to the one with fewer ingredients. A single
// ingredient is always valid. The calls are written out so that each is compiled for its own
// members.
inline fn Kernel.try_every_subset(self, points: Points<T>) -> Mixtures<T> {
  claim every k in 0..group_size { identical(result.lane(k), @best_of_all(points.lane(k))) }

  var best = Mixtures.untried<T>()
  @try_subset(points, [0], edit best)
  @try_subset(points, [1], edit best)
  @try_subset(points, [2], edit best)
  @try_subset(points, [3], edit best)
  @try_subset(points, [0, 1], edit best)
  @try_subset(points, [0, 2], edit best)
  @try_subset(points, [0, 3], edit best)
  @try_subset(points, [1, 2], edit best)
  @try_subset(points, [1, 3], edit best)
  @try_subset(points, [2, 3], edit best)
  @try_subset(points, [0, 1, 2], edit best)
  @try_subset(points, [0, 1, 3], edit best)
  @try_subset(points, [0, 2, 3], edit best)
  @try_subset(points, [1, 2, 3], edit best)
  @try_subset(points, [0, 1, 2, 3], edit best)
  best
}

// An Ingredient's position.
type Member = Int where 0 <= it < 4

// Replaces each of `best` if these ingredients come nearer, with no negative fraction.
inline fn Kernel.try_subset<T: Float + Ordered, n>(
  self,
  points: Points<T>,
  members: [Member; n],
  edit best: Mixtures<T>,
) {
  claim every k in 0..group_size {
    identical(best.lane(k), @tried(points.lane(k), members, (old best).lane(k)))
  }

  for k in 0..group_size {
    best.set_lane(k, @tried(points.lane(k), members, best.lane(k)))
  }
}

inline fn Kernel.tried<T: Float + Ordered, n>(
  self,
  point: Point<T>,
  members: [Member; n],
  best: Mixture<T>,
) -> Mixture<T> {
  var subset = 0
  for i in 0..n { subset |= 1 << members[i] }

  Point { x, y, z } = point
  var fractions = [T(0); 4], rest = T(1), squared_distance = T(0), is_valid = true
  for i in 0..3 {
    form = @forms[subset][i]
    value = x.mul_add(form.x, y.mul_add(form.y, z.mul_add(form.z, form.constant)))
    if i < n - 1 {
      fractions[members[i]] = value
      rest -= value
      is_valid &= value >= 0.0
    } else {
      squared_distance = value.mul_add(value, squared_distance)
    }
  }

  fractions[members[n - 1]] = rest
  is_better = is_valid & (rest >= 0.0) & (squared_distance < best.squared_distance)
  fit = Mixture {
    leaves: fractions[0],
    dead_wood: fractions[1],
    soil: fractions[2],
    squared_distance,
    clearance: best.clearance,
  }

  Mixture {
    ..either(is_better, fit, best),
    clearance: lesser(best.clearance, lesser(fractions[0], fractions[3])),
  }
}

// This chooses a field at a time, which needs no branch.
inline fn either<T: Float>(is_first: Bool, first: Mixture<T>, second: Mixture<T>) -> Mixture<T> {
  Mixture {
    leaves: if is_first { first.leaves } else { second.leaves },
    dead_wood: if is_first { first.dead_wood } else { second.dead_wood },
    soil: if is_first { first.soil } else { second.soil },
    squared_distance: if is_first { first.squared_distance } else { second.squared_distance },
    clearance: if is_first { first.clearance } else { second.clearance },
  }
}

// Unlike `min`, this is one instruction, since it makes no promise about NaN.
inline fn lesser<T: Float + Ordered>(a: T, b: T) -> T {
  if a < b { a } else { b }
}
