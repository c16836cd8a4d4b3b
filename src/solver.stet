// Finds the mixture of the four ingredients that's nearest to each pixel.
//
// A pixel is first projected into the three dimensions that mixtures can reach. Each of the 15
// subsets of ingredients then costs nine multiply-adds, however many bands there are. Every loop
// over pixels here has no branches, so that it runs with one pixel in each vector lane.
import cpu/simd512
import ./colors { Colors }
import ./geometry { Form, Space }
import ./shares { Shares }

// One band's levels, for a run of pixels.
pub type Band = List<F32>

// Each pixel's shares, and its fit error: the root mean square, over the bands, of the difference
// between the pixel and its best mixture, in image units.
pub data Fits { shares: List<Shares>, errors: List<F32> } where shares.size == errors.size

// Rounding moves a fit error by about the float's epsilon times the Space's thinness. Up to this
// limit, which is several times that of real reference colors, F32 is well within the tolerance of
// 0.1. Beyond it, the same code runs in F64, at half the speed.
const max_thinness_for_f32 = 200_000.0

pub type Solver = fast(Kernel<F32>) | precise(Kernel<F64>)

pub fn Solver.new(colors: Colors) -> Solver {
  space = Space.new(colors)
  if space.thinness <= max_thinness_for_f32 {
    :fast(Kernel.new(space))
  } else {
    :precise(Kernel.new(space))
  }
}

pub fn Solver.fit(self, bands: [Band], pixel_count: Size) -> Fits {
  require every band in bands { band.size == pixel_count }
  claim result.shares.size == pixel_count

  var shares = List.filled(pixel_count, Shares.all_shade())
  var errors = List.filled(pixel_count, F32(0))
  for start in 0..pixel_count by tile_size {
    end = min(start + tile_size, pixel_count)
    match self {
      :fast(kernel) =>
        kernel.fit_tile(bands, start, edit shares[start..end], edit errors[start..end])
      :precise(kernel) =>
        kernel.fit_tile(bands, start, edit shares[start..end], edit errors[start..end])
    }
  }

  Fits { shares, errors }
}

pub type Kernel<T: Float + Ordered> {
  projections: List<Projection<T>>,  // one for each band
  forms: [[Form<T>; 3]; 16],  // for each subset, whose index has a bit for each of its members
}

// One band's part of the Space: its origin, and its component of each axis.
data Projection<T: Float> { origin: T, x: T, y: T, z: T }

fn Kernel.new<T: Float + Ordered>(space: Space) -> Kernel<T> {
  projections = List.filled_by(space.origin.size, band => Projection {
    origin: T(space.origin[band]),
    x: T(space.axes[0][band]),
    y: T(space.axes[1][band]),
    z: T(space.axes[2][band]),
  })

  var forms = [[Form<T> { x: 0.0, y: 0.0, z: 0.0, constant: 0.0 }; 3]; 16]
  for subset in 1..16 {
    forms[subset] = space.forms([0, 1, 2, 3].filter(member => (subset >> member) & 1 == 1))
  }

  Kernel { projections, forms }
}

// Pixels are fitted this many at a time, so that their scratch space stays in the fastest cache.
const tile_size = 512

simd fn Kernel.fit_tile(
  self,
  bands: [Band],
  start: Size,
  edit shares: [Shares],
  edit errors: [F32],
) {
  require bands.size == @projections.size, shares.size <= tile_size, errors.size == shares.size

  simd512.enable()

  count = shares.size
  var xs = [T(0); tile_size], ys = [T(0); tile_size], zs = [T(0); tile_size]
  for band, axis in @projections {
    levels = bands[band][start..start + count]
    for i in 0..count {
      offset = T(levels[i]) - axis.origin
      xs[i] = offset.mul_add(axis.x, xs[i])
      ys[i] = offset.mul_add(axis.y, ys[i])
      zs[i] = offset.mul_add(axis.z, zs[i])
    }
  }

  // This is the squared error that no mixture can explain. Subtracting the projection's squared
  // length from the pixel's would save this pass, but in F32 would lose a small error entirely.
  var unexplained = [T(0); tile_size]
  for band, axis in @projections {
    levels = bands[band][start..start + count]
    for i in 0..count {
      rest = xs[i].mul_add(axis.x, ys[i].mul_add(axis.y, zs[i].mul_add(axis.z, axis.origin)))
        - T(levels[i])
      unexplained[i] = rest.mul_add(rest, unexplained[i])
    }
  }

  per_band = 1.0 / T(bands.size)
  for i in 0..count {
    best = @nearest(Point { x: xs[i], y: ys[i], z: zs[i] })
    shares[i] = Shares.rounded(F32(best.leaves), F32(best.dead_wood), F32(best.soil))
    errors[i] = F32((unexplained[i] + best.squared_distance) * per_band).sqrt()
  }
}

data Point<T: Float> { x: T, y: T, z: T }

// Fractions of a pixel, of which shade takes the rest, and how far they are from a Point.
data Mixture<T: Float> { leaves: T, dead_wood: T, soil: T, squared_distance: T }

// Tries every subset, smallest first, so that a tie goes to the one with fewer ingredients. A
// single ingredient is always valid. The calls are written out so that each is compiled for its own
// members.
inline fn Kernel.nearest(self, point: Point<T>) -> Mixture<T> {
  var best = Mixture { leaves: 0.0, dead_wood: 0.0, soil: 0.0, squared_distance: T(F32.infinity()) }
  @try_subset(point, [0], edit best)
  @try_subset(point, [1], edit best)
  @try_subset(point, [2], edit best)
  @try_subset(point, [3], edit best)
  @try_subset(point, [0, 1], edit best)
  @try_subset(point, [0, 2], edit best)
  @try_subset(point, [0, 3], edit best)
  @try_subset(point, [1, 2], edit best)
  @try_subset(point, [1, 3], edit best)
  @try_subset(point, [2, 3], edit best)
  @try_subset(point, [0, 1, 2], edit best)
  @try_subset(point, [0, 1, 3], edit best)
  @try_subset(point, [0, 2, 3], edit best)
  @try_subset(point, [1, 2, 3], edit best)
  @try_subset(point, [0, 1, 2, 3], edit best)
  best
}

// Replaces `best` if these ingredients come nearer, with no negative fraction.
inline fn Kernel.try_subset<T: Float + Ordered, n>(
  self,
  point: Point<T>,
  members: [Int; n],
  edit best: Mixture<T>,
) {
  var subset = 0
  for k in 0..n { subset |= 1 << members[k] }

  var fractions = [T(0); 4], rest = T(1), squared_distance = T(0), is_valid = true
  for k in 0..3 {
    form = @forms[subset][k]
    value = point.x.mul_add(form.x, point.y.mul_add(form.y, point.z.mul_add(form.z, form.constant)))
    if k < n - 1 {
      fractions[members[k]] = value
      rest -= value
      is_valid &= value >= 0.0
    } else {
      squared_distance = value.mul_add(value, squared_distance)
    }
  }

  fractions[members[n - 1]] = rest
  is_better = is_valid & (rest >= 0.0) & (squared_distance < best.squared_distance)
  candidate = Mixture {
    leaves: fractions[0],
    dead_wood: fractions[1],
    soil: fractions[2],
    squared_distance,
  }

  best = if is_better { candidate } else { best }
}
