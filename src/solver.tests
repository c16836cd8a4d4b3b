import random
import ./hard_cases {
  Palette, any_colors, any_scale, inner_point, pixel_at, point_at, point_outside, tied_point,
}
import ./plain { fit_error, plain_fit }
import ./samples { colors_by, landsat, mixture }

const tolerance = 0.1  // in image units

fn fit_pixels(colors: Colors, pixels: [List<Int>]) -> Fits {
  strip = samples.stored(pixels)
  Solver.new(colors).fit(strip.batch(0, strip.count).bands, strip.count)
}

// Also checks that the shares belong to that error: rounding them moves no band by more than two
// thousandths of the colors' range.
fn expect_plain_errors(colors: Colors, pixels: [List<Int>]) {
  fits = fit_pixels(colors, pixels)
  rounding = 0.002 * (colors.highest() - colors.lowest())
  for i, pixel in pixels {
    levels = pixel.map(level => F64(level))
    best = plain_fit(colors, levels)
    expect F64(fits.errors[i]).is_near(best.error, tolerance)

    fractions = shares.in_order(fits.shares[i]).map(share => F64(share) / 1000.0)
    expect fit_error(colors, levels, fractions) <= best.error + rounding + tolerance
  }
}

test "an exact mixture of any subset is recovered" {
  (leaves, dead_wood, soil) = each(
    (1000, 0, 0),
    (0, 1000, 0),
    (0, 0, 1000),
    (0, 0, 0),
    (700, 300, 0),
    (600, 0, 400),
    (550, 0, 0),
    (0, 100, 900),
    (0, 250, 0),
    (0, 0, 800),
    (500, 300, 200),
    (400, 100, 0),
    (400, 0, 50),
    (0, 300, 300),
    (380, 90, 40),
  )
  fits = fit_pixels(landsat(), [mixture(leaves, dead_wood, soil)])
  expect shares.in_order(fits.shares[0]).map(share => Int(share))
    == [leaves, dead_wood, soil, 1000 - leaves - dead_wood - soil]
  expect fits.errors[0] <= 0.5
}

test "a pixel that's darker than shade is all shade, with the difference as its error" {
  fits = fit_pixels(landsat(), [[-30, -30, -30, -30, -30, -30]])
  expect fits.shares[0] == Shares.all_shade()
  expect fits.errors[0].is_near(30.0, 0.01)
}

test "shares and errors match the plain version's, in whole groups and in the last one" {
  var rng = random.new(1)
  colors = landsat()
  pixels = List.filled_by(16 * group_size + 37, _ => {
    mixture(rng.between(-300, 900), rng.between(-300, 700), rng.between(-300, 700))
      .map(level => level + rng.between(-100, 100))
  })

  expect_plain_errors(colors, pixels)

  fits = fit_pixels(colors, pixels)
  for i, pixel in pixels {
    best = plain_fit(colors, pixel.map(level => F64(level)))
    for k, share in shares.in_order(fits.shares[i]) {
      expect F64(share).is_near(1000.0 * best.fractions[k], 1.5)
    }
  }
}

test "errors match the plain version's for any colors and pixels" (
  levels: [[u16; 5]; 4],
  pixels: [[u16; 5]; 4],
) {
  colors = colors_by(i => levels[i].map(level => F64(level)))
  expect_plain_errors(
    colors,
    pixels.map(pixel => pixel.map(level => Int(level))),
  ) catch geometry.TooAlike(_) {}
}

// The colors lie within `spread` of a line, so a small spread makes a needle of a tetrahedron.
test "errors match the plain version's for many bands, and for colors that are alike" (seed: u32) {
  var rng = random.new(seed)
  band_count = [3, 4, 7, 13, 240][rng.below(5)]
  spread = [3, 100, 5_000, 30_000, 65_000][rng.below(5)]
  lowest = [-32_768, 0][rng.below(2)]
  direction = List.filled_by(band_count, _ => rng.below(65_536 - spread))
  colors = colors_by(_ => {
    scale = rng.float()
    direction.map(step => F64(lowest) + scale * F64(step) + F64(rng.below(spread)))
  })

  near = List.filled_by(3, _ => {
    (a, b, part) = (colors.levels[rng.below(4)], colors.levels[rng.below(4)], rng.float())
    List.filled_by(band_count, band => (part * a[band] + (1.0 - part) * b[band]).to_int() else 0)
  })

  far = List.filled_by(band_count, _ => lowest + rng.below(65_536))
  expect_plain_errors(colors, near + [far]) catch geometry.TooAlike(_) {}
}

test "a pixel's fit doesn't depend on its neighbors, even if they repeat it" (seed: u32) {
  var rng = random.new(seed)
  var pixel = mixture(450, 30, 20), pixels = List<List<Int>>()
  for _ in 0..4 * group_size + 3 {
    if rng.chance(0.04) { pixel[rng.below(6)] += rng.between(-300, 300) }
    pixels.push(pixel)
  }

  fits = fit_pixels(landsat(), pixels)
  for i in 0..pixels.size {
    if i > 0 and pixels[i] == pixels[i - 1] {
      expect (fits.shares[i], fits.errors[i]) == (fits.shares[i - 1], fits.errors[i - 1])
    } else {
      alone = fit_pixels(landsat(), pixels[i..i + 1])
      expect (fits.shares[i], fits.errors[i]) == (alone.shares[0], alone.errors[0])
    }
  }
}

// Most of the points are close to an edge or a face, where subsets nearly tie.
fn expect_same_as_every_subset<T: Float + Ordered>(
  kernel: Kernel<T>,
  space: Space,
  edit rng: random.Rng,
) {
  fractions = List.filled_by(3, _ => (rng.float() - 0.2) * [1.0, 0.5, 0.01, 1e-5][rng.below(4)])
  var point = [T(0); 3]
  for axis in 0..3 {
    for i, fraction in fractions { point[axis] += T(fraction * space.corners[i][axis]) }
  }

  points = Points {
    x: [point[0]; group_size],
    y: [point[1]; group_size],
    z: [point[2]; group_size],
  }

  (quick, full) = (kernel.nearest(points), kernel.try_every_subset(points))
  expect Mixtures { ..quick, clearance: full.clearance } == full
}

test "trying four subsets first changes no answer" (seed: u32) {
  var rng = random.new(seed)
  var colors = landsat()
  if rng.chance(0.5) {
    spread = [30, 1_000, 30_000][rng.below(3)]
    colors = colors_by(_ => List.filled_by(6, _ => F64(rng.below(spread))))
  }

  space = Space.new(colors) catch _ { return }
  solver = Solver.new(colors)
  for _ in 0..40 {
    match solver.precision {
      :fast(kernel) => expect_same_as_every_subset(kernel, space, edit rng)
      :precise(kernel) => expect_same_as_every_subset(kernel, space, edit rng)
    }
  }
}

// How far the F32 kernel puts each of a group's mixtures from the plain version's, as a part of
// what `Space.float_error` allows. Returns the largest.
fn part_of_bound_used(
  colors: Colors,
  pixels: [List<Int>],
  bound: fn(geometry.FloatError) -> F64,
) -> F64 {
  (space, strip, epsilon) = (Space.new(colors), samples.stored(pixels), F64(F32.epsilon()))
  kernel = Kernel.new<F32>(space, epsilon)
  found = kernel.try_every_subset(kernel.project(strip.batch(0, group_size).bands, 0))

  var most = 0.0
  for k in 0..group_size {
    best = plain_fit(colors, pixels[k].map(level => F64(level)))
    [leaves, dead_wood, soil, _] = best.fractions
    [x, y, z] = point_at(space, [
      F64(found.leaves[k]) - leaves,
      F64(found.dead_wood[k]) - dead_wood,
      F64(found.soil[k]) - soil,
    ])
    allowed = bound(space.float_error(epsilon, best.error * F64(colors.band_count()).sqrt()))
    most = max(most, (x * x + y * y + z * z).sqrt() / allowed)
  }

  most
}

// A search can't find the very worst pixel. So these two ask for room to spare, and fail long
// before the bounds are too small. They still pass on 40,000 pixels of each palette.
test "float error moves a mixture by far less than its bound" {
  palette = each(Palette.all)
  var rng = random.new(1)
  for _ in 0..20 {
    colors = any_colors(palette, edit rng)
    space = Space.new(colors)
    pixels = List.filled_by(group_size, _ => pixel_at(space, inner_point(space, edit rng)))
    expect part_of_bound_used(colors, pixels, error => error.plain) <= 1.0 / 64.0
  }
}

test "a near tie that goes the wrong way moves a mixture by far less than its bound" {
  palette = each(Palette.all)
  var rng = random.new(1)
  for _ in 0..40 {
    colors = any_colors(palette, edit rng)
    space = Space.new(colors)
    pixels =
      List.filled_by(group_size, _ => pixel_at(space, tied_point(space, space.reach(), edit rng)))
    expect part_of_bound_used(colors, pixels, error => error.total) <= 1.0 / 7.0
  }
}

// The points have next to no leaves, or next to no shade, and lie outside the other two faces by
// up to 3,000 times the reach. The subsets that are skipped then nearly tie with the four.
fn expect_same_near_the_clearance<T: Float + Ordered>(
  kernel: Kernel<T>,
  space: Space,
  edit rng: random.Rng,
) {
  var xs = [T(0); group_size], ys = xs, zs = xs
  for k in 0..group_size {
    (little, other) = (any_scale(1e-7, 1e-1, edit rng), 0.1 + 0.8 * rng.float())
    leaves = if rng.chance(0.5) { little } else { 1.0 - other - little }
    distance = any_scale(0.03, 3_000.0, edit rng).abs() * space.reach()
    point = if rng.chance(0.5) {
      point_outside(space, [leaves, 0.0, other], 1, distance)
    } else {
      point_outside(space, [leaves, other, 0.0], 2, distance)
    }

    (xs[k], ys[k], zs[k]) = (T(point[0]), T(point[1]), T(point[2]))
  }

  points = Points { x: xs, y: ys, z: zs }
  (quick, full) = (kernel.nearest(points), kernel.try_every_subset(points))
  expect Mixtures { ..quick, clearance: full.clearance } == full
}

test "four subsets are only enough where the others are clearly worse" {
  palette = each(Palette.all)
  var rng = random.new(1)
  for _ in 0..10 {
    solver = Solver.new(any_colors(palette, edit rng))
    for _ in 0..30 {
      match solver.precision {
        :fast(kernel) => expect_same_near_the_clearance(kernel, solver.space, edit rng)
        :precise(kernel) => expect_same_near_the_clearance(kernel, solver.space, edit rng)
      }
    }
  }
}

// Each band is half a level off, or nearly, and some of the pixels are outside the tetrahedron.
test "shares are within their leeway of those of any levels that quantize to the pixel's" (
  seed: u32,
) {
  var rng = random.new(seed)
  colors = if rng.chance(0.5) {
    hard_cases.coarse_colors(edit rng)
  } else {
    any_colors(Palette.all[rng.below(Palette.all.size)], edit rng)
  }

  solver = Solver.new(colors)
  var fractions = [0.8, 0.3, 0.3]
  for edit fraction in fractions { fraction *= rng.float() - 0.1 }
  pixel = pixel_at(solver.space, point_at(solver.space, fractions))
  shares = fit_pixels(colors, [pixel]).shares[0]

  // These are the corners that move the leaves and the bare part the most, if no share is 0.
  inside = solver.space.forms<F64>([0, 1, 2, 3])
  for (first, end) in [(0, 1), (1, 3)] {
    slopes = projections<F64>(solver.space).map(axis => {
      inside[first..end].map(form => form.x * axis.x + form.y * axis.y + form.z * axis.z).sum()
    })

    for step in [-0.5, 0.5] {
      levels =
        List.filled_by(pixel.size, i => F64(pixel[i]) + if slopes[i] < 0.0 { -step } else { step })
      truth = plain_fit(colors, levels).fractions.map(fraction => 10_000.0 * fraction)
      expect truth[0].is_near(10.0 * F64(shares.leaves), F64(solver.leeway.leaves))
      expect (truth[1] + truth[2]).is_near(10.0 * F64(shares.bare()), F64(solver.leeway.bare))
    }
  }
}

test "the leeway is half a level in each band, and the rounding of the shares" {
  colors =
    Colors.parse("i,a,b,c,d\nleaves,100,0,0,0\ndead_wood,0,30,0,0\nsoil,0,0,40,0\nshade,0,0,0,0")

  // The levels move a pixel by 1, and F32s by 0.035. The leaves are 100 from the other colors, and
  // the two edges are 24 apart. So these are 103.5 + 5.1 and 431.3 + 10.2, rounded up.
  expect Solver.new(colors).leeway == Leeway { leaves: 109, bare: 442 }
}

test "real colors get the fast kernel" { expect Solver.new(landsat()).precision is :fast(_) }

test "errors match the plain version's for a needle of a tetrahedron, which F32 gets wrong" {
  colors = Colors.parse(
    "i,a,b,c,d,e\nleaves,0,0,0,0,0\ndead_wood,0,0,1,1,2\nsoil,2075,0,0,1,0\nshade,0,0,0,0,19824"
  )
  expect_plain_errors(colors, [[1, 0, 1, 1, 0], [0, 0, 0, 0, 19_830]])
}

test "a very bright pixel's error matches the plain version's, in 425 bands" {
  colors =
    colors_by(i => List.filled_by(425, band => if i < 3 and band == i { 2000.0 } else { 0.0 }))
  expect_plain_errors(colors, [List.filled(425, 53_500)])
}

// Each band then adds the same amount to the squared error, so that its float error doesn't cancel.
test "errors match the plain version's for flat pixels that are far from the colors" {
  band_count = each(3, 8, 16, 17, 32, 64, 128, 240, 425, 1000)
  var rng = random.new(1)
  colors = colors_by(_ => List.filled_by(band_count, band => if band < 3 {
    2000.0 * rng.float()
  } else {
    0.0
  }))

  pixels = List.filled_by(64, _ => List.filled(band_count, rng.between(40_000, 65_535)))
  expect_plain_errors(colors, pixels)
}
