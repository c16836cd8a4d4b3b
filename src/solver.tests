import random
import ./colors { Level }
import ./plain { fit_error, plain_fit }
import ./samples { landsat, mixture }

const tolerance = 0.1  // in image units

fn fit_pixels(colors: Colors, pixels: [List<Int>]) -> Fits {
  bands = List.filled_by(colors.band_count(), band => pixels.map(pixel => F32(pixel[band])))
  Solver.new(colors).fit(bands, pixels.size)
}

// Also checks that the shares belong to that error: rounding them moves no band by more than two
// thousandths of the colors' range.
fn expect_plain_errors(colors: Colors, pixels: [List<Int>]) {
  fits = fit_pixels(colors, pixels)
  rounding = 0.002 * (colors.highest() - colors.lowest())
  for i, pixel in pixels {
    levels = pixel.map(level => F64(level))
    best = plain_fit(colors, levels)
    expect F64(fits.errors[i]).is_near(best.error, tolerance)

    fractions = fits.shares[i].in_order().map(share => F64(share) / 1000.0)
    expect fit_error(colors, levels, fractions) <= best.error + rounding + tolerance
  }
}

test "an exact mixture of any subset is recovered" {
  (leaves, dead_wood, soil) = each(
    (1000, 0, 0),
    (0, 1000, 0),
    (0, 0, 1000),
    (0, 0, 0),
    (700, 300, 0),
    (600, 0, 400),
    (550, 0, 0),
    (0, 100, 900),
    (0, 250, 0),
    (0, 0, 800),
    (500, 300, 200),
    (400, 100, 0),
    (400, 0, 50),
    (0, 300, 300),
    (380, 90, 40),
  )
  fits = fit_pixels(landsat(), [mixture(leaves, dead_wood, soil)])
  expect fits.shares[0].in_order().map(share => Int(share))
    == [leaves, dead_wood, soil, 1000 - leaves - dead_wood - soil]
  expect fits.errors[0] <= 0.5
}

test "a pixel that's darker than shade is all shade, with the difference as its error" {
  fits = fit_pixels(landsat(), [[-30, -30, -30, -30, -30, -30]])
  expect fits.shares[0] == Shares.all_shade()
  expect fits.errors[0].is_near(30.0, 0.01)
}

test "shares and errors match the plain version's, on both sides of a tile's edge" {
  var rng = random.new(1)
  colors = landsat()
  pixels = List.filled_by(tile_size + 37, _ => {
    mixture(rng.between(-300, 900), rng.between(-300, 700), rng.between(-300, 700))
      .map(level => level + rng.between(-100, 100))
  })

  expect_plain_errors(colors, pixels)

  fits = fit_pixels(colors, pixels)
  for i, pixel in pixels {
    best = plain_fit(colors, pixel.map(level => F64(level)))
    for k, share in fits.shares[i].in_order() {
      expect F64(share).is_near(1000.0 * best.fractions[k], 1.5)
    }
  }
}

test "errors match the plain version's for any colors and pixels" (
  levels: [[u16; 5]; 4],
  pixels: [[u16; 5]; 4],
) {
  lists = levels.map(color => color.map(level => Level(F64(level))))
  colors = Colors { levels: [lists[0], lists[1], lists[2], lists[3]] }
  expect_plain_errors(
    colors,
    pixels.map(pixel => pixel.map(level => Int(level))),
  ) catch geometry.TooAlike(_) {}
}

// The colors lie within `spread` of a line, so a small spread makes a needle of a tetrahedron.
test "errors match the plain version's for many bands, and for colors that are alike" (seed: u32) {
  var rng = random.new(seed)
  band_count = [3, 4, 7, 13, 240][rng.below(5)]
  spread = [3, 100, 5_000, 30_000, 65_000][rng.below(5)]
  lowest = [-32_768, 0][rng.below(2)]
  direction = List.filled_by(band_count, _ => rng.below(65_536 - spread))
  var levels: [List<Level>; 4] = [[], [], [], []]
  for edit color in levels {
    scale = rng.float()
    color = direction.map(step => Level(F64(lowest) + scale * F64(step) + F64(rng.below(spread))))
  }

  near = List.filled_by(3, _ => {
    (a, b, part) = (levels[rng.below(4)], levels[rng.below(4)], rng.float())
    List.filled_by(band_count, band => (part * a[band] + (1.0 - part) * b[band]).to_int() else 0)
  })

  far = List.filled_by(band_count, _ => lowest + rng.below(65_536))
  expect_plain_errors(Colors { levels }, near + [far]) catch geometry.TooAlike(_) {}
}

test "real colors get the fast kernel" { expect Solver.new(landsat()) is :fast(_) }

test "a needle of a tetrahedron, which F32 gets wrong" {
  colors = Colors.parse(
    "i,a,b,c,d,e\nleaves,0,0,0,0,0\ndead_wood,0,0,1,1,2\nsoil,2075,0,0,1,0\nshade,0,0,0,0,19824"
  )
  expect_plain_errors(colors, [[1, 0, 1, 1, 0], [0, 0, 0, 0, 19_830]])
}
