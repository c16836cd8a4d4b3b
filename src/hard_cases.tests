// Colors and pixels that make float error as large as it gets, for the tests of
// `Space.float_error`.
import random
import ./colors { Colors, ColorLevel }
import ./geometry { Space }
import ./samples { colors_by, landsat }

pub type Palette =
  | real
  | far_apart
  | eight_bit
  | full_range
  | far_from_zero
  | thin
  | needle
  | many_bands

// Colors of this kind that can be told apart.
pub fn any_colors(palette: Palette, edit rng: random.Rng) -> Colors {
  (band_count, lowest, spread) = match palette {
    :real => return landsat()
    :far_apart => (3, 4_000.0, 500.0)
    :eight_bit => (4, 30.0, 200.0)
    :full_range => (3 + rng.below(4), 10_000.0, 45_000.0)
    :far_from_zero => (5, 60_000.0, 1_000.0)
    :thin | :needle => (6, 3_000.0, 8_000.0)
    :many_bands => (240, 3_000.0, 8_000.0)
  }

  loop {
    var levels = scattered_colors(band_count, lowest, spread, edit rng).levels

    // These have the least bounds for their size.
    if palette is :far_apart {
      for i in 0..3 { levels[i][i] = 20_000.0 }
    }

    // One color is nearly a mixture of two others.
    if palette is :thin | :needle {
      own = if palette is :thin { 0.1 } else { 0.003 }
      odd = rng.below(4)
      (a, b) = (levels[(odd + 1) % 4], levels[(odd + 2) % 4])
      levels[odd] = List.filled_by(
        band_count,
        i => ColorLevel((1.0 - own) * (a[i] + b[i]) / 2.0 + own * levels[odd][i]),
      )
    }

    colors = Colors { levels }
    if can_be_told_apart(colors) { return colors }
  }
}

// Colors that span so few levels that quantizing a pixel moves its shares a lot.
pub fn coarse_colors(edit rng: random.Rng) -> Colors {
  (band_count, spread) = ([3, 3, 4, 6, 17, 60][rng.below(6)], [8.0, 60.0, 255.0][rng.below(3)])
  loop {
    colors = scattered_colors(band_count, 0.0, spread, edit rng)
    if can_be_told_apart(colors) { return colors }
  }
}

// Each level is anywhere from `lowest` to `spread` above it.
pub fn scattered_colors(
  band_count: Size,
  lowest: F64,
  spread: F64,
  edit rng: random.Rng,
) -> Colors {
  colors_by(_ => List.filled_by(band_count, _ => lowest + spread * rng.float()))
}

fn can_be_told_apart(colors: Colors) -> Bool {
  _ = Space.new(colors) catch _ { return false }
  true
}

// Of either sign, and as likely to be near `most` as near a tenth of it, and so on down to `least`.
pub fn any_scale(least: F64, most: F64, edit rng: random.Rng) -> F64 {
  size = least * (most / least).pow(rng.float())
  if rng.chance(0.5) { size } else { -size }
}

// The point in the Space that has these fractions of leaves, dead wood and soil.
pub fn point_at(space: Space, fractions: [F64; 3]) -> [F64; 3] {
  var point = [0.0; 3]
  for axis in 0..3 {
    for i, fraction in fractions { point[axis] += fraction * space.corners[i][axis] }
  }

  point
}

// The point that's `distance` outside the face that lacks one ingredient, over these fractions.
pub fn point_outside(space: Space, fractions: [F64; 3], lacking: Int, distance: F64) -> [F64; 3] {
  away = space.forms<F64>([0, 1, 2, 3].filter(member => member != lacking))[2]
  var point = point_at(space, fractions)
  for axis, step in [away.x, away.y, away.z] { point[axis] -= distance * step }
  point
}

// Forest that lacks dead wood or soil, and has next to none of the other, up to `distance` from
// its mixture. Two subsets then nearly tie.
pub fn tied_point(space: Space, distance: F64, edit rng: random.Rng) -> [F64; 3] {
  (leaves, hint) = (0.2 + 0.7 * rng.float(), any_scale(1e-6, 1e-3, edit rng))
  away = distance * (0.5 + 0.5 * rng.float())
  if rng.chance(0.5) {
    point_outside(space, [leaves, 0.0, hint], 1, away)
  } else {
    point_outside(space, [leaves, hint, 0.0], 2, away)
  }
}

// Forest that has some of everything, so that no two subsets tie.
pub fn inner_point(space: Space, edit rng: random.Rng) -> [F64; 3] {
  point_at(space, [0.1 + 0.5 * rng.float(), 0.05 + 0.1 * rng.float(), 0.05 + 0.1 * rng.float()])
}

// The unsigned pixel that's nearest to a point.
pub fn pixel_at(space: Space, point: [F64; 3]) -> List<Int> {
  List.filled_by(space.origin.size, band => {
    var level = space.origin[band]
    for axis, along in point { level += along * space.axes[axis][band] }
    level.round().to_int_clamped(0, 65_535)
  })
}

// Half of these nearly tie, at any distance up to the reach.
pub fn any_forest(space: Space, edit rng: random.Rng) -> List<Int> {
  if rng.chance(0.5) { return pixel_at(space, inner_point(space, edit rng)) }
  distance = any_scale(0.003, 1.0, edit rng).abs() * space.reach()
  pixel_at(space, tied_point(space, distance, edit rng))
}
