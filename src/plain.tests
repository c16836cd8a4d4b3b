// A plain version of the solver, for one pixel, in F64. It solves each subset's least squares from
// scratch in the bands themselves, and shares no code with the real one.
import ./colors { Colors }

pub data PlainFit { fractions: [F64; 4], error: F64 }

pub fn plain_fit(colors: Colors, pixel: [F64]) -> PlainFit {
  var best = PlainFit { fractions: [0.0; 4], error: F64.infinity() }
  for subset in 1..16 {
    members = [0, 1, 2, 3].filter(member => (subset >> member) & 1 == 1)
    fractions = least_squares(colors, pixel, members)
    error = fit_error(colors, pixel, fractions)
    if fractions.all(fraction => fraction >= 0.0) and error < best.error {
      best = PlainFit { fractions, error }
    }
  }

  best
}

pub fn fit_error(colors: Colors, pixel: [F64], fractions: [F64]) -> F64 {
  var total = 0.0
  for band, level in pixel {
    var mixed = 0.0
    for i in 0..4 { mixed += fractions[i] * colors.levels[i][band] }
    total += (level - mixed) * (level - mixed)
  }

  (total / F64(pixel.size)).sqrt()
}

// The best fractions of `members` that total 1, whatever their signs, by the normal equations.
fn least_squares(colors: Colors, pixel: [F64], members: [Int]) -> [F64; 4] {
  base = colors.levels[members[0]]
  others = members[1..]
  n = others.size
  var rows = [[0.0; 4]; 3]
  for band, level in pixel {
    for i in 0..n {
      side = colors.levels[others[i]][band] - base[band]
      for j in 0..n {
        rows[i][j] += side * (colors.levels[others[j]][band] - base[band])
      }

      rows[i][3] += side * (level - base[band])
    }
  }

  for pivot in 0..n {
    for i in 0..n {
      if i == pivot { continue }
      factor = rows[i][pivot] / rows[pivot][pivot]
      for j in 0..4 { rows[i][j] -= factor * rows[pivot][j] }
    }
  }

  var fractions = [0.0; 4]
  fractions[members[0]] = 1.0
  for i in 0..n {
    fractions[others[i]] = rows[i][3] / rows[i][i]
    fractions[members[0]] -= fractions[others[i]]
  }

  fractions
}
