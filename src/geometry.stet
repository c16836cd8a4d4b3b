// Prepares the reference colors for the solver. This runs once, so it's plain code, in F64.
//
// However many bands there are, the mixtures of four colors fill a tetrahedron, which lies in a
// space of three dimensions. Each subset of the ingredients is a corner, an edge, a face or the
// inside of that tetrahedron.
import ./colors { Colors }
import ./leeway { Leeway }

// One color is a mixture of the others, or too near one for whole-numbered pixels to tell.
pub data TooAlike {}

pub TooAlike is Shown {
  fn text(self) -> Text {
    "the colors are too alike to tell apart (they have to be in the images' own units)"
  }
}

// How far each color has to be from anything that the others span, in image units.
const min_separation = 1.0

// The tetrahedron's space. Its origin is the shade color, and its axes are at right angles.
pub data Space {
  origin: List<F64>,         // a level for each band
  axes: List<List<F64>>,     // three unit vectors, each with a component for each band
  corners: List<List<F64>>,  // each ingredient's three coordinates
  heights: List<F64>,        // each corner's distance from the plane of the other three
  longest_edge: F64,
  thinness: F64,  // the longest edge squared, over the least height
}

// Float error is only bounded for pixels that are at most this far from their best mixture.
pub fn Space.reach(self) -> F64 { @longest_edge / 8.0 }

// Generous bounds on how far float error can move such a pixel's mixture, as distances in image
// units. They let a shortcut know when the full search would have to agree with it.
pub data FloatError {
  plain: F64,  // by the errors in the pixel's coordinates, and in the fractions that come from them
  total: F64,  // by those, and by a near tie between two subsets going the wrong way
}

// `epsilon` is that of the floats that are used, and `distance` is from the pixel to its mixture.
pub fn Space.float_error(self, epsilon: F64, distance: F64) -> FloatError {
  radius = @longest_edge + distance  // The pixel is at most this far from the origin.
  in_point = epsilon * (F64(@origin.size + 4) * radius + dot(@origin, @origin).sqrt())
  in_form = 4.0 * epsilon * (radius + @longest_edge)

  // A thin tetrahedron magnifies an error. In a tie, two squared distances are each off by up to
  // 2 * distance * in_form, and that's enough to hide a step sideways of the square root of both.
  plain = 16.0 * (in_point + in_form) * @thinness / @longest_edge
  FloatError { plain, total: plain + (4.0 * distance * in_form).sqrt() }
}

// How far the solver's shares can be from those of a pixel's levels before they were quantized.
//
// Half a level in each band moves a pixel a certain distance, and its best mixture moves no
// farther. The leaves go from none to all over their corner's height. The bare part does so over
// the distance between two edges: that from shade to leaves, and that from dead wood to soil.
pub fn Space.leeway(self, epsilon: F64) -> Leeway {
  by_levels = 0.5 * F64(@origin.size).sqrt()
  moved = by_levels + @float_error(epsilon, by_levels).total
  across = cross(@corners[0], minus(@corners[1], @corners[2]))
  between_edges = dot(across, @corners[1]).abs() / dot(across, across).sqrt()
  Leeway.of(moved / @heights[0], moved / between_edges)
}

pub fn Space.new(colors: Colors) -> Space {
  levels = colors.levels.map(color => color.map(level => F64(level)))
  origin = levels[3]
  offsets = levels.map(color => minus(color, origin))
  axes = orthonormal(offsets[..3], min_separation) else fail TooAlike {}
  corners = offsets.map(offset => axes.map(axis => dot(axis, offset)))

  var heights = List<F64>(), longest_squared = 0.0
  for i, corner in corners {
    edges = [1, 2, 3].map(step => minus(corners[(i + step) % 4], corner))
    across = cross(minus(edges[1], edges[0]), minus(edges[2], edges[0]))
    heights.push(dot(across, edges[0]).abs() / dot(across, across).sqrt())
    for edge in edges { longest_squared = max(longest_squared, dot(edge, edge)) }
  }

  least_height = heights.min() else panic("there are four corners")
  if least_height <= min_separation { fail TooAlike {} }
  thinness = longest_squared / least_height
  Space { origin, axes, corners, heights, longest_edge: longest_squared.sqrt(), thinness }
}

// A linear function of a point in the Space.
pub data Form<T: Float> { x: T, y: T, z: T, constant: T }

// Returns three functions that fit a point with just the ingredients in `members`.
//
// The first `members.size - 1` give the fractions of all but the last member, which takes the rest.
// The others measure, at right angles, how far the point is from that mixture.
pub fn Space.forms<T: Float>(self, members: [Int]) -> [Form<T>; 3] {
  require 1 <= members.size <= 4

  free_count = members.size - 1
  base = @corners[members[free_count]]
  outsiders = [0, 1, 2, 3].filter(other => not members.has(other))
  edges = (members[..free_count] + outsiders).map(other => minus(@corners[other], base))
  normals = orthonormal(edges, 0.0) else panic("Space.new refuses a flat tetrahedron")
  columns = edges[..free_count] + normals[free_count..]

  // Each function is a row of the inverse of the matrix that has those columns.
  var forms = [Form<T> { x: 0.0, y: 0.0, z: 0.0, constant: 0.0 }; 3]
  for k in 0..3 {
    across = cross(columns[(k + 1) % 3], columns[(k + 2) % 3])
    row = scaled(across, 1.0 / dot(across, columns[k]))
    forms[k] = Form { x: T(row[0]), y: T(row[1]), z: T(row[2]), constant: T(-dot(row, base)) }
  }

  forms
}

// Gram-Schmidt. Returns none if a vector is within `min_height` of the span of those before it.
fn orthonormal(vectors: [List<F64>], min_height: F64) -> List<List<F64>>? {
  var axes = List<List<F64>>()
  for vector in vectors {
    var rest = copy vector
    for axis in axes { rest = minus(rest, scaled(axis, dot(axis, rest))) }

    height = dot(rest, rest).sqrt()
    if height <= min_height { return none }
    axes.push(scaled(rest, 1.0 / height))
  }

  axes
}

fn minus(a: [F64], b: [F64]) -> List<F64> { List.filled_by(a.size, i => a[i] - b[i]) }

fn scaled(a: [F64], factor: F64) -> List<F64> { a.map(component => component * factor) }

fn dot(a: [F64], b: [F64]) -> F64 {
  var total = 0.0
  for i, component in a { total += component * b[i] }
  total
}

fn cross(a: [F64], b: [F64]) -> List<F64> {
  [a[1] * b[2] - a[2] * b[1], a[2] * b[0] - a[0] * b[2], a[0] * b[1] - a[1] * b[0]]
}
