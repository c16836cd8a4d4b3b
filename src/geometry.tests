import ./samples

fn value(form: Form<F32>, point: [F64]) -> F64 {
  dot([F64(form.x), F64(form.y), F64(form.z)], point) + F64(form.constant)
}

test "the space keeps the distances between the colors" {
  colors = samples.landsat()
  space = Space.new(colors)
  (a, b) = (each(0..4), each(0..4))
  in_bands = List.filled_by(6, band => colors.levels[a][band] - colors.levels[b][band])
  in_space = minus(space.corners[a], space.corners[b])
  expect dot(in_space, in_space).sqrt().is_near(dot(in_bands, in_bands).sqrt(), 1e-6)
}

test "at a member's corner, a subset gives it the whole pixel, and no distance" {
  space = Space.new(samples.landsat())
  subset = each(1..16)
  members = [0, 1, 2, 3].filter(member => (subset >> member) & 1 == 1)
  for position, member in members {
    for k, form in space.forms<F32>(members) {
      is_its_fraction = k == position and k < members.size - 1
      expect value(form, space.corners[member])
        .is_near(if is_its_fraction { 1.0 } else { 0.0 }, 1e-3)
    }
  }
}

test "colors that can't be told apart are refused" {
  rows = each(
    "leaves,9,0,0\ndead_wood,9,0,0\nsoil,0,0,9",        // two are the same
    "leaves,90,0,0\ndead_wood,0,90,0\nsoil,45,45,0",    // one is a mixture of two others
    "leaves,0.9,0,0\ndead_wood,0,0.9,0\nsoil,0,0,0.9",  // reflectance that wasn't scaled
    "leaves,2,0,0\ndead_wood,9000,9,0\nsoil,0,0,9",     // leaves are nearly shaded dead wood
  )
  expect Space.new(Colors.parse("ingredient,a,b,c\nshade,0,0,0\n{rows}")) fails TooAlike {}
}
