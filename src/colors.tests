const sample = """
  ingredient,red,near infrared,shortwave infrared
  Dead wood, 1421, 3053, 7707
  shade,0,-5,0
  leaves,169,6250.5,2399
  soil,3158,5437,7000
  """

test "rows may come in any order, with spaces and capitals" {
  colors = Colors.parse(sample)
  expect colors.levels[0] == [169.0, 6250.5, 2399.0]
  expect colors.levels[1] == [1421.0, 3053.0, 7707.0]
  expect colors.levels[2] == [3158.0, 5437.0, 7000.0]
  expect colors.levels[3] == [0.0, -5.0, 0.0]
  expect (colors.band_count(), colors.lowest(), colors.highest()) == (3, -5.0, 7707.0)
}

expect Colors.parse("") fails :too_few_bands
expect Colors.parse("ingredient,red,green\n") fails :too_few_bands
expect Colors.parse(sample.replace("soil", "sand")) fails :unknown_ingredient(5)
expect Colors.parse(sample.replace("soil", "leaves")) fails :repeated(:leaves)
expect Colors.parse(sample.replace("shade,0,-5,0\n", "")) fails :missing(:shade)

test "a level has to be there, and to fit in 16 bits" {
  levels = each("0,0", "0,0,0,0", "0,,0", "0,nan,0", "0,65536,0", "0,-32769,0")
  expect Colors.parse(sample.replace("0,-5,0", levels)) fails :bad_level(3)
}
