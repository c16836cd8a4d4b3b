test "a limit that isn't whole divides the samples as it would in floats" (sample: i16, near: i8) {
  level = each(i32(sample), i32(sample) + 32_768)
  limit = each(F32(level) + F32(near) / 64.0, -1e9, 1e9, -32_768.5, 65_535.5)
  expect (level > level_below(limit)) == (F32(level) > limit)
  expect (exact_level(limit) is some(exact) and exact == level) == (F32(level) == limit)
}
