test "a limit that isn't whole divides the samples as it would in floats" (sample: i16, near: i8) {
  level = each(i32(sample), i32(sample) + 32_768)
  limit = each(F32(level) + F32(near) / 64.0, -1e9, 1e9, -32_768.5, 65_535.5)
  expect (level > level_below(limit)) == (F32(level) > limit)
  expect (exact_level(limit) is some(exact) and exact == level) == (F32(level) == limit)
}

test "a sample is the same level as a float and as a whole number" (sample: u16) {
  bytes = each(sample, 0, 32_767, 32_768, 65_535).le_bytes()
  band = Band { samples: bytes, bias: each(0, 32_768) }
  expect band.float_level(0) == F32(band.level(0))
}
