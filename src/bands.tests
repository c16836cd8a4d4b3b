test "a limit that isn't whole divides the samples as it would in floats" (sample: i16, near: i8) {
  level = each(i32(sample), i32(sample) + 32_768)
  limit = each(F32(level) + F32(near) / 64.0, -1e9, 1e9, -32_768.5, 65_535.5)
  expect (level > level_below(limit)) == (F32(level) > limit)
  expect (exact_level(limit) is some(exact) and exact == level) == (F32(level) == limit)
}

test "every sample is the same level as a float and as a whole number" {
  bias: u16 = each(0, 32_768)
  for sample in 0..65_536 {
    bytes = u16(sample).le_bytes()
    band = Band { samples: bytes, bias }
    level = if bias > 0 and sample >= 32_768 { sample - 65_536 } else { sample }
    expect Int(band.level(0)) == level and band.float_level(0) == F32(level)
  }
}
