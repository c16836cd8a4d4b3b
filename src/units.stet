// What an ENVI header says about the units of its levels. It's compared, but never applied.

// A key has a number for each band, or one for them all. Without the key, each is the default.
pub table UnitKey     | key: Str                         | default: F64 | is_per_band: Bool {
  gains               | "data gain values"               | 1.0          | true
  offsets             | "data offset values"             | 0.0          | true
  reflectance_gains   | "data reflectance gain values"   | 1.0          | true
  reflectance_offsets | "data reflectance offset values" | 0.0          | true
  reflectance_scale   | "reflectance scale factor"       | 1.0          | false
}

// The lists stay as text, since a bad one only matters when two dates' units are compared.
pub data Units { declared: Map<UnitKey, Text> = Map() }

// `header_values` has each of a header's keys.
pub fn Units.from_header(header_values: Map<Text, Text>) -> Units {
  var declared = Map<UnitKey, Text>()
  for which in UnitKey.all {
    if header_values.get(which.key) is some(list) { declared[which] = list }
  }

  Units { declared }
}

// Returns none unless the list has as many numbers as its key should, and all are finite.
pub fn Units.values(self, which: UnitKey, band_count: Size) -> List<F64>? {
  claim if result is some(values) {
    values.size == if which.is_per_band { band_count } else { 1 }
  }

  count = if which.is_per_band { band_count } else { 1 }
  list = @declared.get(which) else return List.filled(count, which.default)
  var values = List<F64>()
  for field in list.split(',') { values.push(try field.trim().to_float()) }
  if values.size == count { values } else { none }
}

// A millionth, and room for float error in decimals that are exactly that far apart.
const tolerance = 1e-6 + 2.0 * F64.epsilon()

pub fn agree(a: F64, b: F64) -> Bool { a.is_near(b, tolerance * max(a.abs(), b.abs())) }
