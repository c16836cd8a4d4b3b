// What an ENVI header says about the units of its levels. It's compared, but never applied.

// Each key has a number for each band. Without the key, every band has the default.
pub table UnitKey | key: Str             | default: F64 {
  gains           | "data gain values"   | 1.0
  offsets         | "data offset values" | 0.0
}

// The lists stay as text, since a bad one only matters when two dates' units are compared.
pub data Units { gains: Text? = none, offsets: Text? = none }

// Returns none unless the list is one finite number for each band.
pub fn Units.values(self, which: UnitKey, band_count: Size) -> List<F64>? {
  claim if result is some(values) { values.size == band_count }

  declared = match which {
    :gains => @gains
    :offsets => @offsets
  }

  list = declared else return List.filled(band_count, which.default)
  var values = List<F64>()
  for field in list.split(',') { values.push(try field.trim().to_float()) }
  if values.size == band_count { values } else { none }
}

// A millionth, and room for the rounding of decimals that are exactly that far apart.
const tolerance = 1e-6 + 2.0 * F64.epsilon()

pub fn agree(a: F64, b: F64) -> Bool { a.is_near(b, tolerance * max(a.abs(), b.abs())) }
