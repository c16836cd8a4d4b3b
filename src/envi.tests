const sample = `
  ENVI
  description = {
    Two lines, of which this one
    bands = 99}
  ; lines = {1
  samples = 7801
  lines   = 7651
  Bands   = 6
  header offset = 128
  file type = ENVI Standard
  data type = 2
  interleave = BIL
  byte order = 1
  map info = {UTM, 1, 1, 600000, 9500000, 30, 30, 21, South,WGS-84}
  projection info = {3, 6378137.0}
  coordinate system string = {PROJCS["UTM_Zone_21S"]}
  data ignore value = -9999

  `

test "reads a header with comments, braces, and either line ending" {
  header = Header.parse(sample.replace("\n", each("\n", "\r\n")))
  expect header == Header {
    width: 7801,
    height: 7651,
    band_count: 6,
    sample_type: :signed16,
    interleave: :bil,
    is_big_endian: true,
    offset: 128,
    no_data: -9999.0,
    placement: Placement {
      map_info: "UTM, 1, 1, 600000, 9500000, 30, 30, 21, South,WGS-84",
      projection_info: "3, 6378137.0",
      coordinate_system: `PROJCS["UTM_Zone_21S"]`,
    },
  }

  expect header.file_size() == 128 + 7801 * 7651 * 6 * 2
}

test "a header that's written reads back the same" {
  header = Header.parse(sample)
  expect Header.parse(header.format([("band names", "\{a, b}")])) == header
}

expect Header.parse("II*") fails :not_envi
expect Header.parse(sample + "wavelength = \{1, 2") fails :unclosed_brace
expect Header.parse(sample.replace("interleave", "order")) fails :missing("interleave")

test "a value that can't be used is refused by its key" {
  (key, value) = each(
    ("samples", "0"),
    ("lines", "2147483648"),
    ("bands", "six"),
    ("data type", "4"),
    ("data type", "13"),
    ("interleave", "tiled"),
    ("byte order", "2"),
    ("header offset", "-1"),
    ("data ignore value", ""),
  )
  _ = Header.parse("{sample}{key} = {value}") catch problem {
    expect problem is :invalid(named, _) and named == key
    return
  }

  expect false
}
