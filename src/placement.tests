const utm = "UTM, 1, 1, 600000, 9500000, 30, 20, 21, South, WGS-84"

fn pixel_area(map_info: Str) -> F64? { Placement { map_info }.pixel_area() }

expect pixel_area(utm) == 600.0
expect pixel_area(utm + ", units=Meters") == 600.0
expect pixel_area(utm + ", units = Feet") is none
expect pixel_area("Geographic Lat/Lon, 1, 1, -55, -4, 0.00027, 0.00027, WGS-84") is none
expect pixel_area("Arbitrary, 1, 1, 0, 0, 1, 1") is none
expect pixel_area(utm.replace("30", each("0", "-30", "1e300", "wide"))) is none
expect pixel_area("UTM, 1, 1") is none
expect pixel_area(utm.replace("30,", "units=Meters,")) is none
expect pixel_area(utm + ", rotation=12") == 600.0
expect pixel_area(utm.replace("UTM", "UTM, units=Meters")) is none

// The center of the pixel in row 2 and column 3.
fn center(map_info: Str) -> (F64, F64)? { (try Placement { map_info }.grid()).center(2, 3) }

expect center(utm) == (600_105.0, 9_499_950.0)
expect center(utm.replace("1, 1,", "4.5, 3.5,")) == (600_000.0, 9_500_000.0)
expect center("Arbitrary, 1, 11, -7, 0, 2, 1e8, units=Feet") == (0.0, 7.5e8)
expect center(utm + each(", rotation=0", ", Rotation = -0.0e0", ",rotation\t=\n0")) == center(utm)

expect center(utm + each(", rotation=360", ", ROTATION\t= 1e-9", ", rotation=", ", rotation"))
  is none

expect center(utm.replace(each("30", "20"), each("0", "-30", "1e308"))) is none
expect center("UTM, 1, 1, 600000, 9500000, 30") is none
expect Placement {}.grid() is none

test "each of a grid's six numbers is needed" {
  var parts = utm.split(',').map(part => Text(part))
  parts[each(1..7)] = each("", "nan", "inf", "1e999", "east")
  expect center(parts.join(",")) is none
  expect moved(parts.join(",")) is none
}

test "a map info with a stray field, a spoiled number or a lost comma gives no area and no place" {
  var parts = utm.split(',').map(part => Text(part))
  at = each(1..7)
  stray = each("", " UTM 21S", " nan", " -inf", " 1e999", " 3 0")
  match each(0..3) {
    0 => parts.insert(at, stray)
    1 => parts[at] = stray
    else => parts[at] += parts.remove(at + 1)
  }

  expect pixel_area(parts.join(",")) is none and center(parts.join(",")) is none
}

// The map info of a part that begins at row 2 and column 3.
fn moved(map_info: Str) -> Text? { Placement { map_info }.moved(2, 3).map_info }

expect moved(utm) == "UTM, 1, 1, 600090, 9499960, 30, 20, 21, South, WGS-84"

expect moved("UTM,1.5,2.5,6e5,\n0,3e1,.25,rotation=0")
  == "UTM,1.5,2.5, 600090, -0.5,3e1,.25,rotation=0"

expect moved("UTM, units=Meters, 1, 1, 0, 0, 1, 1") == "UTM, units=Meters, 1, 1, 3, -2, 1, 1"
expect moved(utm + ", rotation=12") is none
expect moved(utm.replace(each("30", "20"), each("0", "-30", "1e308"))) is none
expect moved("UTM, 1, 1, 600000, 9500000, 30") is none
expect Placement {}.moved(2, 3).map_info is none

test "a part that begins where the image does is placed as that is, even if it's rotated" {
  rotated = Placement { map_info: utm + ", rotation=12", projection_info: "9, 1" }
  expect rotated.moved(0, 0) == rotated
  expect rotated.moved(0, 1) == Placement { projection_info: "9, 1" }
  expect rotated.moved(1, 0) == Placement { projection_info: "9, 1" }
}

test "each pixel of a part is where it was" (top: u16, left: u16, row: u16, column: u16) {
  (map_info, tolerance) = each(
    (utm, 0.0),
    ("Arbitrary, 4.5, -11, -7, 0, 0.5, 1e8", 0.0),
    ("Geographic Lat/Lon, 2.5, 1.5, -55.1234567891, -3.5, 0.000269494585236, 1e-7", 1e-12),
  )
  whole = Placement { map_info }
  was = whole.grid()?.center(u32(top) + row, u32(left) + column) else panic("it's usable")
  now = whole.moved(top, left).grid()?.center(row, column) else panic("it has lost its place")
  expect now.0.is_near(was.0, tolerance) and now.1.is_near(was.1, tolerance)
}

fn is_one_grid(first: Str, second: Str) -> Bool {
  (ours, theirs) = (Placement { map_info: first }, Placement { map_info: second })
  expect ours.conflict(theirs) == theirs.conflict(ours)
  ours.conflict(theirs) is none
}

expect is_one_grid(
  utm,
  "utm,1.0,1.0,6.0e+05,9500000.000,\n 3.0e+001,20,21,South,WGS-84,units=Meters",
)

expect not is_one_grid(utm, utm.replace("600000", "600030"))
expect not is_one_grid(utm, utm.replace("South", "North"))
expect not is_one_grid(utm, utm + ", rotation=12")

// The grid of `utm`, tied at any quarter of a pixel, and moved by ten-thousandths of a pixel.
fn tied_at(quarters: (i8, i8), east: Int, north: Int) -> Text {
  (across, down) = (F64(quarters.0) / 4.0, F64(quarters.1) / 4.0)
  x = 600_000.0 + 30.0 * (across + F64(east) / 10_000.0)
  y = 9_500_000.0 - 20.0 * (down - F64(north) / 10_000.0)
  "UTM, {1.0 + across}, {1.0 + down}, {x.to_fixed(3)}, {y.to_fixed(3)}, 30, 20, 21, South, WGS-84"
}

test "unrotated grids agree just if their corners are within a thousandth of a pixel each way" (
  ours: (i8, i8),
  theirs: (i8, i8),
) {
  shifts = [-10_000, -11, -10, 0, 10, 11, 5_000]
  for east in shifts {
    for north in shifts {
      expect is_one_grid(tied_at(ours, 0, 0), tied_at(theirs, east, north) + ", rotation=0")
        == (east.abs() <= 10 and north.abs() <= 10)
    }
  }
}

test "grids agree just if they have one rotation, and if that isn't 0, one tie point" {
  rotations = [
    ("", 0.0),
    (", rotation=0.0", 0.0),
    (", units=Meters, ROTATION\t= -0e0", 0.0),
    (", rotation=12.5", 12.5),
    (", Rotation = 1.2500e+001, units=Meters", 12.5),
    (", rotation=-12.5", -12.5),
    (", rotation=1e-9", 1e-9),
  ]
  ((first, ours), (second, theirs)) = (each(rotations), each(rotations))
  expect is_one_grid(utm + first, utm + second) == (ours == theirs)
  expect is_one_grid(utm + first, tied_at((2, 2), 0, 0) + second) == (ours == 0.0 and theirs == 0.0)
}

// A name that looks like a rotation doesn't move the other fields.
expect is_one_grid("rotation=0, 1, 1, 0, 0, 30, 30", "rotation=0, 2, 2, 30, -30, 30, 30")
expect not is_one_grid("rotation=0, 1, 1, 0, 0, 30, 30", "rotation=0, 2, 2, 30, -30, 30, 60")
expect not is_one_grid("rotation=0, 1, 1, 0, 0, 30, 30", "rotation=0, 1, 1, 0, 0, 60, 30")

test "whatever the tie points are, each other field has to agree" {
  (field, other) = each(
    ("UTM", "Albers"),
    (" 30,", " 30.00001,"),
    (" 20,", " 20.00001,"),
    (" 21,", " 22,"),
    ("South", "North"),
    (", WGS-84", ""),
    ("WGS-84", "WGS-84, units=Feet"),
    ("WGS-84", "WGS-84, rotation=steep"),
    ("WGS-84", "WGS-84, rotation=0, rotation=5"),
  )
  expect not is_one_grid(utm, each(Text(utm), tied_at((2, 2), 0, 0)).replace(field, other))
}
