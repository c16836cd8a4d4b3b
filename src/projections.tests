import ./placement { Placement }

// One projection in the styles of Esri's WKT, the same with heights in feet, OGC's WKT and WKT 2.
const esri = `
  PROJCS["WGS_1984_UTM_Zone_21S",GEOGCS["GCS_WGS_1984",DATUM["D_WGS_1984",
  SPHEROID["WGS_1984",6378137.0,298.257223563]],PRIMEM["Greenwich",0.0],
  UNIT["Degree",0.0174532925199433]],PROJECTION["Transverse_Mercator"],
  PARAMETER["False_Easting",500000.0],PARAMETER["False_Northing",10000000.0],
  PARAMETER["Central_Meridian",-57.0],PARAMETER["Scale_Factor",0.9996],
  PARAMETER["Latitude_Of_Origin",0.0],UNIT["Meter",1.0]]
  `

const with_heights = esri + `,VERTCS["Height",PARAMETER["Direction",1.0],UNIT["Foot",0.3048]]`

const ogc = `
  PROJCS["UTM Zone 21, Southern Hemisphere",GEOGCS["WGS 84",DATUM["WGS_1984",
  SPHEROID["WGS 84",6378137,298.257223563,AUTHORITY["EPSG","7030"]]],PRIMEM["Greenwich",0],
  UNIT["degree",0.017453292519943295]],PROJECTION["Transverse_Mercator"],
  PARAMETER["central_meridian",-57],PARAMETER["scale_factor",0.9996],
  PARAMETER["false_easting",500000],PARAMETER["false_northing",10000000],
  UNIT["metre",1,AUTHORITY["EPSG","9001"]],AXIS["Easting",EAST],AUTHORITY["EPSG","32721"]]
  `

const wkt2 = `
  PROJCRS["WGS 84 / UTM zone 21S",BASEGEOGCRS["WGS 84",DATUM["World Geodetic System 1984",
  ELLIPSOID["WGS 84",6378137,298.257223563,LENGTHUNIT["metre",1]]]],
  CONVERSION["UTM zone 21S",METHOD["Transverse Mercator",ID["EPSG",9807]],
  PARAMETER["Latitude of natural origin",0,ANGLEUNIT["degree",0.0174532925199433]],
  PARAMETER["Longitude of natural origin",-57,ANGLEUNIT["degree",0.0174532925199433]],
  PARAMETER["Scale factor at natural origin",0.9996,SCALEUNIT["unity",1]],
  PARAMETER["False easting",500000,LENGTHUNIT["metre",1]],
  PARAMETER["False northing",10000000,LENGTHUNIT["metre",1]]],
  CS[Cartesian,2],AXIS["(E)",east],AXIS["(N)",north],LENGTHUNIT["metre",1],ID["EPSG",32721]]
  `

fn in_system(system: Str) -> Placement {
  Placement {
    map_info: "UTM, 1, 1, 600000, 9500000, 30, 20, 21, South, WGS-84",
    coordinate_system: system,
  }
}

test "a coordinate system is known by its numbers, whoever wrote it" {
  (first, second) = (each(esri, with_heights, ogc, wkt2), each(esri, with_heights, ogc, wkt2))
  expect in_system(first).conflict(in_system(second)) is none
  expect in_system(first).pixel_area() == 600.0

  (number, other) = each(("6378137", "6378160"), ("-57", "57"), ("0.9996", "1"), ("10000000", "0"))
  expect in_system(first).conflict(in_system(second.replace(number, other)))
    == "coordinate system string"
}

test "a 1 in a coordinate system counts, whatever its name, unless it's a scale factor or a unit" {
  (first, second) = (each(esri, with_heights, ogc, wkt2), each(esri, with_heights, ogc, wkt2))
  unscaled = in_system(first.replace("0.9996", each("1", "1.00000001")))
  expect unscaled.conflict(in_system(second.replace("0.9996", "1.0"))) is none
  expect unscaled.conflict(in_system(ogc.replace(`PARAMETER["scale_factor",0.9996],`, ""))) is none
  expect in_system(first.replace("-57", "0")).conflict(in_system(second.replace("-57", "1")))
    == "coordinate system string"

  true_scale = `,PARAMETER["Latitude_Of_True_Scale",1]`
  expect in_system(first).conflict(in_system(second + true_scale)) == "coordinate system string"
}

test "a parameter's name is the same with spaces as with underscores" {
  swapped =
    wkt2.replace("easting", "x").replace("northing", "easting").replace("False x", "False northing")
  expect in_system(esri).conflict(in_system(swapped)) == "coordinate system string"
}

test "projection info counts even if the coordinate systems agree" {
  here = Placement { ..in_system(esri), projection_info: "11, 6378137, 2, 25" }
  there = Placement { ..in_system(each(esri, wkt2)), projection_info: "11, 6378137, 25, 2" }
  expect here.conflict(there) == "projection info"
}

test "a placement never conflicts with itself, whatever its text" (text: Text, kept: u16) {
  damaged = esri.first_bytes(kept) + text
  placement = Placement { map_info: damaged, projection_info: damaged, coordinate_system: damaged }
  expect placement.conflict(placement) is none
}

// These are the likeliest to be taken for each other, or for a default.
type Degrees = Int where -1 <= it <= 2

// A conic projection's origin and its two standard parallels.
data Conic { latitude: Degrees, longitude: Degrees, first: Degrees, second: Degrees }

fn Conic.info(self) -> Text {
  "4, 6378137, 6356752.3, {@latitude}, {@longitude}, 0, 0, {@first}, {@second}, WGS-84, Conic"
}

// A terse program leaves out the defaults, and has its own order and case.
fn Conic.wkt(self, is_terse: Bool) -> Text {
  var parameters = [
    ("Latitude_Of_Origin", Int(@latitude)),
    ("Central_Meridian", Int(@longitude)),
    ("Standard_Parallel_1", Int(@first)),
    ("Standard_Parallel_2", Int(@second)),
  ].map(((name, value)) => "PARAMETER[\"{name}\",{value}]")
  if is_terse {
    parameters =
      parameters.filter(node => not node.ends_with(",0]")).map(node => node.lower_ascii())
    parameters.reverse()
  } else {
    parameters.push(`PARAMETER["Scale_Factor",1.0],UNIT["Meter",1.0]`)
  }

  "PROJCS[\"Conic\",SPHEROID[\"WGS_1984\",6378137,298.257223563],{parameters.join(",")}]"
}

// The same projection, with one number changed, or with two that have changed places.
fn Conic.altered(self, at: Int, to: Int, is_swap: Bool) -> Conic {
  var numbers = [@latitude, @longitude, @first, @second]
  if is_swap { numbers.swap(at, to) } else { numbers[at] = to - 1 }
  Conic { latitude: numbers[0], longitude: numbers[1], first: numbers[2], second: numbers[3] }
}

test "two projections agree just if they're the same, by either key" (ours: Conic) {
  for change in 0..32 {
    theirs = ours.altered(change % 4, change / 4 % 4, change >= 16)
    (first, second) =
      (Placement { projection_info: ours.info() }, Placement { projection_info: theirs.info() })
    expect (first.conflict(second) is none) == (ours == theirs)

    // Two terse ones may have no name in common, and then can't be told from other spellings.
    for (is_terse, is_other_terse) in [(false, false), (false, true), (true, false)] {
      conflict = in_system(ours.wkt(is_terse)).conflict(in_system(theirs.wkt(is_other_terse)))
      expect (conflict is none) == (ours == theirs)
    }
  }
}
