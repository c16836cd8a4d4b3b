// Colors and pixels that several modules' tests share.
import random
import ./bands
import ./change { Method, Thresholds }
import ./colors { Colors, ColorLevel }
import ./envi { SampleType }
import ./pixels { Pixels }
import ./rectangle { Rectangle }
import ./screening { Limits }
import ./solver { Solver }

// Surface reflectance times 10,000, in Landsat's six bands.
pub const colors_csv = """
  ingredient,blue,green,red,nir,swir1,swir2
  leaves,120,480,170,6250,2400,680
  dead_wood,1510,1600,1420,3050,7700,1980
  soil,1800,2480,3160,5440,7700,6650
  shade,0,0,0,0,0,0
  """

pub fn landsat() -> Colors {
  Colors.parse(colors_csv) catch _ { panic("the sample is valid") }
}

// Calls `levels_of` with each Ingredient's position, in order.
pub fn colors_by(levels_of: fn(Size) -> List<F64>) -> Colors {
  var levels: [List<ColorLevel>; 4] = [[], [], [], []]
  for i, edit color in levels { color = levels_of(i).map(level => ColorLevel(level)) }
  Colors { levels }
}

// About what the command's defaults are for those colors.
pub fn method() -> Method {
  Method {
    solver: Solver.new(landsat()) catch _ { panic("the sample is valid") },
    limits: Limits { cloud_level: 2000, max_error: 200.0, max_shade: 850 },
    thresholds: Thresholds { forest_cover: 750, damage_drop: 100, cleared_cover: 400 },
  }
}

// The pixel that has these thousandths of leaves, dead wood and soil. The rest is shade.
pub fn mixture(leaves: Int, dead_wood: Int, soil: Int) -> List<Int> {
  colors = landsat().levels
  List.filled_by(6, band => {
    total =
      F64(leaves) * colors[0][band] + F64(dead_wood) * colors[1][band] + F64(soil) * colors[2][band]
    (total / 1000.0).round().to_int() else panic("it's a small number")
  })
}

pub const cloud: List<Int> = [7000, 7200, 7400, 8000, 6500, 5000]

// Nothing in a forest has this color, though it isn't bright in every band.
pub const blue_roof: List<Int> = [4000, 2000, 900, 1500, 1000, 800]

// Holds pixels as a strip that was just read would. Its samples are signed if any level is
// negative.
pub fn stored(pixels: [List<Int>], no_data: bands.Level? = none) -> Pixels {
  bias: u16 = if pixels.any(pixel => pixel.any(level => level < 0)) { 32_768 } else { 0 }
  var strip = Pixels { band_count: pixels[0].size, bias, no_data }
  for band in 0..strip.band_count {
    for pixel in pixels { strip.planes.put_le16(u16.wrap(pixel[band])) }
  }

  strip.resize(pixels.size)
  strip
}

pub fn levels(band: bands.Band) -> List<Int> {
  List.filled_by(band.samples.size / 2, pixel => Int(band.level(pixel)))
}

pub const readable_types = SampleType.all.filter(sample_type => sample_type.can_be_read())

pub const map_info = "UTM, 1, 1, 600000, 9500000, 30, 30, 21, South, WGS-84"

// The header that goes with `image_bytes`.
pub fn header_text(width: Int, height: Int) -> Text {
  "ENVI\nsamples = {width}\nlines = {height}\nbands = 6\ndata type = 2\ninterleave = bip\n"
    + "data ignore value = -9999\nmap info = \{{map_info}}\n"
}

pub fn image_bytes(pixels: [List<Int>]) -> List<u8> {
  pixels.flat_map(pixel => pixel.flat_map(level => copy u16.wrap(level).le_bytes()[..]))
}

pub fn mask_header_text(width: Int, height: Int) -> Text {
  "ENVI\nsamples = {width}\nlines = {height}\nbands = 1\ndata type = 1\ninterleave = bsq\n"
}

// This names a kind of projection, and leaves it to the next two to say which one.
pub const albers_map_info = "Albers Conical Equal Area, 1, 1, 0, 0, 30, 30, WGS-84"

pub const albers_projection_info =
  "9, 6378137.0, 6356752.3, -32.0, -60.0, 0.0, 0.0, -5.0, -42.0, WGS-84, Albers Conical Equal Area"

pub const albers_coordinate_system = `
  PROJCS["South_America_Albers",GEOGCS["GCS_WGS_1984",DATUM["D_WGS_1984",
  SPHEROID["WGS_1984",6378137.0,298.257223563]],PRIMEM["Greenwich",0.0],
  UNIT["Degree",0.0174532925199433]],PROJECTION["Albers"],PARAMETER["False_Easting",0.0],
  PARAMETER["False_Northing",0.0],PARAMETER["Central_Meridian",-60.0],
  PARAMETER["Standard_Parallel_1",-5.0],PARAMETER["Standard_Parallel_2",-42.0],
  PARAMETER["Latitude_Of_Origin",-32.0],UNIT["Meter",1.0]]
  `

// Any rectangle of an image's pixels.
pub fn any_window(width: Int, height: Int, edit rng: random.Rng) -> Rectangle {
  (first_row, first_column) = (rng.below(height), rng.below(width))
  Rectangle {
    first_row,
    row_count: 1 + rng.below(height - first_row),
    first_column,
    width: 1 + rng.below(width - first_column),
  }
}

// The part of a grid that's in the window.
pub fn crop<T: Plain>(grid: [List<T>], window: Rectangle) -> List<List<T>> {
  Rectangle { first_row, row_count, first_column, width } = window
  grid[first_row..first_row + row_count].map(row => copy row[first_column..first_column + width])
}
