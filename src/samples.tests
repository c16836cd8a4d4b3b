// Colors and pixels that several modules' tests share.
import ./colors { Colors }

// Surface reflectance times 10,000, in Landsat's six bands.
pub const colors_csv = """
  ingredient,blue,green,red,nir,swir1,swir2
  leaves,120,480,170,6250,2400,680
  dead_wood,1510,1600,1420,3050,7700,1980
  soil,1800,2480,3160,5440,7700,6650
  shade,0,0,0,0,0,0
  """

pub fn landsat() -> Colors {
  Colors.parse(colors_csv) catch _ { panic("the sample is valid") }
}

// The pixel that has these thousandths of leaves, dead wood and soil. The rest is shade.
pub fn mixture(leaves: Int, dead_wood: Int, soil: Int) -> List<Int> {
  levels = landsat().levels
  List.filled_by(6, band => {
    total =
      F64(leaves) * levels[0][band] + F64(dead_wood) * levels[1][band] + F64(soil) * levels[2][band]
    (total / 1000.0).round().to_int() else panic("it's a small number")
  })
}

pub const cloud: List<Int> = [7000, 7200, 7400, 8000, 6500, 5000]

// Nothing in a forest has this color, though it isn't bright in every band.
pub const blue_roof: List<Int> = [4000, 2000, 900, 1500, 1000, 800]

pub const map_info = "UTM, 1, 1, 600000, 9500000, 30, 30, 21, South, WGS-84"

// The header that goes with `image_bytes`.
pub fn header_text(width: Int, height: Int) -> Text {
  "ENVI\nsamples = {width}\nlines = {height}\nbands = 6\ndata type = 2\ninterleave = bip\n"
    + "data ignore value = -9999\nmap info = \{{map_info}}\n"
}

pub fn image_bytes(pixels: [List<Int>]) -> List<u8> {
  pixels.flat_map(pixel => pixel.flat_map(level => copy u16.wrap(level).le_bytes()[..]))
}

pub fn mask_header_text(width: Int, height: Int) -> Text {
  "ENVI\nsamples = {width}\nlines = {height}\nbands = 1\ndata type = 1\ninterleave = bsq\n"
}
