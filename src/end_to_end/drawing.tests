// Writes small images and masks to the simulated machine, from rows of characters.
import server/scenarios { read_file, write_file }
import /src/samples { blue_roof, cloud, header_text, image_bytes, mask_header_text, mixture }

// A kind of image: its reference colors, how it stores a level, and what each character stands for.
pub type Sensor { colors_csv: Text, is_8_bit: Bool, no_data: Int, legend: List<(u8, List<Int>)> }

pub const in_16_bits = Sensor {
  colors_csv: samples.colors_csv,
  is_8_bit: false,
  no_data: -9999,
  legend: [
    ('F', mixture(450, 30, 20)),    // forest
    ('d', mixture(350, 130, 70)),   // damaged forest
    ('.', mixture(100, 250, 500)),  // bare soil
    ('~', mixture(20, 10, 30)),     // water or deep shadow
    ('C', cloud),
    ('h', hazy_forest()),
    ('R', blue_roof),
    ('?', List.filled(6, -9999)),  // no data
  ],
}

// The characters mean the same here. The no-data value is bright.
pub const in_8_bits = Sensor {
  colors_csv: """
    ingredient,blue,green,red,nir,swir1,swir2
    leaves,2,8,3,98,38,11
    dead_wood,24,25,22,48,120,31
    soil,28,39,49,85,120,104
    shade,0,0,0,0,0,0
    """,
  is_8_bit: true,
  no_data: 127,
  legend: [
    ('F', [2, 5, 3, 47, 23, 8]),
    ('d', [5, 8, 7, 43, 33, 14]),
    ('.', [15, 18, 19, 49, 73, 35]),
    ('~', [0, 1, 1, 9, 5, 2]),
    ('C', [109, 112, 116, 125, 102, 78]),
    ('h', [7, 9, 8, 38, 20, 10]),
    ('R', [60, 5, 60, 5, 60, 5]),
    ('?', List.filled(6, 127)),
    ('D', [7, 10, 9, 40, 40, 18]),    // worse damage
    ('o', [15, 19, 19, 59, 76, 36]),  // open land
    ('+', [8, 11, 9, 53, 29, 14]),    // forest, 6 higher in every band
  ],
}

// Forest under a twentieth of a cloud. It fits well, but its leaf cover seems to have fallen by 86.
fn hazy_forest() -> List<Int> {
  forest = mixture(450, 30, 20)
  List.filled_by(6, band => (19 * forest[band] + cloud[band]) / 20)
}

// The same sensor with just the bands from `start` up to `end`.
pub fn Sensor.with_bands(self, start: Size, end: Size) -> Sensor {
  rows = @colors_csv.lines().map(line => {
    cells = line.split(',').map(cell => Text(cell))
    (cells[..1] + cells[1 + start..1 + end]).join(",")
  })

  legend = @legend.map(((symbol, levels)) => (symbol, copy levels[start..end]))
  Sensor { ..self, colors_csv: rows.join("\n"), legend }
}

// Writes NAME.img and NAME.hdr, and the sensor's colors.csv. `extra_keys` are more header lines.
pub fn Sensor.write(self, name: Str, width: Int, pixels: [List<Int>], extra_keys: Str = "") {
  header = header_text(width, pixels.size / width)
    .replace("bands = 6", "bands = {pixels[0].size}")
    .replace("data type = 2", if @is_8_bit { "data type = 1" } else { "data type = 2" })
    .replace("value = -9999", "value = {@no_data}")
  bytes = if @is_8_bit { pixels.flatten().map(level => u8(level)) } else { image_bytes(pixels) }
  write_file("colors.csv", @colors_csv)
  write_file("{name}.img", bytes)
  write_file("{name}.hdr", header + extra_keys)
}

// The same, with a character for each pixel.
pub fn Sensor.draw(self, name: Str, rows: [Str], extra_keys: Str = "") {
  pixels = rows.flat_map(row => row.bytes.map(symbol => {
    (_, levels) = @legend.first_where(entry => entry.0 == symbol) else panic("it's in the legend")
    copy levels
  }))

  @write(name, rows[0].size, pixels, extra_keys)
}

// Draws b.img in 8 bits, and an a.img that's all forest.
pub fn draw_logging(rows: [Str]) {
  in_8_bits.draw("a", List.filled(rows.size, "F".repeat(rows[0].size)).map(row => row[..]))
  in_8_bits.draw("b", rows)
}

// Writes a mask that holds these digits.
pub fn draw_mask(name: Str, rows: [Str], extra_keys: Str = "") {
  write_file("{name}.img", rows.flat_map(row => row.bytes.map(digit => digit - '0')))
  write_file("{name}.hdr", mask_header_text(rows[0].size, rows.size) + extra_keys)
}

pub fn header_line(key: Str, value: Str) -> Text { "{key} = \{{value}}\n" }

// Replaces the map info that an image was drawn with, or removes that line.
pub fn set_map_info(name: Str, info: Str?) {
  header = read_file("{name}.hdr") else panic("it was just drawn")
  drawn = header_line("map info", samples.map_info)
  expect header.contains(drawn)
  line = if info is some(text) { header_line("map info", text) } else { Text("") }
  write_file("{name}.hdr", header.replace(drawn, line))
}
