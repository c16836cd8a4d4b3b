// ENVI headers. An ENVI image is a file of raw samples, and a text file that describes it.
import ./bands
import ./placement { Placement }
import ./units { Units }

// The format's sizes are 32-bit numbers.
pub type Dimension = Int where 1 <= it < 1 << 31

pub table SampleType | code: Int | bytes: Int | lowest: Int | highest: Int {
  unsigned8          | 1         | 1          | 0           | 255
  signed16           | 2         | 2          | -32_768     | 32_767
  unsigned16         | 12        | 2          | 0           | 65_535
  unsigned32         | 13        | 4          | 0           | 4_294_967_295
}

// The rest are only saved.
pub fn SampleType.can_be_read(self) -> Bool { @bytes <= 2 }

// The file holds the bands one after another, or interleaves them by line, or by pixel.
pub type Interleave = bsq | bil | bip

pub data Header {
  width: Dimension,
  height: Dimension,
  band_count: Dimension,
  sample_type: SampleType,
  interleave: Interleave,
  is_big_endian: Bool = false,
  offset: Size = 0,      // the bytes before the first sample
  no_data: F32? = none,  // the level that stands for a missing sample
  placement: Placement = Placement {},
  units: Units = Units {},
}

pub fn Header.pixel_count(self) -> Size { @width * @height }

pub fn Header.file_size(self) -> i128 {
  i128(@offset) + i128(@width) * @height * @band_count * @sample_type.bytes
}

// The bytes of a sample that holds the no-data value, as a little-endian number, if any sample can.
pub fn Header.stored_no_data(self) -> u16? {
  level = try bands.exact_level(try @no_data)
  if not (@sample_type.lowest <= level <= @sample_type.highest) { return none }
  bits = u16.wrap(level)
  if @is_big_endian and @sample_type.bytes == 2 { bits.swap_bytes() } else { bits }
}

// The header of a new image whose pixels are where this one's are.
pub fn Header.in_same_place(self, band_count: Dimension, sample_type: SampleType) -> Header {
  Header {
    width: @width,
    height: @height,
    band_count,
    sample_type,
    interleave: :bip,
    placement: @placement,
  }
}

pub type Problem =
  | not_envi
  | unclosed_brace
  | missing(key: Text)
  | invalid(key: Text, expected: Text)

pub Problem is Shown {
  fn text(self) -> Text {
    match self {
      :not_envi => "an ENVI header has to begin with the word ENVI"
      :unclosed_brace => "a brace is never closed"
      :missing(key) => "`{key}` is missing"
      :invalid(key, expected) => "`{key}` has to be {expected}"
    }
  }
}

pub fn Header.parse(text: Str) -> Header {
  claim if succeeds { result.sample_type.can_be_read() }

  fields = Fields.parse(text)
  sample_types = "1, 2 or 12 (whole numbers of 8 or 16 bits)"
  Header {
    width: fields.dimension("samples"),
    height: fields.dimension("lines"),
    band_count: fields.dimension("bands"),
    sample_type: fields.required("data type", sample_types, parse_sample_type),
    interleave: fields.required("interleave", "bsq, bil or bip", value => {
      Interleave.from_name(value.lower_ascii())
    }),
    is_big_endian: fields.optional("byte order", "0 or 1", parse_flag) else false,
    offset: fields.optional("header offset", "a size", value => Size.of(try value.to_int())) else 0,
    no_data: fields.optional("data ignore value", "a number", value => value.to_f32()),
    placement: Placement {
      map_info: fields.text("map info"),
      projection_info: fields.text("projection info"),
      coordinate_system: fields.text("coordinate system string"),
    },
    units: Units.from_header(fields.values),
  }
}

fn parse_sample_type(value: Str) -> SampleType? {
  code = try value.to_int()
  SampleType.all.first_where(sample_type => sample_type.code == code and sample_type.can_be_read())
}

fn parse_flag(value: Str) -> Bool? {
  match value {
    "0" => false
    "1" => true
    else => none
  }
}

// Each key in lower case, and its value without any braces.
type Fields { values: Map<Text, Text> }

fn Fields.parse(text: Str) -> Fields {
  var rest = text.trim_prefix("\u{feff}").strip_prefix("ENVI") else fail Problem.not_envi
  var values = Map<Text, Text>()
  while not rest.is_empty() {
    (line, after_line) = rest.cut('\n')
    (key, some(value)) = line.cut('=') else {
      rest = after_line else ""
      continue
    }

    if key.trim().starts_with(";") {
      rest = after_line else ""
    } else if value.trim().starts_with("\{") {
      // A value in braces may run over several lines.
      (_, some(opened)) = rest[key.size..].cut('{') else panic("the value starts with a brace")
      (inside, some(after_brace)) = opened.cut('}') else fail Problem.unclosed_brace
      values[key.trim().lower_ascii()] = inside.trim()
      rest = after_brace
    } else {
      values[key.trim().lower_ascii()] = value.trim()
      rest = after_line else ""
    }
  }

  Fields { values }
}

fn Fields.text(self, key: Str) -> Text? { @values.get(key) }

fn Fields.optional<T: Plain>(self, key: Str, expected: Str, parse: fn(Str) -> T?) -> T? {
  value = try @values.get(key)
  parse(value) else fail Problem.invalid(key, expected)
}

fn Fields.required<T: Plain>(self, key: Str, expected: Str, parse: fn(Str) -> T?) -> T {
  @optional(key, expected, parse) else fail Problem.missing(key)
}

fn Fields.dimension(self, key: Str) -> Dimension {
  @required(key, "from 1 to 2147483647", value => Dimension.of(try value.to_int()))
}

// Returns the header's text, without its units. `extras` are further keys and values, such as the
// names of the bands.
pub fn Header.format(self, extras: [(Str, Text)]) -> Text {
  var text = """
    ENVI
    samples = {@width}
    lines = {@height}
    bands = {@band_count}
    header offset = {@offset}
    data type = {@sample_type.code}
    interleave = {@interleave.name}
    byte order = {Int(@is_big_endian)}

    """
  if @no_data is some(level) { text.add("data ignore value = {level}\n") }

  Placement { map_info, projection_info, coordinate_system } = @placement
  if map_info is some(info) { text.add("map info = \{{info}}\n") }
  if projection_info is some(info) { text.add("projection info = \{{info}}\n") }
  if coordinate_system is some(system) { text.add("coordinate system string = \{{system}}\n") }
  for (key, value) in extras { text.add("{key} = {value}\n") }
  text
}
