// Input files: the reference colors, and ENVI images, which are read a strip at a time.
import io
import system { Setting }
import ./colors { Colors }
import ./envi { Header }
import ./pixels { Pixels }
import ./rectangle { Rectangle }
import ./strips
import ./units { UnitKey }

// A file that can't be used, and why.
pub data BadFile { name: Text, reason: Text }

pub BadFile is Shown {
  fn text(self) -> Text { "{@name}: {@reason}" }
}

pub fn bad_file(path: Path, reason: Str) -> BadFile { BadFile { name: path.display(), reason } }

pub fn read_colors(path: Path) -> Colors {
  text = io.read_text(path)
  Colors.parse(text) catch problem { fail bad_file(path, "{problem}") }
}

pub type Image {
  pub readonly path: Path,
  pub readonly header_path: Path,
  pub readonly header: Header,
  file: io.File,
}
  claim @header.sample_type.can_be_read()

// `name` is the file of samples. For a.img, the header is a.img.hdr or else a.hdr.
pub fn Image.open(name: Setting) -> Image {
  // A file that's cut short is refused.
  claim if succeeds {
    any io.File.size(_) returned size { size == result.header.file_size() }
  }

  path: Path = "{name}"
  if name.lower_ascii().ends_with(".hdr") {
    fail bad_file(path, "name the image's file of samples, and not its header")
  }

  file = io.open(path)
  header_path =
    find_header(name) else fail bad_file(path, "there's no ENVI header (.hdr) beside it")
  text = io.read(header_path).utf8_lossy()
  header = Header.parse(text) catch problem { fail bad_file(header_path, "{problem}") }

  // A file that's too long is refused too, since its header is probably another image's.
  size = file.size()
  if size != header.file_size() {
    fail bad_file(path, "it has {size} bytes, but its header describes {header.file_size()}")
  }

  Image { path, header_path, header, file }
}

fn find_header(name: Setting) -> Path? {
  added: Path = "{name}.hdr"
  if io.exists(added) { return added }
  replaced: Path = "{try name.with_extension("hdr")}"
  if io.exists(replaced) { replaced } else { none }
}

// Fills `into` with the bytes of the strip's extents, joined in order.
fn Image.read(self, strip: Rectangle, edit into: [u8]) {
  var filled: Size = 0
  for extent in strips.extents(strip, @header) {
    if @file.read_at(extent.at, edit into[filled..filled + extent.size]) < extent.size {
      fail bad_file(@path, "it shrank while it was being read")
    }

    filled += extent.size
  }
}

spec fn lines_up(a: Header, b: Header) -> Bool {
  a.width == b.width and a.height == b.height and a.placement.conflict(b.placement) is none
}

// Fails if this image's pixels aren't in the same places as `other`'s, as far as the headers say.
fn Image.check_lines_up(self, other: Image) {
  claim succeeds == lines_up(@header, other.header)

  (mine, theirs) = (@header, other.header)
  if (mine.width, mine.height) != (theirs.width, theirs.height) {
    sizes =
      "{mine.width} by {mine.height} pixels, but {other.path} is {theirs.width} by {theirs.height}"
    fail bad_file(@path, "it's {sizes}")
  }

  if mine.placement.conflict(theirs.placement) is some(key) {
    fail bad_file(@path, "its {key} differs from that of {other.path}")
  }
}

// Whether both have all of their gains, offsets and scale factor, and all of them agree.
pub spec fn have_same_units(a: Header, b: Header) -> Bool {
  every which: UnitKey { agree_on(which, a, b) }
}

spec fn agree_on(which: UnitKey, a: Header, b: Header) -> Bool {
  a.units.values(which, a.band_count) is some(ours)
    and b.units.values(which, b.band_count) is some(theirs)
    and ours.size == theirs.size
    and every band, value in ours { units.agree(value, theirs[band]) }
}

// Fails if this image's levels aren't in the same units as `other`'s, as far as the headers say.
pub fn Image.check_same_units(self, other: Image) {
  claim succeeds == have_same_units(@header, other.header)

  for which in UnitKey.all { @check_agrees_on(which, other) }
}

fn Image.check_agrees_on(self, which: UnitKey, other: Image) {
  claim succeeds == agree_on(which, @header, other.header)

  (ours, theirs) = (@unit_values(which), other.unit_values(which))
  is_same = ours.size == theirs.size
    and every band, value in ours { units.agree(value, theirs[band]) }
  if not is_same {
    differ = if which.is_per_band { "differ from those" } else { "differs from that" }
    fail @bad_units(which, "{differ} of {other.path}")
  }
}

fn Image.unit_values(self, which: UnitKey) -> List<F64> {
  problem = if which.is_per_band {
    "aren't one finite number for each band"
  } else {
    "isn't one finite number"
  }

  @header.units.values(which, @header.band_count) else fail @bad_units(which, problem)
}

fn Image.bad_units(self, which: UnitKey, problem: Str) -> BadFile {
  hint = "If the levels are comparable anyway, pass --same-units"
  bad_file(@path, "its {which.key} (in {@header_path}) {problem}. {hint}")
}

// One date's image, and its cloud mask if it has one.
pub type Capture { pub readonly image: Image, mask: Image? }
  claim if @mask is some(mask) {
    mask.header.band_count == 1 and lines_up(mask.header, @image.header)
  }

pub fn Capture.open(image_name: Setting, mask_name: Setting?, colors: Colors) -> Capture {
  image = Image.open(image_name)
  Header { band_count, sample_type, .. } = image.header
  if band_count != colors.band_count() {
    fail bad_file(
      image.path,
      "it has {band_count.with_noun("band", "bands")}, but the colors have {colors.band_count()}",
    )
  }

  if colors.lowest() < F64(sample_type.lowest) or colors.highest() > F64(sample_type.highest) {
    range = "{sample_type.lowest} to {sample_type.highest}"
    fail bad_file(image.path, "it holds levels from {range}, but the colors go beyond those")
  }

  mask = Image.open(mask_name else return Capture { image, mask: none })
  if mask.header.band_count != 1 {
    fail bad_file(mask.path, "a cloud mask has to have one band")
  }

  mask.check_lines_up(image)
  Capture { image, mask }
}

// Whether each image of one date, counting its mask, lines up with each of the other's.
pub spec fn all_line_up(a: Capture, b: Capture) -> Bool {
  every ours in a.headers() {
    every theirs in b.headers() { lines_up(ours, theirs) }
  }
}

spec fn Capture.headers(self) -> [Header] {
  if @mask is some(mask) { [@image.header, mask.header] } else { [@image.header] }
}

// Every pair is checked, since an image that doesn't say where it is lines up with any other.
pub fn Capture.check_lines_up(self, other: Capture) {
  claim succeeds == all_line_up(self, other)

  @image.check_lines_up(other.image)
  if other.mask is some(theirs) { @image.check_lines_up(theirs) }
  if @mask is some(ours) {
    ours.check_lines_up(other.image)
    if other.mask is some(theirs) { ours.check_lines_up(theirs) }
  }
}

// Reads a strip into `into`, which has to be for this capture alone. `scratch` holds any bytes that
// have to be rearranged.
pub fn Capture.read(self, strip: Rectangle, edit into: Pixels, edit scratch: List<u8>) {
  header = @image.header
  count = strip.row_count * strip.width
  into.resize(count)

  if @mask is some(mask) {
    gap = mask.header.stored_no_data() else 0
    if mask.header.sample_type.bytes == 1 {
      mask.read(strip, edit into.mask[..count])
      into.gap_mark = u8(gap)
    } else {
      pixels.grow(edit scratch, 2 * count)
      mask.read(strip, edit scratch)
      narrow_mask(scratch[..2 * count], gap, edit into.mask[..count])
      into.gap_mark = narrowed_gap
    }
  }

  sample_count = count * header.band_count
  if strips.is_planar(strip, header) {
    @image.read(strip, edit into.planes)
  } else {
    size = sample_count * header.sample_type.bytes
    pixels.grow(edit scratch, size)
    @image.read(strip, edit scratch)
    strips.arrange(strip, header, scratch[..size], edit into.planes[..2 * sample_count])
  }
}

const narrowed_gap: u8 = 2

// Turns a mask of 16 bits into one of 8, in which `gap` is still unlike any other value.
simd fn narrow_mask(stored: [u8], gap: u16, edit mask: [u8]) {
  require stored.size == 2 * mask.size
  claim every i, mark in mask {
    (mark == 0) == (stored.le16(2 * i) == 0)
      and (mark == narrowed_gap) == (gap != 0 and stored.le16(2 * i) == gap)
  }

  for i in 0..mask.size {
    bits = stored.load_le16(2 * i)
    mask[i] = if bits == 0 { 0 } else if bits == gap { narrowed_gap } else { 1 }
  }
}

// Every file that it's read from.
pub fn Capture.paths(self) -> List<Path> {
  var paths: List<Path> = [@image.path, @image.header_path]
  if @mask is some(mask) { paths.extend([mask.path, mask.header_path]) }
  paths
}
