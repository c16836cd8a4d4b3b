import codec
import system { FakeDisk }
import ./samples { colors_csv, header_text, image_bytes, landsat, mixture }

fn disk() -> FakeDisk {
  var disk = FakeDisk.new()
  disk.files["colors.csv"] = copy colors_csv.bytes
  disk.files["a.img"] = image_bytes([mixture(1000, 0, 0), mixture(0, 0, 1000)])
  disk.files["a.hdr"] = header_text(2, 1).into_bytes()
  disk.files["mask"] = [0, 7]
  disk.files["mask.hdr"] = samples.mask_header_text(2, 1).into_bytes()
  disk
}

with Fs, Disk, FileInfo, FileControl = disk()

fn refusal(image: Setting, mask: Setting? = none) -> Text {
  _ = Capture.open(image, mask, read_colors("colors.csv")) catch problem { return "{problem}" }
  "accepted"
}

fn edit_file(name: Str, from: Str, to: Str) { Fs.files[name] = Fs.files[name].replace(from, to) }

fn first_row(capture: Capture) -> Pixels {
  var row = Pixels.new(capture.image.header), scratch = List<u8>()
  capture.read(
    Rectangle { ..Rectangle.whole(capture.image.header), row_count: 1 },
    edit row,
    edit scratch,
  )
  row
}

test "reads an image with its mask" {
  row = first_row(Capture.open("a.img", "mask", landsat()))
  bands = row.batch(0, row.count).bands
  expect samples.levels(bands[0]) == [120, 1800] and samples.levels(bands[5]) == [680, 6650]
  expect row.mask == [0, 7]
  expect first_row(Capture.open("a.img", none, landsat())).mask == [0, 0]
}

test "either byte of a 16-bit mask marks a cloud" {
  Fs.files["mask"] = each(copy [u8(0), 0, 0, 1][..], copy [u8(0), 0, 1, 0][..])
  edit_file("mask.hdr", "data type = 1", "data type = 12")
  expect first_row(Capture.open("a.img", "mask", landsat())).mask == [0, 1]
}

test "the header has to be beside the image" {
  expect refusal("a.hdr") == "a.hdr: name the image's file of samples, and not its header"
  expect refusal("colors.csv") == "colors.csv: there's no ENVI header (.hdr) beside it"
  Fs.files["a.img.hdr"] = copy "ENVI".bytes
  expect refusal("a.img") == "a.img.hdr: `samples` is missing"
}

test "a file has to be as long as its header says" {
  size = each(0, 23, 25)
  Fs.files["a.img"] = List.filled(size, u8(0))
  expect refusal("a.img") == "a.img: it has {size} bytes, but its header describes 24"
}

test "a file that shrinks isn't read as zeros" {
  capture = Capture.open("a.img", none, landsat())
  io.open_to_write("a.img").resize(20)
  expect first_row(capture) fails BadFile { reason: "it shrank while it was being read", .. }
}

test "the colors have to suit the image" {
  expect refusal("mask") == "mask: it has 1 band, but the colors have 6"
  edit_file("colors.csv", "6250", "40000")
  expect refusal("a.img")
    == "a.img: it holds levels from -32768 to 32767, but the colors go beyond those"
  edit_file("colors.csv", "soil", "sand")
  expect refusal("a.img") == "colors.csv: line 4: expected leaves, dead_wood, soil or shade"
}

test "a mask has to suit the image" {
  expect refusal("a.img", "a.img") == "a.img: a cloud mask has to have one band"
  Fs.files["mask.hdr"] = samples.mask_header_text(1, 2).into_bytes()
  expect refusal("a.img", "mask") == "mask: it's 1 by 2 pixels, but a.img is 2 by 1"
}

test "images that say where they are have to agree" {
  Fs.files["mask.hdr"].extend("map info = \{{samples.map_info}}")
  expect refusal("a.img", "mask") == "accepted"
  edit_file("mask.hdr", "600000", "600030")
  expect refusal("a.img", "mask") == "mask: its map info differs from that of a.img"
}

test "a mask's no-data value is told from any other that shares its bytes" {
  (code, byte_order, declared, stored, are_gaps) = each(
    (1, 1, "9", "0901", [true, false]),
    (1, 0, "-1", "ff01", [false, false]),
    (1, 0, "265", "0901", [false, false]),
    (1, 0, "9.5", "090a", [false, false]),
    (2, 0, "-1", "ffffff00", [true, false]),
    (2, 0, "65535", "ffff0200", [false, false]),
    (12, 0, "2.0", "02000002", [true, false]),
    (12, 1, "2.0", "02000002", [false, true]),
  )
  Fs.files["mask"] = codec.from_hex(stored) else panic("it's hex")
  edit_file("mask.hdr", "data type = 1", "data type = {code}\nbyte order = {byte_order}")
  Fs.files["mask.hdr"].extend("data ignore value = {declared}")
  row = first_row(Capture.open("a.img", "mask", landsat()))
  expect not row.mask.has(0) and row.mask.map(mark => mark == row.gap_mark) == are_gaps
}
