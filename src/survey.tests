import random
import system { FakeDisk }
import ./envi { Dimension }
import ./images { Capture }
import ./output
import ./pair { PairOptions }
import ./plain_maps { flood_fill, listed, plain_margin }
import ./rectangle { Rectangle }
import ./samples { blue_roof, cloud, crop, header_text, image_bytes, landsat, mixture }
import ./window { WindowRequest }

with Fs, Disk, FileInfo, FileControl = FakeDisk.new()

fn whole_or_window(width: Dimension, height: Int, edit rng: random.Rng) -> Rectangle {
  whole = Rectangle { first_row: 0, row_count: height, first_column: 0, width }
  each(whole, samples.any_window(width, height, edit rng))
}

// Opens a.img and b.img, and with `has_masks`, a-mask.img and b-mask.img.
fn open_pair(window: Rectangle, margin: Int, has_masks: Bool = false) -> Pair {
  before = Capture.open("a.img", if has_masks { "a-mask.img" } else { none }, landsat())
  after = Capture.open("b.img", if has_masks { "b-mask.img" } else { none }, landsat())
  bounds = "{window.first_row},{window.first_column},{window.end() - 1},{window.end_column() - 1}"
  request = WindowRequest.read(bounds) else panic("a rectangle's bounds are in order")
  Pair.new(before, after, samples.method(), PairOptions {
    cloud_margin: u8(margin),
    window: request,
  })
}

fn any_pixel(edit rng: random.Rng) -> List<Int> {
  match rng.below(40) {
    0 => cloud
    1 => blue_roof
    2 => List.filled(6, -9999)
    3..=6 => mixture(100, 250, 500)
    7..=12 => mixture(350, 130, 70)
    else => mixture(450, 30, 20)
  }
}

test "a survey in sections, on several cores, matches its part of a plain one of the whole image" (
  seed: u32,
) {
  var rng = random.new(seed)
  (width, height) = (1 + rng.below(9), 1 + rng.below(12))
  (margin, section_rows) = ([0, 0, 1, 2, 255][rng.below(5)], 1 + rng.below(6))
  dates = List.filled_by(2, _ => List.filled_by(width * height, _ => any_pixel(edit rng)))
  for i, name in ["a", "b"] {
    Fs.files["{name}.img"] = image_bytes(dates[i])
    Fs.files["{name}.hdr"] = header_text(width, height).into_bytes()
  }

  method = samples.method()
  (first, second) = (samples.stored(dates[0], -9999), samples.stored(dates[1], -9999))
  verdicts = method.compare(first.batch(0, first.count), second.batch(0, second.count))
  window = whole_or_window(width, height, edit rng)
  grid = crop(plain_margin(verdicts.chunks(width).map(row => copy row), margin), window)

  pair = open_pair(window, margin)
  survey = output.save_image("out", "map", "", window.width * window.row_count, [], map => {
    Survey.in_sections(pair, section_rows, map)
  })

  expect Fs.files["out/map.img"] == grid.flatten().map(verdict => u8(Int(verdict)))
  expect listed(survey.patches) == flood_fill(grid)
  expect survey.totals[..] == Verdict.all.map(kind => grid.flatten().count(found => found == kind))
}

test "the rows that are kept have their margins, and each loss pixel's own fall" (seed: u32) {
  var rng = random.new(seed)
  (width, height) = (1 + rng.below(9), 1 + rng.below(12))
  (margin, section_rows) = ([0, 1, 1, 2, 255][rng.below(5)], 1 + rng.below(6))

  // A cover of 1,000 falls to twice the leaves that are left. -1 stands for a cloud.
  leaves = List.filled_by(width * height, _ => if rng.chance(0.04) { -1 } else { rng.below(501) })
  Fs.files["a.img"] = image_bytes(leaves.map(_ => mixture(500, 0, 0)))
  Fs.files["b.img"] = image_bytes(leaves.map(left => if left < 0 {
    copy cloud
  } else {
    mixture(left, 0, 500 - left)
  }))

  for name in ["a", "b"] {
    Fs.files["{name}.hdr"] = header_text(width, height).into_bytes()
  }

  verdicts: List<Verdict> = leaves.map(left => match left {
    -1 => :cloudy
    0..=199 => :cleared
    200..=450 => :damaged
    else => :intact
  })

  window = whole_or_window(width, height, edit rng)
  (_, kept) = Survey.in_sections_with_rows(open_pair(window, margin), section_rows)

  grid = crop(plain_margin(verdicts.chunks(width).map(row => copy row), margin), window)
  expect kept.map(row => row.verdicts) == grid
  leaves_left = crop(leaves.chunks(width).map(row => copy row), window)
  for y, row in kept {
    columns = List.filled_by(window.width, x => x).filter(x => grid[y][x].is_loss())
    expect row.falls == columns.map(x => u16(1000 - 2 * leaves_left[y][x]))
  }
}

// Saves a mask of any type and byte order, which may declare a no-data value. Returns that, and the
// values that it holds. Most are 0, and many of the rest share a byte with each other.
fn any_mask(name: Str, width: Int, height: Int, edit rng: random.Rng) -> (Int?, List<Int>) {
  (kind, is_big_endian) = (samples.readable_types[rng.below(3)], rng.chance(0.5))
  values = [0, 1, 2, 255, 256, 257, 512, 65_535, -1, -256, -9999]
  marks = values.filter(value => kind.lowest <= value <= kind.highest)
  declared = if rng.chance(0.8) { values[rng.below(values.size)] } else { none }
  mask = List.filled_by(width * height, _ => match rng.below(8) {
    0 => marks[rng.below(marks.size)]
    1 if declared is some(value) and marks.has(value) => value
    else => 0
  })

  Fs.files["{name}.img"] = mask.flat_map(mark => {
    bytes = copy u16.wrap(mark).le_bytes()[..kind.bytes]
    if is_big_endian { bytes.reversed() } else { bytes }
  })

  var header = samples.mask_header_text(width, height).replace("type = 1", "type = {kind.code}")
  header.add("byte order = {Int(is_big_endian)}\n")
  if declared is some(value) { header.add("data ignore value = {value}\n") }
  Fs.files["{name}.hdr"] = header.into_bytes()
  (declared, mask)
}

// All of the forest is cleared, so any pixel that's wrongly left out of a margin shows as loss.
test "every masked cloud has its margin, blanked or not, and no gap has one" (seed: u32) {
  var rng = random.new(seed)
  (width, height, margin) = (1 + rng.below(40), 1 + rng.below(4), rng.below(3))
  var verdicts = List.filled(width * height, Verdict.cleared)
  for (name, clear_pixel) in [("a", mixture(450, 30, 20)), ("b", mixture(100, 250, 500))] {
    no_data = [-9999, 20_000][rng.below(2)]
    (declared, mask) = any_mask("{name}-mask", width, height, edit rng)
    var pixels = List<List<Int>>()
    for at, mark in mask {
      is_blank = rng.chance(if mark == 0 { 0.1 } else { 0.7 })
      pixels.push(if is_blank { List.filled(6, no_data) } else { copy clear_pixel })
      if mark != 0 and not (is_blank and declared == mark) {
        verdicts[at] = :cloudy
      } else if is_blank and verdicts[at] != :cloudy {
        verdicts[at] = :no_data
      }
    }

    Fs.files["{name}.img"] = image_bytes(pixels)
    Fs.files["{name}.hdr"] = header_text(width, height).replace("-9999", "{no_data}").into_bytes()
  }

  window = whole_or_window(width, height, edit rng)
  pair = open_pair(window, margin, has_masks: true)
  _ = output.save_image("out", "map", "", window.width * window.row_count, [], map => {
    Survey.in_sections(pair, 2, map)
  })

  grid = crop(plain_margin(verdicts.chunks(width).map(row => copy row), margin), window)
  expect Fs.files["out/map.img"] == grid.flatten().map(verdict => u8(Int(verdict)))
}
