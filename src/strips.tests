import random
import ./envi { Dimension, Interleave }
import ./pixels { Pixels }
import ./samples

type Few = Int where 1 <= it <= 5

// Writes levels[band][row][column] as the format describes.
fn encode(header: Header, levels: [List<List<Int>>]) -> List<u8> {
  var placed = List<((Int, Int, Int), Int)>()
  for band, rows in levels {
    for row, line in rows {
      for column, level in line {
        position = match header.interleave {
          :bsq => (band, row, column)
          :bil => (row, band, column)
          :bip => (row, column, band)
        }

        placed.push((position, level))
      }
    }
  }

  var file = List.filled(header.offset, u8(0xee))
  for (_, level) in placed.sorted() {
    if header.sample_type is :unsigned8 {
      file.push(u8(level))
    } else if header.is_big_endian {
      file.put_be16(u16.wrap(level))
    } else {
      file.put_le16(u16.wrap(level))
    }
  }

  file
}

test "the strips of any layout, or of any window, hold each sample once, in order" (
  width: Few,
  height: Few,
  band_count: Few,
  offset: u8,
  strip_rows: Few,
  seed: u32,
) {
  expect_every_layout(width, height, band_count, offset, strip_rows, seed)
}

test "strips that are wide enough for vectors hold each sample once, in order" {
  expect_every_layout(35, 3, each(3..=9), 0, 2, 1)
}

fn expect_every_layout(
  width: Dimension,
  height: Dimension,
  band_count: Dimension,
  offset: u8,
  strip_rows: Few,
  seed: u32,
) {
  sample_type = each(samples.readable_types)
  interleave = each(Interleave.all)
  is_big_endian = each(false, true)
  header = Header { width, height, band_count, sample_type, interleave, is_big_endian, offset }
  var rng = random.new(seed)
  levels = List.filled_by(band_count, _ => List.filled_by(height, _ => List.filled_by(width, _ => {
    [
      sample_type.lowest,
      sample_type.highest,
      rng.between(sample_type.lowest, sample_type.highest),
    ][rng.below(3)]
  })))

  file = encode(header, levels)
  expect file.size == header.file_size()

  window = each(Rectangle.whole(header), samples.any_window(width, height, edit rng))
  var decoded = List.filled(band_count, List<Int>())
  var pixels = Pixels.new(header)
  for strip in window.cut(strip_rows) {
    bytes = extents(strip, header).flat_map(extent => copy file[extent.at..extent.at + extent.size])
    pixels.resize(strip.row_count * window.width)
    edit planes = pixels.planes[..2 * strip.row_count * window.width * band_count]
    arrange(strip, header, bytes, edit planes)
    if is_planar(strip, header) { expect planes == bytes }
    for band, part in pixels.batch(0, pixels.count).bands {
      decoded[band].extend(samples.levels(part))
    }
  }

  expect decoded == levels.map(rows => samples.crop(rows, window).flatten())
}
