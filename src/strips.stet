// A *strip* is the few rows that are read at once, so that an image never has to fit in memory.
import cpu/simd512
import ./envi { Dimension, Header }
import ./rectangle { Rectangle }

// Two dates' strips then fit in a core's own cache.
const samples_per_strip = 3 << 16

// How many rows of this width to read at a time.
pub fn rows_per_strip(width: Dimension, header: Header) -> Size {
  rows = max(1, samples_per_strip / (width * header.band_count))

  // Longer strips would save few reads of these files, and a lone row of `bil` is already planar.
  if header.interleave is not :bsq and rows < 8 { 1 } else { rows }
}

// A run of bytes in a file.
pub data Extent { at: Size, size: Size }

// Where a strip's samples are in the file.
pub fn extents(strip: Rectangle, header: Header) -> List<Extent> {
  whole_rows = row_extents(strip, header)
  if strip.width == header.width { return whole_rows }

  // Those are made of lines that cross the image, in one band or in all of them at once.
  column = header.sample_type.bytes * if header.interleave is :bip { header.band_count } else { 1 }
  line = header.width * column
  whole_rows.flat_map(extent => List.filled_by(extent.size / line, i => {
    Extent { at: extent.at + i * line + strip.first_column * column, size: strip.width * column }
  }))
}

// The same, with all of the image's columns.
fn row_extents(strip: Rectangle, header: Header) -> List<Extent> {
  line = header.width * header.sample_type.bytes
  match header.interleave {
    :bsq => List.filled_by(header.band_count, band => Extent {
      at: header.offset + (band * header.height + strip.first_row) * line,
      size: strip.row_count * line,
    })
    :bil | :bip => [
      Extent {
        at: header.offset + strip.first_row * header.band_count * line,
        size: strip.row_count * header.band_count * line,
      },
    ]
  }
}

// Whether the strip's extents, joined in order, are already *planes*: each band in turn, as
// little-endian samples of 16 bits.
pub fn is_planar(strip: Rectangle, header: Header) -> Bool {
  is_in_order = header.interleave is :bsq or (header.interleave is :bil and strip.row_count == 1)
  is_in_order and header.sample_type.bytes == 2 and not header.is_big_endian
}

// Turns the bytes of the strip's extents, joined in order, into planes.
pub fn arrange(strip: Rectangle, header: Header, stored: [u8], edit planes: [u8]) {
  Header { band_count, sample_type, .. } = header
  match header.interleave {
    :bsq => widen(stored, sample_type, edit planes)
    :bil => for band in 0..band_count {
      for row in 0..strip.row_count {
        line = stored.chunk(row * band_count + band, strip.width * sample_type.bytes)
        widen(line, sample_type, edit planes.chunk(band * strip.row_count + row, 2 * strip.width))
      }
    }
    :bip => if sample_type.bytes == 2 {
      split(stored, band_count, edit planes)
    } else {
      var wide = List.filled(planes.size, u8(0))
      widen(stored, sample_type, edit wide)
      split(wide, band_count, edit planes)
    }
  }

  if sample_type.bytes == 2 and header.is_big_endian { swap_each(edit planes) }
}

simd fn widen(stored: [u8], sample_type: envi.SampleType, edit samples: [u8]) {
  if sample_type.bytes == 2 {
    samples.copy_from(stored)
  } else {
    edit wide = samples[..2 * stored.size]
    for i, byte in stored { wide.store_le16(2 * i, byte) }
  }
}

simd fn swap_each(edit samples: [u8]) {
  for i in 0..samples.size / 2 {
    samples.store_le16(2 * i, samples.load_le16(2 * i).swap_bytes())
  }
}

// Splits 16-bit samples that are stored by pixel. Vectors can only be shuffled for a number of
// bands that's known in advance, so the usual ones each have their own code.
fn split(stored: [u8], band_count: Dimension, edit planes: [u8]) {
  done = match band_count {
    3 => split_groups<3>(stored, edit planes)
    4 => split_groups<4>(stored, edit planes)
    5 => split_groups<5>(stored, edit planes)
    6 => split_groups<6>(stored, edit planes)
    7 => split_groups<7>(stored, edit planes)
    8 => split_groups<8>(stored, edit planes)
    else => 0
  }

  count = stored.size / (2 * band_count)
  for band in 0..band_count {
    edit plane = planes.chunk(band, 2 * count)
    for i in done..count {
      plane.store_le16(2 * i, stored.load_le16(2 * (i * band_count + band)))
    }
  }
}

// Splits 32 pixels of `n` bands at a time, and returns how many it did.
simd fn split_groups<n>(stored: [u8], edit planes: [u8]) -> Size {
  simd512.enable()

  count = stored.size / (2 * n)
  for group in 0..count / 32 {
    bytes = stored.chunk(group, 64 * n)
    var mixed = [[u16(0); 32]; n], bands = [[u16(0); 32]; n]
    for part in 0..n {
      for k in 0..32 { mixed[part][k] = bytes.load_le16(64 * part + 2 * k) }
    }

    for band in 0..n {
      for k in 0..32 {
        bands[band][k] = mixed[(n * k + band) / 32][(n * k + band) % 32]
      }
    }

    for band in 0..n {
      at = 2 * band * count + 64 * group
      edit samples = planes[at..at + 64]
      for k in 0..32 { samples.store_le16(2 * k, bands[band][k]) }
    }
  }

  count / 32 * 32
}
