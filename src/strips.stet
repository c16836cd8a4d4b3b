// An image is worked on a strip of rows at a time, so that it never has to fit in memory.
import cpu/simd512
import ./envi { Dimension, Header }

// Some columns of some rows.
pub data Strip { first_row: Size, row_count: Size, first_column: Size, width: Dimension }

// Two dates' strips then fit in a core's own cache.
const samples_per_strip = 3 << 16

pub fn Strip.whole(header: Header) -> Strip {
  Strip { first_row: 0, row_count: header.height, first_column: 0, width: header.width }
}

// The row after its last.
pub fn Strip.end(self) -> Size { @first_row + @row_count }

// The column after its last.
pub fn Strip.end_column(self) -> Size { @first_column + @width }

pub fn Strip.is_within(self, header: Header) -> Bool {
  @end() <= header.height and @end_column() <= header.width
}

// Adds this many pixels on every side, as far as the image goes.
pub fn Strip.with_margin(self, pixels: Size, header: Header) -> Strip {
  (first_row, first_column) = (max(0, @first_row - pixels), max(0, @first_column - pixels))
  Strip {
    first_row,
    row_count: min(@end() + pixels, header.height) - first_row,
    first_column,
    width: min(@end_column() + pixels, header.width) - first_column,
  }
}

// How many rows to read at a time.
pub fn Strip.rows_per_read(self, header: Header) -> Size {
  rows = max(1, samples_per_strip / (@width * header.band_count))

  // Longer strips would save few reads of these files, and a lone row of `bil` is already planar.
  if header.interleave is not :bsq and rows < 8 { 1 } else { rows }
}

// Where one of its parts begins, or where it ends if there are no more.
pub spec fn Strip.row_at(self, parts: [Strip], i: Int) -> Int {
  if 0 <= i < parts.size { parts[i].first_row } else { @first_row + @row_count }
}

pub fn Strip.cut(self, rows: Size) -> List<Strip> {
  require rows > 0

  // The parts follow one another, and have each row once.
  claim @row_at(result, 0) == @first_row
  claim every i, part in result {
    part.row_count > 0
      and part.first_row >= @first_row
      and part.first_row + part.row_count == @row_at(result, i + 1) <= @first_row + @row_count
  }

  claim every part in result { part.first_column == @first_column and part.width == @width }

  List.filled_by(@row_count.ceil_div(rows), i => {
    Strip { ..self, first_row: @first_row + i * rows, row_count: min(rows, @row_count - i * rows) }
  })
}

// A run of bytes in a file.
pub data Extent { at: Size, size: Size }

// Where a strip's samples are in the file.
pub fn Strip.extents(self, header: Header) -> List<Extent> {
  whole_rows = @row_extents(header)
  if @width == header.width { return whole_rows }

  // Those are made of lines that cross the image, in one band or in all of them at once.
  column = header.sample_type.bytes * if header.interleave is :bip { header.band_count } else { 1 }
  line = header.width * column
  whole_rows.flat_map(extent => List.filled_by(extent.size / line, i => {
    Extent { at: extent.at + i * line + @first_column * column, size: @width * column }
  }))
}

// The same, with all of the image's columns.
fn Strip.row_extents(self, header: Header) -> List<Extent> {
  line = header.width * header.sample_type.bytes
  match header.interleave {
    :bsq => List.filled_by(header.band_count, band => Extent {
      at: header.offset + (band * header.height + @first_row) * line,
      size: @row_count * line,
    })
    :bil | :bip => [
      Extent {
        at: header.offset + @first_row * header.band_count * line,
        size: @row_count * header.band_count * line,
      },
    ]
  }
}

// Whether the strip's extents, joined in order, are already *planes*: each band in turn, as
// little-endian samples of 16 bits.
pub fn Strip.is_planar(self, header: Header) -> Bool {
  is_in_order = header.interleave is :bsq or (header.interleave is :bil and @row_count == 1)
  is_in_order and header.sample_type.bytes == 2 and not header.is_big_endian
}

// Turns the bytes of the strip's extents, joined in order, into planes.
pub fn Strip.arrange(self, header: Header, stored: [u8], edit planes: [u8]) {
  Header { band_count, sample_type, .. } = header
  match header.interleave {
    :bsq => widen(stored, sample_type, edit planes)
    :bil => for band in 0..band_count {
      for row in 0..@row_count {
        line = stored.chunk(row * band_count + band, @width * sample_type.bytes)
        widen(line, sample_type, edit planes.chunk(band * @row_count + row, 2 * @width))
      }
    }
    :bip => if sample_type.bytes == 2 {
      split(stored, band_count, edit planes)
    } else {
      var wide = List.filled(planes.size, u8(0))
      widen(stored, sample_type, edit wide)
      split(wide, band_count, edit planes)
    }
  }

  if sample_type.bytes == 2 and header.is_big_endian { swap_each(edit planes) }
}

simd fn widen(stored: [u8], sample_type: envi.SampleType, edit samples: [u8]) {
  if sample_type.bytes == 2 {
    samples.copy_from(stored)
  } else {
    edit wide = samples[..2 * stored.size]
    for i, byte in stored { wide.store_le16(2 * i, byte) }
  }
}

simd fn swap_each(edit samples: [u8]) {
  for i in 0..samples.size / 2 {
    samples.store_le16(2 * i, samples.load_le16(2 * i).swap_bytes())
  }
}

// Splits 16-bit samples that are stored by pixel. Vectors can only be shuffled for a number of
// bands that's known in advance, so the usual ones each have their own code.
fn split(stored: [u8], band_count: Dimension, edit planes: [u8]) {
  done = match band_count {
    3 => split_groups<3>(stored, edit planes)
    4 => split_groups<4>(stored, edit planes)
    5 => split_groups<5>(stored, edit planes)
    6 => split_groups<6>(stored, edit planes)
    7 => split_groups<7>(stored, edit planes)
    8 => split_groups<8>(stored, edit planes)
    else => 0
  }

  count = stored.size / (2 * band_count)
  for band in 0..band_count {
    edit plane = planes.chunk(band, 2 * count)
    for i in done..count {
      plane.store_le16(2 * i, stored.load_le16(2 * (i * band_count + band)))
    }
  }
}

// Splits 32 pixels of `n` bands at a time, and returns how many it did.
simd fn split_groups<n>(stored: [u8], edit planes: [u8]) -> Size {
  simd512.enable()

  count = stored.size / (2 * n)
  for group in 0..count / 32 {
    bytes = stored.chunk(group, 64 * n)
    var mixed = [[u16(0); 32]; n], bands = [[u16(0); 32]; n]
    for part in 0..n {
      for k in 0..32 { mixed[part][k] = bytes.load_le16(64 * part + 2 * k) }
    }

    for band in 0..n {
      for k in 0..32 {
        bands[band][k] = mixed[(n * k + band) / 32][(n * k + band) % 32]
      }
    }

    for band in 0..n {
      at = 2 * band * count + 64 * group
      edit samples = planes[at..at + 64]
      for k in 0..32 { samples.store_le16(2 * k, bands[band][k]) }
    }
  }

  count / 32 * 32
}
