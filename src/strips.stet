// An image is worked on a strip of rows at a time, so that it never has to fit in memory.
import ./envi { Header }
import ./solver { Band }

pub data Strip { first_row: Size, row_count: Size }

// A strip's floats then fit in a core's own cache.
const samples_per_strip = 1 << 17

// This many strips are shared among the cores at a time, and their results are held in memory.
pub const batch_size = 128

pub fn cut(header: Header, max_samples: Size = samples_per_strip) -> List<Strip> {
  rows = max(1, max_samples / (header.width * header.band_count))
  List.filled_by(header.height.ceil_div(rows), i => {
    Strip { first_row: i * rows, row_count: min(rows, header.height - i * rows) }
  })
}

// A run of bytes in a file.
pub data Extent { at: Size, size: Size }

// Where a strip's samples are in the file.
pub fn Strip.extents(self, header: Header) -> List<Extent> {
  line = header.width * header.sample_type.bytes
  match header.interleave {
    :bsq => List.filled_by(header.band_count, band => Extent {
      at: header.offset + (band * header.height + @first_row) * line,
      size: @row_count * line,
    })
    :bil | :bip => [
      Extent {
        at: header.offset + @first_row * header.band_count * line,
        size: @row_count * header.band_count * line,
      },
    ]
  }
}

// Decodes the bytes of the strip's extents, joined in order.
pub fn Strip.decode(self, header: Header, bytes: [u8]) -> List<Band> {
  Header { width, band_count, .. } = header
  List.filled_by(band_count, band => {
    var levels = List.filled(@row_count * width, F32(0))
    for row in 0..@row_count {
      (first, stride) = match header.interleave {
        :bsq => ((band * @row_count + row) * width, 1)
        :bil => ((row * band_count + band) * width, 1)
        :bip => (row * width * band_count + band, band_count)
      }

      line = bytes[first * header.sample_type.bytes..]
      decode_line(header, line, stride, edit levels[row * width..(row + 1) * width])
    }

    levels
  })
}

// Decodes every `stride`th sample. The loops for adjacent samples are apart, so that they
// vectorize.
simd fn decode_line(header: Header, bytes: [u8], stride: envi.Dimension, edit levels: [F32]) {
  Header { sample_type, is_big_endian, .. } = header
  bias = u16(-sample_type.lowest)
  if sample_type is :unsigned8 and stride == 1 {
    for i, byte in bytes[..levels.size] { levels[i] = F32(byte) }
  } else if sample_type is :unsigned8 {
    for i in 0..levels.size { levels[i] = F32(bytes[i * stride]) }
  } else if stride == 1 {
    line = bytes[..2 * levels.size]
    for i in 0..levels.size {
      levels[i] = level(line.load_le16(2 * i), is_big_endian, bias)
    }
  } else {
    for i in 0..levels.size {
      levels[i] = level(bytes.load_le16(2 * i * stride), is_big_endian, bias)
    }
  }
}

// `bias` is 32,768 for a signed sample, and otherwise 0.
inline fn level(stored: u16, is_big_endian: Bool, bias: u16) -> F32 {
  bits = if is_big_endian { stored.swap_bytes() } else { stored }
  F32(i32(bits ^ bias) - i32(bias))
}
