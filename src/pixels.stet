// A strip of one date's pixels, still as whole numbers. Its memory is reused for the next strip.
import cpu/simd512
import ./envi { Header }
import ./screening { Scene }
import ./solver { Band }

// Vector loops take this many pixels at a time, so that many spare ones follow the last.
pub const group_size = 32

pub data Pixels {
  band_count: envi.Dimension,
  bias: u16,  // 32,768 for signed samples, and otherwise 0
  no_data: F32?,
  count: Size = 0,
  planes: List<u8> = [],  // each band in turn, as `count` little-endian samples of 16 bits
  mask: List<u8> = [],    // 0 where the sky is clear
}

pub fn Pixels.new(header: Header) -> Pixels {
  bias = u16(-header.sample_type.lowest)
  Pixels { band_count: header.band_count, bias, no_data: header.no_data }
}

// Makes room for `count` pixels. The mask stays clear unless it's written to.
pub fn Pixels.resize(edit self, count: Size) {
  @count = count
  grow(edit @planes, 2 * (count * @band_count + group_size))
  grow(edit @mask, count + group_size)
}

pub fn grow(edit bytes: List<u8>, size: Size) {
  if bytes.size >= size { return }
  bytes.reserve_exact(size - bytes.size)
  bytes.grow_to(size, 0)
}

// The pixels from `start` up to `end`.
pub simd fn Pixels.scene(self, start: Size, end: Size) -> Scene {
  require start <= end <= @count

  simd512.enable()

  var bands = List<Band>()
  for band in 0..@band_count {
    samples = @planes[2 * (band * @count + start)..2 * (band * @count + end)]
    bands.push(List.filled_by(samples.size / 2, i => level(samples.load_le16(2 * i), @bias)))
  }

  Scene { bands, cloud_mask: @mask[start..end].map(flag => F32(flag)), no_data: @no_data }
}

pub inline fn level(sample: u16, bias: u16) -> F32 { F32(i32(sample ^ bias) - i32(bias)) }
