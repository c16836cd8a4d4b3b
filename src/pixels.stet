// A strip of one date's pixels, still as whole numbers. Its memory is reused for the next strip.
import ./bands { Band, Level }
import ./envi { Header }
import ./screening { Scene }

pub data Pixels {
  band_count: envi.Dimension,
  bias: u16,  // 32,768 for signed samples, and otherwise 0
  no_data: Level?,
  count: Size = 0,
  planes: List<u8> = [],  // each band in turn, as `count` little-endian samples of 16 bits
  mask: List<u8> = [],    // 0 where the sky is clear
}

pub fn Pixels.new(header: Header) -> Pixels {
  bias = u16(-header.sample_type.lowest)
  no_data = if header.no_data is some(value) { bands.exact_level(value) } else { none }
  Pixels { band_count: header.band_count, bias, no_data }
}

// Makes room for `count` pixels. The mask stays clear unless it's written to.
pub fn Pixels.resize(edit self, count: Size) {
  @count = count
  grow(edit @planes, 2 * count * @band_count)
  grow(edit @mask, count)
}

pub fn grow(edit bytes: List<u8>, size: Size) {
  if bytes.size >= size { return }
  bytes.reserve_exact(size - bytes.size)
  bytes.grow_to(size, 0)
}

// The pixels from `start` up to `end`.
pub fn Pixels.scene(self, start: Size, end: Size) -> Scene {
  require start <= end <= @count

  var parts = List<Band>()
  parts.reserve_exact(@band_count)
  for band in 0..@band_count {
    samples = @planes[2 * (band * @count + start)..2 * (band * @count + end)]
    parts.push(Band { samples, bias: @bias })
  }

  Scene { bands: parts, cloud_mask: @mask[start..end], no_data: @no_data }
}
