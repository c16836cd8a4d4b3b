// A strip of one date's pixels, still as whole numbers. Its memory is reused for the next strip.
import ./bands { Band, Level }
import ./envi { Header }
import ./screening { Scene }

pub data Pixels {
  band_count: envi.Dimension,
  bias: u16,  // 32,768 for signed samples, and otherwise 0
  no_data: Level?,
  count: Size = 0,
  planes: List<u8> = [],  // each band in turn, as `count` little-endian samples of 16 bits
  mask: List<u8> = [],    // 0 where the sky is clear
}

pub fn Pixels.new(header: Header) -> Pixels {
  bias = u16(-header.sample_type.lowest)
  no_data = if header.no_data is some(value) { bands.exact_level(value) } else { none }
  Pixels { band_count: header.band_count, bias, no_data }
}

// Makes room for `count` pixels. The mask stays clear unless it's written to.
pub fn Pixels.resize(edit self, count: Size) {
  @count = count
  grow(edit @planes, 2 * count * @band_count)
  grow(edit @mask, count)
}

pub fn grow(edit bytes: List<u8>, size: Size) {
  if bytes.size >= size { return }
  bytes.reserve_exact(size - bytes.size)
  bytes.grow_to(size, 0)
}

pub inline fn Pixels.band(self, band: Size, start: Size, count: Size) -> Band {
  at = 2 * (band * @count + start)
  Band { samples: @planes[at..at + 2 * count], bias: @bias }
}

// A copy of the pixels at these positions.
pub fn Pixels.pick(self, positions: [Size]) -> Pixels {
  var picked = Pixels { band_count: @band_count, bias: @bias, no_data: @no_data }
  picked.resize(positions.size)
  for band in 0..@band_count {
    samples = @band(band, 0, @count).samples
    edit plane = picked.planes.chunk(band, 2 * positions.size)
    for i, pixel in positions { plane.store_le16(2 * i, samples.load_le16(2 * pixel)) }
  }

  for i, pixel in positions { picked.mask[i] = @mask[pixel] }
  picked
}

// The pixels from `start` up to `end`.
pub fn Pixels.scene(self, start: Size, end: Size) -> Scene {
  require start <= end <= @count

  var parts = List<Band>()
  parts.reserve_exact(@band_count)
  for band in 0..@band_count { parts.push(@band(band, start, end - start)) }

  Scene { bands: parts, cloud_mask: @mask[start..end], no_data: @no_data }
}
