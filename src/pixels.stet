// A strip of one date's pixels, still as whole numbers. Its memory is reused for the next strip.
import ./bands { Band, Level, Sample }
import ./envi { Header }
import ./screening { Pixel, Batch }

pub data Pixels {
  band_count: envi.Dimension,
  bias: u16,  // 32,768 for signed samples, and otherwise 0
  no_data: Level?,
  count: Size = 0,
  planes: List<u8> = [],  // each band in turn, as `count` little-endian samples of 16 bits
  mask: List<u8> = [],    // 0 where the sky is clear
  gap_mark: u8 = 0,       // what `mask` holds for its own no-data value, or 0 if it has none
}

pub fn Pixels.new(header: Header) -> Pixels {
  bias = u16(-header.sample_type.lowest)
  no_data = if header.no_data is some(value) { bands.exact_level(value) } else { none }
  Pixels { band_count: header.band_count, bias, no_data }
}

// Makes room for `count` pixels. The mask stays clear unless it's written to.
pub fn Pixels.resize(edit self, count: Size) {
  @count = count
  grow(edit @planes, 2 * count * @band_count)
  grow(edit @mask, count)
}

pub fn grow(edit bytes: List<u8>, size: Size) {
  if bytes.size >= size { return }
  bytes.reserve_exact(size - bytes.size)
  bytes.grow_to(size, 0)
}

pub inline fn Pixels.band(self, band: Size, start: Size, count: Size) -> Band {
  claim result.samples.size == 2 * count and result.bias == @bias
  claim every at in 0..count { result.sample(at) == @sample(band, start + at) }

  at = 2 * (band * @count + start)
  Band { samples: @planes[at..at + 2 * count], bias: @bias }
}

pub spec fn Pixels.sample(self, band: Int, at: Int) -> Sample {
  Sample { bits: @planes.le16(2 * (band * @count + at)) else 0, bias: @bias }
}

pub spec fn Pixels.pixel(self, at: Int) -> Pixel {
  samples = range_list(0, @band_count).map(band => @sample(band, at))
  Pixel { samples, mask: @mask.get(at) else 0, gap_mark: @gap_mark, no_data: @no_data }
}

// A copy of the pixels at these positions.
pub fn Pixels.pick(self, positions: [Size]) -> Pixels {
  claim result.count == positions.size
  claim every i, at in positions { result.pixel(i) == @pixel(at) }

  var picked = Pixels {
    band_count: @band_count,
    bias: @bias,
    no_data: @no_data,
    gap_mark: @gap_mark,
  }

  picked.resize(positions.size)
  for band in 0..@band_count {
    invariant every done in 0..band {
      every i, at in positions { picked.sample(done, i) == @sample(done, at) }
    }

    pick_samples(
      @band(band, 0, @count),
      positions,
      edit picked.planes.chunk(band, 2 * positions.size),
    )
  }

  for i, pixel in positions { picked.mask[i] = @mask[pixel] }
  picked
}

inline fn pick_samples(band: Band, positions: [Size], edit plane: [u8]) {
  claim every i, at in positions {
    2 * at + 2 <= band.samples.size and plane.le16(2 * i) == band.sample(at).bits
  }

  for i, at in positions { plane.store_le16(2 * i, band.samples.load_le16(2 * at)) }
}

// The pixels from `start` up to `end`.
pub fn Pixels.batch(self, start: Size, end: Size) -> Batch {
  require start <= end <= @count
  claim result.pixel_count() == end - start
  claim every at in 0..end - start { result.pixel(at) == @pixel(start + at) }

  var parts = List<Band>()
  parts.reserve_exact(@band_count)
  for band in 0..@band_count { parts.push(@band(band, start, end - start)) }

  Batch { bands: parts, cloud_mask: @mask[start..end], gap_mark: @gap_mark, no_data: @no_data }
}
