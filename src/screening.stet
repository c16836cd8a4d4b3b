// Unmixes one date's pixels, and decides which of them can be trusted.
import cpu/simd512
import ./bands { Band, Level, Sample, samples_at }
import ./colors { Colors }
import ./shares { Share, Shares }
import ./solver { Solver }

// A cloud comes before any other problem, and then the first of these that a pixel has. Saved
// images hold each case's position.
pub type Quality =
  | good
  | no_data  // one of its bands holds the image's no-data value
  | cloudy   // the mask marks a cloud, or it has data and is bright in every band
  | bad_fit
  | dark  // so much of it is shade that the other shares are mostly noise

// A good pixel always has a lit part, whose leaf cover can be measured.
pub type MaxShade = u16 where it < shares.whole

pub data Limits { cloud_level: Level, max_error: F32, max_shade: MaxShade }

// A fortieth of the colors' range, so that it suits images of any scale.
pub fn default_max_error(colors: Colors) -> F32 { F32((colors.highest() - colors.lowest()) / 40.0) }

// Every mixture has a band that's no brighter than this, with a margin for noise.
pub fn default_cloud_level(colors: Colors) -> F32 {
  var level = F64.infinity()
  for band in 0..colors.band_count() {
    var brightest = -F64.infinity()
    for color in colors.levels { brightest = max(brightest, color[band]) }
    level = min(level, brightest)
  }

  F32(level) + default_max_error(colors)
}

// Pixels of one date that are fitted together. The mask is 0 where the sky is clear, and may be
// `gap_mark` where there's no data.
pub data Batch { bands: List<Band>, cloud_mask: [u8], gap_mark: u8, no_data: Level? = none }
  where every band in bands { band.samples.size == 2 * cloud_mask.size }

pub fn Batch.pixel_count(self) -> Size { @cloud_mask.size }

// All that's known of one pixel on one date.
pub spec data Pixel { samples: List<Sample>, mask: u8, gap_mark: u8, no_data: Level? }

pub spec fn Batch.pixel(self, at: Int) -> Pixel {
  Pixel {
    samples: samples_at(@bands, at),
    mask: @cloud_mask.get(at) else 0,
    gap_mark: @gap_mark,
    no_data: @no_data,
  }
}

// Whether the mask marks a cloud, and not just a gap.
pub spec fn Pixel.is_masked(self) -> Bool {
  @mask != 0 and not (@mask == @gap_mark and @lacks_data())
}

pub spec fn Pixel.is_bright(self, cloud_level: Level) -> Bool {
  every sample in @samples { sample.level() > cloud_level }
}

pub spec fn Pixel.is_cloudy(self, cloud_level: Level) -> Bool {
  @is_masked() or (@is_bright(cloud_level) and not @lacks_data())
}

pub spec fn Pixel.lacks_data(self) -> Bool {
  @no_data is some(no_data) and any sample in @samples { sample.level() == no_data }
}

pub spec fn Pixel.quality(self, solver: Solver, limits: Limits) -> Quality {
  fit = solver.fit_of(@samples)
  if @is_cloudy(limits.cloud_level) { return :cloudy }
  if @lacks_data() { return :no_data }
  if not (fit.error <= limits.max_error) { return :bad_fit }
  if fit.shares.shade > limits.max_shade { :dark } else { :good }
}

pub data Readings { shares: List<Shares>, errors: List<F32>, qualities: List<Quality> }
  where errors.size == shares.size and qualities.size == shares.size

pub fn Batch.read(self, solver: Solver, limits: Limits) -> Readings {
  claim result.shares.size == @pixel_count()
  claim every at in 0..@pixel_count() {
    solver.fit_of(@pixel(at).samples).matches(result.shares[at], result.errors[at])
  }

  claim every at in 0..@pixel_count() { result.qualities[at] == @pixel(at).quality(solver, limits) }

  fits = solver.fit(@bands, @pixel_count())
  gaps = @gaps()
  qualities = grade(fits, gaps, @clouds(gaps, limits.cloud_level), limits)
  Readings { shares: fits.shares, errors: fits.errors, qualities }
}

simd fn Batch.gaps(self) -> List<Bool> {
  claim result.size == @pixel_count()
  claim every at in 0..result.size { result[at] == @pixel(at).lacks_data() }

  simd512.enable()

  var gaps = List.filled(@pixel_count(), false)
  no_data = @no_data else return gaps
  for band in @bands {
    missing = u16.of(no_data + i32(band.bias)) else continue
    for pixel in 0..gaps.size { gaps[pixel] |= band.rank(pixel) == missing }
  }

  gaps
}

simd fn Batch.clouds(self, gaps: [Bool], cloud_level: Level) -> List<Bool> {
  require gaps.size == @pixel_count()
  proved require every at, is_gap in gaps { is_gap == @pixel(at).lacks_data() }
  claim result.size == @pixel_count()
  claim every at in 0..result.size { result[at] == @pixel(at).is_cloudy(cloud_level) }

  simd512.enable()

  var clouds = List.filled(@pixel_count(), true)
  for i, band in @bands {
    invariant every at in 0..clouds.size {
      clouds[at] == every done in 0..i { @bands[done].sample(at).level() > cloud_level }
    }

    if cloud_level < -i32(band.bias) { continue }
    limit = u16(min(cloud_level + i32(band.bias), 65_535))
    for pixel in 0..clouds.size { clouds[pixel] &= band.rank(pixel) > limit }
  }

  for pixel, mark in @cloud_mask {
    is_blanked_cloud = (mark != 0) & (mark != @gap_mark)
    clouds[pixel] = if gaps[pixel] { is_blanked_cloud } else { clouds[pixel] | (mark != 0) }
  }

  clouds
}

simd fn grade(fits: solver.Fits, gaps: [Bool], clouds: [Bool], limits: Limits) -> List<Quality> {
  require gaps.size == fits.shares.size, clouds.size == gaps.size

  simd512.enable()

  var qualities = List.filled(gaps.size, Quality.good)
  for pixel in 0..qualities.size {
    fits_well = fits.errors[pixel] <= limits.max_error
    is_lit = fits.shares[pixel].shade <= limits.max_shade
    qualities[pixel] = quality(gaps[pixel], clouds[pixel], fits_well, is_lit)
  }

  qualities
}

inline fn quality(lacks_data: Bool, is_cloudy: Bool, fits_well: Bool, is_lit: Bool) -> Quality {
  if is_cloudy {
    :cloudy
  } else if lacks_data {
    :no_data
  } else if not fits_well {
    :bad_fit
  } else if not is_lit {
    :dark
  } else {
    :good
  }
}
