// Unmixes one date's pixels, and decides which of them can be trusted.
import cpu/simd512
import ./bands { Band, Level }
import ./colors { Colors }
import ./shares { Share, Shares }
import ./solver { Solver }

// A pixel gets the first of these problems that it has. Saved images hold each case's position.
pub type Quality =
  | good
  | no_data  // one of its bands holds the image's no-data value
  | cloudy   // the mask marks it, or it's bright in every band
  | bad_fit
  | dark  // so much of it is shade that the other shares are mostly noise

// A good pixel always has a lit part, whose leaf cover can be measured.
pub type MaxShade = u16 where it < shares.whole

pub data Limits { cloud_level: Level, max_error: F32, max_shade: MaxShade }

// A fortieth of the colors' range, so that it suits images of any scale.
pub fn default_max_error(colors: Colors) -> F32 { F32((colors.highest() - colors.lowest()) / 40.0) }

// Every mixture has a band that's no brighter than this, with a margin for noise.
pub fn default_cloud_level(colors: Colors) -> F32 {
  var level = F64.infinity()
  for band in 0..colors.band_count() {
    var brightest = -F64.infinity()
    for color in colors.levels { brightest = max(brightest, color[band]) }
    level = min(level, brightest)
  }

  F32(level) + default_max_error(colors)
}

// A run of pixels on one date. The mask is 0 where the sky is clear.
pub data Scene { bands: List<Band>, cloud_mask: [u8], no_data: Level? = none }
  where every band in bands { band.samples.size == 2 * cloud_mask.size }

pub fn Scene.pixel_count(self) -> Size { @cloud_mask.size }

pub spec fn Scene.is_cloudy(self, pixel: Int, cloud_level: Level) -> Bool {
  @cloud_mask[pixel] != 0 or every band in @bands { band.level(pixel) > cloud_level }
}

pub spec fn Scene.lacks_data(self, pixel: Int) -> Bool {
  @no_data is some(no_data) and any band in @bands { band.level(pixel) == no_data }
}

pub data Readings { shares: List<Shares>, errors: List<F32>, qualities: List<Quality> }
  where errors.size == shares.size and qualities.size == shares.size

pub fn Scene.read(self, solver: Solver, limits: Limits) -> Readings {
  claim result.shares.size == @pixel_count()
  claim every pixel in 0..@pixel_count() {
    (result.qualities[pixel] == :good)
      == (not @lacks_data(pixel)
        and not @is_cloudy(pixel, limits.cloud_level)
        and result.errors[pixel] <= limits.max_error
        and result.shares[pixel].shade <= limits.max_shade)
  }

  fits = solver.fit(@bands, @pixel_count())
  qualities = grade(fits, @gaps(), @clouds(limits.cloud_level), limits)
  Readings { shares: fits.shares, errors: fits.errors, qualities }
}

simd fn Scene.gaps(self) -> List<Bool> {
  claim result.size == @pixel_count()
  claim every pixel in 0..result.size { result[pixel] == @lacks_data(pixel) }

  simd512.enable()

  var gaps = List.filled(@pixel_count(), false)
  no_data = @no_data else return gaps
  for band in @bands {
    missing = u16.of(no_data + i32(band.bias)) else continue
    for pixel in 0..gaps.size { gaps[pixel] |= band.rank(pixel) == missing }
  }

  gaps
}

simd fn Scene.clouds(self, cloud_level: Level) -> List<Bool> {
  claim result.size == @pixel_count()
  claim every pixel in 0..result.size { result[pixel] == @is_cloudy(pixel, cloud_level) }

  simd512.enable()

  var clouds = List.filled(@pixel_count(), true)
  for band in @bands {
    if cloud_level < -i32(band.bias) { continue }
    limit = u16(min(cloud_level + i32(band.bias), 65_535))
    for pixel in 0..clouds.size { clouds[pixel] &= band.rank(pixel) > limit }
  }

  for pixel in 0..clouds.size { clouds[pixel] |= @cloud_mask[pixel] != 0 }
  clouds
}

simd fn grade(fits: solver.Fits, gaps: [Bool], clouds: [Bool], limits: Limits) -> List<Quality> {
  require gaps.size == fits.shares.size, clouds.size == gaps.size

  simd512.enable()

  var qualities = List.filled(gaps.size, Quality.good)
  for pixel in 0..qualities.size {
    fits_well = fits.errors[pixel] <= limits.max_error
    is_lit = fits.shares[pixel].shade <= limits.max_shade
    qualities[pixel] = quality(gaps[pixel], clouds[pixel], fits_well, is_lit)
  }

  qualities
}

inline fn quality(lacks_data: Bool, is_cloudy: Bool, fits_well: Bool, is_lit: Bool) -> Quality {
  if lacks_data {
    :no_data
  } else if is_cloudy {
    :cloudy
  } else if not fits_well {
    :bad_fit
  } else if not is_lit {
    :dark
  } else {
    :good
  }
}
