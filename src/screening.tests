import ./samples { blue_roof, cloud, landsat, mixture }

const limits = Limits { cloud_level: 2000, max_error: 200.0, max_shade: 850 }

fn quality_of(pixel: [Int], mask: u8 = 0, no_data: Level? = none) -> Quality {
  var strip = samples.stored([copy pixel], no_data)
  strip.mask[0] = mask
  strip.batch(0, 1).read(Solver.new(landsat()), limits).qualities[0]
}

expect default_max_error(landsat()) == 192.5
expect default_cloud_level(landsat()) == 1992.5

expect quality_of(mixture(450, 30, 20)) == :good
expect quality_of(mixture(0, 0, 1000)) == :good
expect quality_of(cloud) == :cloudy
expect quality_of(blue_roof) == :bad_fit
expect quality_of(mixture(450, 30, 20), mask: each(1, 128, 255)) == :cloudy

test "a pixel that's exactly at a limit is within it" {
  expect quality_of(mixture(150, 0, 0)) == :good
  expect quality_of(mixture(149, 0, 0)) == :dark
  expect quality_of([2000, 2480, 3160, 5440, 7700, 6650]) == :good
  expect quality_of([2001, 2480, 3160, 5440, 7700, 6650]) == :cloudy
  expect quality_of(List.filled(6, -199)) == :dark
  expect quality_of(List.filled(6, -201)) == :bad_fit
}

test "a pixel has no data if any one band is missing" {
  var pixel = mixture(450, 30, 20)
  pixel[each(0..6)] = 0
  expect quality_of(pixel, no_data: 0) == :no_data
  expect quality_of(pixel, mask: 1, no_data: 0) == :cloudy
}
