import random
import ./plain_maps { plain_margin }

test "the widened rows match a plain version's" (seed: u32) {
  var rng = random.new(seed)
  (width, height, pixels) =
    (1 + rng.below(9), 1 + rng.below(12), [0, 1, 2, 3, 4, 255][rng.below(6)])
  grid = List.filled_by(height, _ => List.filled_by(width, _ => {
    if rng.chance(0.04) { Verdict.cloudy } else { Verdict.all[rng.below(5)] }
  }))

  var margin = Margin.new(u8(pixels), width), finished = List<List<Verdict>>()
  var widened = List.filled(width, Verdict.no_data)
  for y, row in grid {
    margin.add(row)
    while finished.size + pixels <= y or (y == height - 1 and finished.size < height) {
      margin.widen(u8(y - finished.size), 0, edit widened)
      finished.push(widened)
    }
  }

  expect finished == plain_margin(grid, pixels)
}

test "the widest margin reaches just as far down and across" {
  var margin = Margin.new(255, 257), row = List.filled(257, Verdict.intact)
  margin.add([Verdict.cloudy] + row[1..])
  for _ in 0..510 { margin.add(row) }

  var widened = copy row
  margin.widen(255, 0, edit widened)
  expect widened.count(verdict => verdict == :cloudy) == 256 and widened[256] == :intact
  margin.add(row)
  margin.widen(255, 0, edit widened)
  expect widened == row
}
