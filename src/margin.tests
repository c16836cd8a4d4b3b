import random

fn plain_margin(grid: [Row], pixels: Int) -> List<Row> {
  var widened = copy grid
  for y, row in grid {
    for x, verdict in row {
      for cloud_y, other_row in grid {
        for cloud_x, other in other_row {
          is_near = (cloud_y - y).abs() <= pixels and (cloud_x - x).abs() <= pixels
          if other == :cloudy and is_near and verdict != :no_data { widened[y][x] = :cloudy }
        }
      }
    }
  }

  widened
}

test "matches a plain version, however the rows are batched" (seed: u32) {
  var rng = random.new(seed)
  (width, height, pixels) = (1 + rng.below(9), 1 + rng.below(12), [0, 1, 2, 3, 255][rng.below(5)])
  grid = List.filled_by(height, _ => List.filled_by(width, _ => {
    if rng.chance(0.04) { Verdict.cloudy } else { Verdict.all[rng.below(5)] }
  }))

  var margin = Margin.new(u8(pixels)), finished = List<Row>(), at = 0
  while at < height {
    end = min(height, at + 1 + rng.below(5))
    finished.append(margin.add(copy grid[at..end], is_last: end == height))
    at = end
  }

  expect finished == plain_margin(grid, pixels)
}
