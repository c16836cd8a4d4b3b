import random
import ./plain_maps { plain_margin }
import ./samples { any_window, crop }

test "a rectangle gets its part of a plain margin" (seed: u32) {
  var rng = random.new(seed)
  (width, height, pixels) = (1 + rng.below(9), 1 + rng.below(12), [0, 1, 2, 255][rng.below(4)])
  grid = List.filled_by(height, _ => List.filled_by(width, _ => match rng.below(20) {
    0 => Verdict.cloudy
    1 => Verdict.no_data
    else => Verdict.damaged
  }))

  header = Header { width, height, band_count: 1, sample_type: :unsigned8, interleave: :bsq }
  part = any_window(width, height, edit rng)
  var widener = Widener.new(part, u8(pixels), header)
  var rows = List<List<Verdict>>(), widened = List.filled(part.width, Verdict.no_data)
  for row in crop(grid, widener.needed) {
    widener.take_row(row)
    while widener.can_give_row() {
      widener.give_row(edit widened)
      rows.push(widened)
    }
  }

  expect widener.has_given_all() and rows == crop(plain_margin(grid, pixels), part)
}
