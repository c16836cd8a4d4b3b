import random
import ./plain_maps { flood_fill, listed }

// Cuts the rows into sections, and settles them, at random.
fn finder_of(grid: [List<Verdict>], edit rng: random.Rng) -> Finder {
  (width, height) = (grid[0].size, grid.size)
  var finder = Finder.new(width, 0), section = Finder.new(width, 0)
  chance = [0.0, 0.2, 0.7][rng.below(3)]
  for y, row in grid {
    section.add_row(row)
    if rng.chance(chance) { section.settle() }
    if y == height - 1 or rng.chance(chance) {
      finder.append(replace(edit section, Finder.new(width, u32(y + 1))))
    }
  }

  finder
}

// The sizes of the patches of #.
fn sizes(rows: [Str]) -> List<Int> {
  grid = rows.map(row => row.bytes.map(symbol => if symbol == '#' {
    Verdict.damaged
  } else {
    Verdict.cloudy
  }))

  var rng = random.new(0)
  listed(finder_of(grid, edit rng).finish().patches).map(patch => patch.pixels)
}

expect sizes(["   "]) == []
expect sizes(["# ## #"]) == [2, 1, 1]
expect sizes(["#  ", " # ", "# #"]) == [4]               // Corners touch.
expect sizes(["# # #", "# # #", "#####"]) == [11]        // Three pieces meet.
expect sizes(["  #", "#  ", "   ", "#  "]) == [1, 1, 1]  // Rows don't wrap around.

test "patches match a flood fill's, and every pixel is counted once" (seed: u32) {
  var rng = random.new(seed)
  (width, height) = (1 + rng.below(14), 1 + rng.below(14))
  expect_flood_fill(width, height, edit rng)
}

test "patches match a flood fill's in rows that are wide enough for vectors, and to need settling" {
  (width, height) = each((64, 3), (65, 3), (66, 3), (200, 40))
  var rng = random.new(each(1, 2, 3))
  expect_flood_fill(width, height, edit rng)
}

fn expect_flood_fill(width: Size, height: Size, edit rng: random.Rng) {
  palette = List.filled_by(1 + rng.below(5), _ => Verdict.all[rng.below(6)])
  grid = List.filled_by(height, _ => List.filled_by(width, _ => palette[rng.below(palette.size)]))

  finder = finder_of(grid, edit rng)
  expect finder.totals[..]
    == Verdict.all.map(verdict => grid.sum(row => row.count(pixel => pixel == verdict)))
  expect listed(finder.finish().patches) == flood_fill(grid)
}
