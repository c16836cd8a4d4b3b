import random

fn finder_of(grid: [List<Verdict>], edit rng: random.Rng) -> Finder {
  var finder = Finder.new(grid[0].size, grid.size)
  for row in grid {
    finder.add_row(row)
    if rng.chance(0.3) { finder.settle() }
  }

  finder
}

fn listed(list: PatchList) -> List<Patch> {
  var patches = List<Patch>()
  list.each(0, list.size(), patch => patches.push(patch))
  patches
}

// The sizes of the patches of #.
fn sizes(rows: [Str]) -> List<Int> {
  grid = rows.map(row => row.bytes.map(symbol => if symbol == '#' {
    Verdict.damaged
  } else {
    Verdict.cloudy
  }))

  var rng = random.new(0)
  listed(finder_of(grid, edit rng).finish()).map(patch => patch.pixels)
}

expect sizes(["   "]) == []
expect sizes(["# ## #"]) == [2, 1, 1]
expect sizes(["#  ", " # ", "# #"]) == [4]               // Corners touch.
expect sizes(["# # #", "# # #", "#####"]) == [11]        // Three pieces meet.
expect sizes(["  #", "#  ", "   ", "#  "]) == [1, 1, 1]  // Rows don't wrap around.

// A plain version, which floods each patch from its first pixel.
fn flood_fill(grid: [List<Verdict>]) -> List<Patch> {
  var seen = Set<(Int, Int)>(), patches = List<Patch>()
  for top, line in grid {
    for first, verdict in line {
      if verdict is not :intact | :damaged | :cleared or seen.has((top, first)) { continue }

      seen.add((top, first))
      var members: List<(Int, Int)> = [(top, first)], done = 0
      while done < members.size {
        (row, column) = members[done]
        done += 1
        for y in max(row - 1, 0)..min(row + 2, grid.size) {
          for x in max(column - 1, 0)..min(column + 2, line.size) {
            if grid[y][x] == verdict and not seen.has((y, x)) {
              seen.add((y, x))
              members.push((y, x))
            }
          }
        }
      }

      rows = members.map(member => u32(member.0)).sorted()
      columns = members.map(member => u32(member.1)).sorted()
      last = members.size - 1
      patches.push(Patch {
        verdict,
        pixels: members.size,
        top: rows[0],
        left: columns[0],
        bottom: rows[last],
        right: columns[last],
        first_column: u32(first),
      })
    }
  }

  patches.sorted_by(patch => -patch.pixels)
}

test "patches match a flood fill's, and every pixel is counted once" (seed: u32) {
  var rng = random.new(seed)
  (width, height) = (1 + rng.below(14), 1 + rng.below(14))
  expect_flood_fill(width, height, edit rng)
}

test "so do those of rows that are wide enough for vectors, and to need settling" {
  (width, height) = each((64, 3), (65, 3), (66, 3), (200, 40))
  var rng = random.new(each(1, 2, 3))
  expect_flood_fill(width, height, edit rng)
}

fn expect_flood_fill(width: Size, height: Size, edit rng: random.Rng) {
  palette = List.filled_by(1 + rng.below(5), _ => Verdict.all[rng.below(6)])
  grid = List.filled_by(height, _ => List.filled_by(width, _ => palette[rng.below(palette.size)]))

  finder = finder_of(grid, edit rng)
  expect finder.totals[..]
    == Verdict.all.map(verdict => grid.sum(row => row.count(pixel => pixel == verdict)))
  expect listed(finder.finish()) == flood_fill(grid)
}
