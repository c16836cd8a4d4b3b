// Plain versions of what's done to a map of verdicts. They share no code with the real ones.
import ./change { Verdict }
import ./patch_list { Patch, PatchList }

pub fn plain_margin(grid: [List<Verdict>], pixels: Int) -> List<List<Verdict>> {
  var widened = copy grid
  for y, row in grid {
    for x, verdict in row {
      for cloud_y, other_row in grid {
        for cloud_x, other in other_row {
          is_near = (cloud_y - y).abs() <= pixels and (cloud_x - x).abs() <= pixels
          if other == :cloudy and is_near and verdict != :no_data { widened[y][x] = :cloudy }
        }
      }
    }
  }

  widened
}

// Floods each patch from its first pixel.
pub fn flood_fill(grid: [List<Verdict>]) -> List<Patch> {
  var seen = Set<(Int, Int)>(), patches = List<Patch>()
  for top, line in grid {
    for first, verdict in line {
      if verdict is not :intact | :damaged | :cleared or seen.has((top, first)) { continue }

      seen.add((top, first))
      var members: List<(Int, Int)> = [(top, first)], done = 0
      while done < members.size {
        (row, column) = members[done]
        done += 1
        for y in max(row - 1, 0)..min(row + 2, grid.size) {
          for x in max(column - 1, 0)..min(column + 2, line.size) {
            if grid[y][x] == verdict and not seen.has((y, x)) {
              seen.add((y, x))
              members.push((y, x))
            }
          }
        }
      }

      rows = members.map(member => u32(member.0)).sorted()
      columns = members.map(member => u32(member.1)).sorted()
      last = members.size - 1
      patches.push(Patch {
        verdict,
        pixels: members.size,
        top: rows[0],
        left: columns[0],
        bottom: rows[last],
        right: columns[last],
        first_column: u32(first),
      })
    }
  }

  patches.sorted_by(patch => -patch.pixels)
}

pub fn listed(list: PatchList) -> List<Patch> { list.part(0, list.size) }
