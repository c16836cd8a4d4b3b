// What it means for patches to be right. Only claims use this.
part proofs/regions

import ./change { Verdict }
import ./patch_list { Patch }

// A pixel of a map.
pub spec data Cell { row: Int, column: Int, verdict: Verdict }

// A patch, and the pixels that it stands for.
pub spec data Region { patch: Patch, cells: List<Cell> }

// Whether these pixels hang together, and a patch has their verdict, number and exact bounds.
pub spec fn describes(patch: Patch, cells: [Cell]) -> Bool {
  opaque

  patch.pixels == cells.size
    and is_connected(cells)
    and (every cell in cells {
      cell.verdict == patch.verdict
        and patch.top <= cell.row <= patch.bottom
        and patch.left <= cell.column <= patch.right
    })
    and (any cell in cells { cell.row == patch.top })
    and (any cell in cells { cell.row == patch.bottom })
    and (any cell in cells { cell.column == patch.left })
    and (any cell in cells { cell.column == patch.right })
}

// Whether a map's rows, which begin at `first_row`, have this pixel, and it was forest.
pub spec fn is_forest(rows: [List<Verdict>], first_row: Int, cell: Cell) -> Bool {
  y = cell.row - first_row
  cell.verdict is :intact | :damaged | :cleared
    and 0 <= y < rows.size
    and 0 <= cell.column < rows[y].size
    and rows[y][cell.column] == cell.verdict
}

// How often the regions count a pixel.
pub spec fn times_counted(regions: [Region], cell: Cell) -> Int {
  regions.sum(region => region.cells.count_of(cell))
}

// Whether each pixel that was forest is in exactly one region, and no other pixel is in any.
pub spec fn is_partition(regions: [Region], rows: [List<Verdict>]) -> Bool {
  (every region in regions { describes(region.patch, region.cells) }) and every cell: Cell {
    times_counted(regions, cell) == Int(is_forest(rows, 0, cell))
  }
}

// Whether two pixels have one verdict, and meet at a side or a corner.
pub spec fn touch(a: Cell, b: Cell) -> Bool {
  a.verdict == b.verdict and -1 <= a.row - b.row <= 1 and -1 <= a.column - b.column <= 1
}

pub spec fn meet(these: [Cell], those: [Cell]) -> Bool {
  any a in these {
    any b in those { touch(a, b) }
  }
}

// A way to cut a map in two: these pixels are on one side, and the rest are on the other.
pub spec data Cut { side: List<Cell> }

spec fn Cut.parts(self, a: Cell, b: Cell) -> Bool { @side.has(a) != @side.has(b) }

// Whether the only way to part some of these pixels is to part two of them that touch.
spec fn is_connected(cells: [Cell]) -> Bool {
  every cut: Cut {
    (any a in cells {
      any b in cells { touch(a, b) and cut.parts(a, b) }
    })
      or every a in cells {
        every b in cells { not cut.parts(a, b) }
      }
  }
}

pub spec fn share_region(regions: [Region], a: Cell, b: Cell) -> Bool {
  any region in regions { region.cells.has(a) and region.cells.has(b) }
}

// Whether pixels of forest that touch are always in the same region.
pub spec fn are_whole(regions: [Region], rows: [List<Verdict>]) -> Bool {
  every a: Cell {
    every b: Cell {
      if is_forest(rows, 0, a) and is_forest(rows, 0, b) and touch(a, b) {
        share_region(regions, a, b)
      }
    }
  }
}

pub spec fn pixels_with(rows: [List<Verdict>], verdict: Verdict) -> Int {
  rows.sum(row => row.count_of(verdict))
}

// The pixels that the patches of one verdict say they have.
pub spec fn area_with(patches: [Patch], verdict: Verdict) -> Int {
  patches.sum(patch => if patch.verdict == verdict { patch.pixels } else { 0 })
}

// No area is lost or counted twice.
pub proof fn areas_add_up(
  patches: [Patch],
  regions: [Region],
  rows: [List<Verdict>],
  verdict: Verdict,
) {
  require is_partition(regions, rows), is_permutation(patches, regions.map(region => region.patch))
  claim area_with(patches, verdict)
    == if verdict.was_forest() { pixels_with(rows, verdict) } else { 0 }

  areas_are_cells(regions, verdict)

  // The regions have the same pixels as the forest, in another order.
  prove is_permutation(cells_in(regions), forest_in(rows))
}
