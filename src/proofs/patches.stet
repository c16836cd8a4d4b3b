// What a Finder keeps true as it goes.
part of patches

// Whether the pile has just these regions' patches, and each describes its pixels.
spec fn are_piled(regions: [Region], added: [Patch]) -> Bool {
  added.size == regions.size and every i, region in regions {
    added[i] == region.patch and describes(region.patch, region.cells)
  }
}

spec fn begin_within(pieces: [Piece], first_row: Int, end_row: Int) -> Bool {
  every piece in pieces { first_row <= piece.patch.top < end_row }
}

// Whether the earlier pieces are still there, and any others begin in this row.
spec fn grows_in_row(pieces: [Piece], earlier: [Piece], row: Int) -> Bool {
  keeps(pieces, earlier) and every i in earlier.size..pieces.size { pieces[i].patch.top == row }
}

// Whether each run points at a piece that has its verdict.
spec fn are_attached(line: [Run], pieces: [Piece]) -> Bool {
  every run in line {
    run.piece < pieces.size and pieces[run.piece].patch.verdict == run.verdict
  }
}

spec fn marks_roots(is_open: [Bool], pieces: [Piece]) -> Bool {
  is_open.size == pieces.size and every i, piece in pieces { piece.is_root or not is_open[i] }
}

// Whether `kept` is just the open pieces among the first `count` earlier ones.
spec fn have_moved(
  kept: [Piece],
  earlier: [Piece],
  is_open: [Bool],
  moved_to: [Size],
  count: Int,
) -> Bool {
  0 <= count <= min(earlier.size, min(is_open.size, moved_to.size))
    and (every i in 0..count {
      not is_open[i]
        or (moved_to[i] < kept.size
          and kept[moved_to[i]].patch == earlier[i].patch
          and kept[moved_to[i]].cells == earlier[i].cells)
    })
    and every piece in kept {
      any i in 0..count { is_open[i] and piece.patch == earlier[i].patch }
    }
}

spec fn is_in_run(cell: Cell, verdict: Verdict, row: Int, start: Int, end: Int) -> Bool {
  cell.verdict == verdict and cell.row == row and start <= cell.column < end
}

spec fn cells_of(verdict: Verdict, row: Int, start: Int, end: Int) -> [Cell] {
  decreases end - start
  claim result.size == max(0, end - start)
  claim every i, cell in result { cell == Cell { row, column: start + i, verdict } }
  claim every cell: Cell {
    result.count_of(cell) == Int(is_in_run(cell, verdict, row, start, end))
  }

  if end <= start { return [] }
  cells_of(verdict, row, start, end - 1) + [Cell { row, column: end - 1, verdict }]
}

proof fn run_is_described(patch: Patch, cells: [Cell]) {
  require patch.top == patch.bottom, patch.pixels == patch.right + 1 - patch.left, patch.pixels > 0
  require cells == cells_of(patch.verdict, patch.top, patch.left, patch.right + 1)
  claim describes(patch, cells)

  prove cells[0].column == patch.left and cells[cells.size - 1].column == patch.right
}

proof fn run_is_counted(verdicts: [Verdict], start: Int, end: Int) {
  require is_even(verdicts, start, end)
  decreases end - start
  claim every verdict: Verdict {
    verdicts[..end].count_of(verdict)
      == verdicts[..start].count_of(verdict)
        + if verdict == verdicts[start] { end - start } else { 0 }
  }

  if end > start + 1 { run_is_counted(verdicts, start, end - 1) }
}
