// What a Finder keeps true as it goes.
part of patches

// Whether the pile has just these regions' patches, and each describes its pixels.
spec fn are_piled(regions: [Region], added: [Patch]) -> Bool {
  added.size == regions.size and every i, region in regions {
    added[i] == region.patch and describes(region.patch, region.cells)
  }
}

spec fn begin_within(pieces: [Piece], first_row: Int, end_row: Int) -> Bool {
  every piece in pieces { first_row <= piece.patch.top < end_row }
}

// Whether the earlier pieces are still there, and any others begin in this row.
spec fn grows_in_row(pieces: [Piece], earlier: [Piece], row: Int) -> Bool {
  keeps(pieces, earlier) and every i in earlier.size..pieces.size { pieces[i].patch.top == row }
}

// Whether each run of a row points at a piece that has its pixels.
spec fn are_attached(line: [Run], row: Int, pieces: [Piece]) -> Bool {
  every run in line {
    run.piece < pieces.size
      and pieces[run.piece].patch.verdict == run.verdict
      and holds_run(pieces[run.piece].cells, run.verdict, row, run.start, run.end)
  }
}

spec fn holds_run(cells: [Cell], verdict: Verdict, row: Int, start: Int, end: Int) -> Bool {
  every cell: Cell {
    if is_in_run(cell, verdict, row, start, end) { cells.has(cell) }
  }
}

spec fn are_in_order(line: [Run]) -> Bool {
  (every run in line { run.start < run.end }) and every j in 0..line.size {
    every i in 0..j { line[i].end <= line[j].start }
  }
}

// Whether one of a row's runs has this pixel.
spec fn is_in_line(cell: Cell, line: [Run], row: Int) -> Bool {
  any run in line { is_in_run(cell, run.verdict, row, run.start, run.end) }
}

// Whether the runs have all of one row's forest.
spec fn covers_row(line: [Run], row: Int, rows: [List<Verdict>], first_row: Int) -> Bool {
  every cell: Cell {
    if cell.row == row and is_forest(rows, first_row, cell) { is_in_line(cell, line, row) }
  }
}

spec fn differ_only_in_pieces(line: [Run], earlier: [Run]) -> Bool {
  line.size == earlier.size and every i, run in earlier {
    line[i].verdict == run.verdict and line[i].start == run.start and line[i].end == run.end
  }
}

// Whether a run touches the one with this verdict and these columns, in a row next to its own.
spec fn Run.touches(self, verdict: Verdict, start: Int, end: Int) -> Bool {
  @verdict == verdict and @start <= end and @end >= start
}

spec fn are_together(regions: [Region], pieces: [Piece], a: Cell, b: Cell) -> Bool {
  share_region(regions, a, b) or share_piece(pieces, a, b)
}

proof fn sharing_is_kept(pieces: [Piece], earlier: [Piece]) {
  require keeps(pieces, earlier)
  claim every a: Cell {
    every b: Cell {
      if share_piece(earlier, a, b) { share_piece(pieces, a, b) }
    }
  }
}

spec fn marks_roots(is_open: [Bool], pieces: [Piece]) -> Bool {
  is_open.size == pieces.size and every i, piece in pieces { piece.is_root or not is_open[i] }
}

// Whether `kept` is just the open pieces among the first `count` earlier ones.
spec fn have_moved(
  kept: [Piece],
  earlier: [Piece],
  is_open: [Bool],
  moved_to: [Size],
  count: Int,
) -> Bool {
  0 <= count <= min(earlier.size, min(is_open.size, moved_to.size))
    and (every i in 0..count {
      not is_open[i]
        or (moved_to[i] < kept.size
          and kept[moved_to[i]].patch == earlier[i].patch
          and kept[moved_to[i]].cells == earlier[i].cells)
    })
    and every piece in kept {
      any i in 0..count { is_open[i] and piece.patch == earlier[i].patch }
    }
}

spec fn is_in_run(cell: Cell, verdict: Verdict, row: Int, start: Int, end: Int) -> Bool {
  cell.verdict == verdict and cell.row == row and start <= cell.column < end
}

spec fn cells_of(verdict: Verdict, row: Int, start: Int, end: Int) -> [Cell] {
  decreases end - start
  claim result.size == max(0, end - start)
  claim every i, cell in result { cell == Cell { row, column: start + i, verdict } }
  claim every cell: Cell {
    result.count_of(cell) == Int(is_in_run(cell, verdict, row, start, end))
  }

  if end <= start { return [] }
  cells_of(verdict, row, start, end - 1) + [Cell { row, column: end - 1, verdict }]
}

proof fn run_is_described(patch: Patch, cells: [Cell]) {
  require patch.top == patch.bottom, patch.pixels == patch.right + 1 - patch.left, patch.pixels > 0
  require cells == cells_of(patch.verdict, patch.top, patch.left, patch.right + 1)
  decreases patch.pixels
  claim describes(patch, cells)

  if patch.pixels > 1 {
    shorter = Patch { ..patch, pixels: patch.pixels - 1, right: u32(patch.right - 1) }
    rest = cells_of(patch.verdict, patch.top, patch.left, patch.right)
    run_is_described(shorter, rest)
  }
}

proof fn run_is_counted(verdicts: [Verdict], start: Int, end: Int) {
  require is_even(verdicts, start, end)
  decreases end - start
  claim every verdict: Verdict {
    verdicts[..end].count_of(verdict)
      == verdicts[..start].count_of(verdict)
        + if verdict == verdicts[start] { end - start } else { 0 }
  }

  if end > start + 1 { run_is_counted(verdicts, start, end - 1) }
}

spec fn is_first_near(line: [Run], nearest: Int, start: Int) -> Bool {
  0 <= nearest <= line.size
    and (every i in 0..nearest { line[i].end < start })
    and (nearest == line.size or line[nearest].end >= start)
}

// Whether these pixels include a run's, and those of each run above that it touches.
spec fn holds_touching(
  cells: [Cell],
  verdict: Verdict,
  row: Int,
  start: Int,
  end: Int,
  above: [Run],
) -> Bool {
  holds_run(cells, verdict, row, start, end) and every other in above {
    if other.touches(verdict, start, end) {
      holds_run(cells, verdict, row - 1, other.start, other.end)
    }
  }
}

// Whether a row's forest, up to `end`, shares a piece with all that it touches beside it and above.
spec fn is_joined_up_to(
  pieces: [Piece],
  verdicts: [Verdict],
  row: Int,
  above: [Run],
  end: Int,
) -> Bool {
  every a: Cell {
    every b: Cell {
      if a.column < end
          and is_forest([copy verdicts], row, a)
          and (is_forest([copy verdicts], row, b) or is_in_line(b, above, row - 1))
          and touch(a, b) {
        share_piece(pieces, a, b)
      }
    }
  }
}

proof fn run_is_joined(
  pieces: [Piece],
  earlier: [Piece],
  root: Int,
  verdicts: [Verdict],
  row: Int,
  above: [Run],
  start: Int,
  end: Int,
) {
  require keeps(pieces, earlier), is_joined_up_to(earlier, verdicts, row, above, start)
  require is_even(verdicts, start, end)
  require start == 0 or verdicts[start - 1] != verdicts[start],
    end == verdicts.size or verdicts[end] != verdicts[end - 1]
  require 0 <= root < pieces.size,
    holds_touching(pieces[root].cells, verdicts[start], row, start, end, above)
  claim is_joined_up_to(pieces, verdicts, row, above, end)
}

proof fn runs_are_kept(cells: [Cell], earlier: [Cell]) {
  require holds_all(cells, earlier)
  claim every cell: Cell {
    if earlier.has(cell) { cells.has(cell) }
  }
}

proof fn runs_meet(
  lower: [Cell],
  upper: [Cell],
  verdict: Verdict,
  row: Int,
  start: Int,
  end: Int,
  other: Run,
) {
  require start < end, other.start < other.end, other.touches(verdict, start, end)
  require holds_run(lower, verdict, row, start, end),
    holds_run(upper, verdict, row - 1, other.start, other.end)
  claim meet(lower, upper) and meet(upper, lower)

  a = Cell { row, column: min(max(other.start, start), end - 1), verdict }
  b = Cell { row: row - 1, column: min(max(a.column, other.start), other.end - 1), verdict }
  prove lower.has(a) and upper.has(b) and touch(a, b)
}
