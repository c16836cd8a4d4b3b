// Why regions can be joined, and why their areas add up.
part of regions

pub proof fn describes_both(a: Patch, a_cells: [Cell], b: Patch, b_cells: [Cell], both: Patch) {
  require describes(a, a_cells),
    describes(b, b_cells),
    a.verdict == b.verdict,
    both.verdict == a.verdict
  require meet(a_cells, b_cells), both.pixels == a.pixels + b.pixels
  require both.top == min(a.top, b.top), both.bottom == max(a.bottom, b.bottom)
  require both.left == min(a.left, b.left), both.right == max(a.right, b.right)
  claim describes(both, a_cells + b_cells)
}

spec fn cells_with(cells: [Cell], verdict: Verdict) -> Int {
  cells.sum(cell => Int(cell.verdict == verdict))
}

spec fn cells_in(regions: [Region]) -> [Cell] {
  claim every cell: Cell { result.count_of(cell) == times_counted(regions, cell) }

  last = regions.last() else return []
  cells_in(regions[..regions.size - 1]) + last.cells
}

proof fn areas_are_cells(regions: [Region], verdict: Verdict) {
  require every region in regions { describes(region.patch, region.cells) }
  claim area_with(regions.map(region => region.patch), verdict)
    == cells_with(cells_in(regions), verdict)

  if regions.last() is some(last) { areas_are_cells(regions[..regions.size - 1], verdict) }
}

spec fn forest_in(rows: [List<Verdict>]) -> [Cell] {
  claim every cell: Cell { result.count_of(cell) == Int(is_forest(rows, 0, cell)) }
  claim every verdict: Verdict {
    cells_with(result, verdict) == if verdict.was_forest() { pixels_with(rows, verdict) } else { 0 }
  }

  last = rows.last() else return []
  forest_in(rows[..rows.size - 1]) + forest_in_row(last, rows.size - 1)
}

spec fn forest_in_row(verdicts: List<Verdict>, row: Int) -> [Cell] {
  decreases verdicts.size
  claim every cell: Cell {
    result.count_of(cell) == Int(is_forest([verdicts], row, cell))
  }

  claim every verdict: Verdict {
    cells_with(result, verdict) == if verdict.was_forest() { verdicts.count_of(verdict) } else { 0 }
  }

  verdict = verdicts.last() else return []
  column = verdicts.size - 1
  earlier = forest_in_row(verdicts[..column], row)
  if verdict.was_forest() { earlier + [Cell { row, column, verdict }] } else { earlier }
}

// Every pixel has exactly one verdict.
pub proof fn verdicts_add_up(rows: [List<Verdict>], width: Int) {
  require every row in rows { row.size == width }
  decreases rows.size
  claim Verdict.all.sum(verdict => pixels_with(rows, verdict)) == rows.size * width

  if rows.size > 0 {
    verdicts_add_up(rows[..rows.size - 1], width)
    row_adds_up(rows[rows.size - 1])
  }
}

proof fn row_adds_up(row: [Verdict]) {
  decreases row.size
  claim Verdict.all.sum(verdict => row.count_of(verdict)) == row.size

  if row.size > 0 { row_adds_up(row[..row.size - 1]) }
}
