// Groups pixels into patches. Two pixels are in one patch if they have the same verdict, and touch
// at a side or a corner, as the pixels of a slanting skid trail do.
part proofs/patches

import ./change { Verdict }
import ./envi
import ./patch_list { Patch, PatchList, PatchPile }
import ./pieces {
  Piece, absorb, append_pieces, are_sound, differ_only_in_links, find_root, join, holds_all, keeps,
  root_of, share_piece, times_held,
}
import ./regions {
  Cell, Region, are_whole, describes, is_forest, is_partition, meet, pixels_with, share_region,
  times_counted, touch,
}
import ./runs { is_even, run_start }

// Neighbors in a row that have one verdict. `end` is the column after the last.
data Run { verdict: Verdict, start: u32, end: u32, piece: Size }

// Takes the rows of a section of an image from the top, and remembers only its first and last.
pub type Finder {
  // The pixels that have each Verdict, whether or not they're forest.
  pub readonly totals: [Int; 8] = [0; 8],
  finished: PatchPile,
  pieces: List<Piece> = [],  // in the order of their first pixels
  top: List<Run> = [],       // the first row's runs of forest, which may touch the section above
  above: List<Run> = [],     // the last row's
  pub readonly first_row: u32,
  pub readonly row: u32,  // the next row
  // These only save making a list for each row.
  spare_runs: List<Run> = [],
  ends: List<u32> = [],
  // The rows that it has taken, and the pixels of each finished patch.
  pub readonly rows: ProofOnly<List<List<Verdict>>> = proof_only([]),
  regions: ProofOnly<List<Region>> = proof_only([]),
}
  claim @rows.size == @row - @first_row
  claim every verdict: Verdict { @totals[Int(verdict)] == pixels_with(@rows, verdict) }
  // Each pixel that was forest is in one finished patch or one root, and no other pixel is in any.
  claim every cell: Cell {
    times_counted(@regions, cell) + times_held(@pieces, cell)
      == Int(is_forest(@rows, @first_row, cell))
  }
  // Pixels that touch are in the same one.
  claim every a: Cell {
    every b: Cell {
      if is_forest(@rows, @first_row, a) and is_forest(@rows, @first_row, b) and touch(a, b) {
        are_together(@regions, @pieces, a, b)
      }
    }
  }
  claim are_piled(@regions, @finished.added)
  claim are_sound(@pieces) and begin_within(@pieces, @first_row, @row)
  claim are_attached(@top, @first_row, @pieces) and are_attached(@above, @row - 1, @pieces)
  claim are_in_order(@top) and are_in_order(@above)
  claim @first_row == 0 or covers_row(@top, @first_row, @rows, @first_row)
  claim covers_row(@above, @row - 1, @rows, @first_row)

pub fn Finder.new(width: envi.Dimension, first_row: u32) -> Finder {
  claim result.first_row == first_row and result.rows == []

  Finder { finished: PatchPile.new(width, first_row), first_row, row: first_row }
}

// Finished patches are moved out when about this many pieces have gathered.
const piece_allowance = 1 << 8

// It's inline because a call for each row shows in a narrow window.
pub inline fn Finder.add_row(edit self, verdicts: [Verdict]) {
  claim @rows == old @rows + [copy verdicts] and @first_row == old @first_row

  if @pieces.size > 2 * (@top.size + @above.size) + piece_allowance { @settle() }

  runs.find_ends(verdicts, edit @ends)
  count_runs(verdicts, @ends, edit @totals)
  spec earlier = @pieces
  attach_row(edit @pieces, verdicts, @ends, @row, @above, edit @spare_runs)
  proof sharing_is_kept(@pieces, earlier)
  swap(edit @above, edit @spare_runs)
  if @row == @first_row and @row > 0 { @top = copy @above }
  @row += 1
  @rows = proof_only(@rows + [copy verdicts])
}

inline fn count_runs(verdicts: [Verdict], ends: [u32], edit totals: [Int; 8]) {
  proved require runs.are_run_ends(ends, verdicts), run_start(ends, ends.size) == verdicts.size
  claim every verdict: Verdict {
    totals[Int(verdict)] == old totals[Int(verdict)] + verdicts.count_of(verdict)
  }

  spec earlier = totals
  var start: u32 = 0
  for i, end in ends {
    invariant start == run_start(ends, i) and start <= verdicts.size
    invariant every verdict: Verdict {
      totals[Int(verdict)] == earlier[Int(verdict)] + verdicts[..start].count_of(verdict)
    }

    proof run_is_counted(verdicts, start, end)
    totals[Int(verdicts[start])] += end - start
    start = end
  }
}

// Adds a row's forest to the pieces, and lists its runs.
inline fn attach_row(
  edit pieces: List<Piece>,
  verdicts: [Verdict],
  ends: [u32],
  row: u32,
  above: [Run],
  edit found: List<Run>,
) {
  proved require runs.are_run_ends(ends, verdicts), run_start(ends, ends.size) == verdicts.size
  proved require are_sound(pieces),
    begin_within(pieces, 0, row + 1),
    are_attached(above, row - 1, pieces),
    are_in_order(above)
  claim are_sound(pieces)
    and grows_in_row(pieces, old pieces, row)
    and are_attached(found, row, pieces)
  claim are_in_order(found) and covers_row(found, row, [copy verdicts], row)
  claim is_joined_up_to(pieces, verdicts, row, above, verdicts.size)
  claim every cell: Cell {
    times_held(pieces, cell)
      == times_held(old pieces, cell) + Int(is_forest([copy verdicts], row, cell))
  }

  spec earlier = pieces
  found.clear()
  var start: u32 = 0, nearest: Size = 0
  for i, end in ends {
    invariant start == run_start(ends, i) and nearest <= above.size
    invariant are_sound(pieces)
      and grows_in_row(pieces, earlier, row)
      and are_attached(found, row, pieces)
    invariant every cell: Cell {
      if cell.column < start and is_forest([copy verdicts], row, cell) {
        is_in_line(cell, found, row)
      }
    }

    invariant is_joined_up_to(pieces, verdicts, row, above, start)
    invariant every cell: Cell {
      times_held(pieces, cell)
        == times_held(earlier, cell)
          + Int(cell.column < start and is_forest([copy verdicts], row, cell))
    }

    verdict = verdicts[start]
    if verdict.was_forest() {
      nearest = first_near(above, nearest, start)
      spec before = pieces
      piece = attach(edit pieces, verdict, row, start, end, above, nearest)
      proof run_is_joined(pieces, before, piece, verdicts, row, above, start, end)
      found.push(Run { verdict, start, end, piece })
    }

    start = end
  }
}

// Adds a run's pixels to a piece, joins all that it touches, and returns their root. `nearest` is
// the first run above that could touch it.
inline fn attach(
  edit pieces: List<Piece>,
  verdict: Verdict,
  row: u32,
  start: u32,
  end: u32,
  above: [Run],
  nearest: Size,
) -> Size {
  proved require start < end,
    are_sound(pieces),
    begin_within(pieces, 0, row + 1),
    are_attached(above, row - 1, pieces)
  proved require are_in_order(above), is_first_near(above, nearest, start)
  claim are_sound(pieces) and grows_in_row(pieces, old pieces, row)
  claim result < pieces.size
    and holds_touching(pieces[result].cells, verdict, row, start, end, above)
  claim result < pieces.size and pieces[result].patch.verdict == verdict
  claim every cell: Cell {
    times_held(pieces, cell)
      == times_held(old pieces, cell) + Int(is_in_run(cell, verdict, row, start, end))
  }

  patch = Patch {
    verdict,
    pixels: end - start,
    top: row,
    left: start,
    bottom: row,
    right: end - 1,
    first_column: start,
  }

  cells: ProofOnly<List<Cell>> = proof_only(cells_of(verdict, row, start, end))
  proof run_is_described(patch, cells)

  spec earlier = pieces
  var touched: Size? = none
  for i in nearest..above.size {
    invariant are_sound(pieces) and keeps(pieces, earlier) and pieces.size == earlier.size
    invariant if touched is some(root) {
      root < pieces.size and holds_all(pieces[root].cells, cells)
    }

    invariant every j in 0..i {
      if above[j].touches(verdict, start, end) {
        touched is some(root)
          and holds_run(pieces[root].cells, verdict, row - 1, above[j].start, above[j].end)
      }
    }

    invariant if touched is some(root) {
      root < pieces.size and pieces[root].is_root and pieces[root].patch.verdict == verdict
    }

    other = above[i]
    if other.start > end { break }
    if other.verdict != verdict { continue }
    spec before = pieces
    root = find_root(edit pieces, other.piece)
    prove holds_run(pieces[root].cells, verdict, row - 1, other.start, other.end)
    prove other.touches(verdict, start, end)
    if touched is some(own) {
      proof runs_meet(pieces[own].cells, pieces[root].cells, verdict, row, start, end, other)
      joined = join(edit pieces, own, root)
      prove holds_run(pieces[joined].cells, verdict, row - 1, other.start, other.end)
      proof runs_are_kept(pieces[joined].cells, before[own].cells)
      touched = joined
    } else {
      proof runs_meet(cells, pieces[root].cells, verdict, row, start, end, other)
      absorb(edit pieces, root, patch, cells)
      touched = root
    }
  }

  if touched is some(root) { return root }
  pieces.push(Piece { patch, parent: pieces.size, cells, is_root: proof_only(true) })
  pieces.size - 1
}

// Moves on from `from` to the first run that doesn't end well before `start`.
inline fn first_near(line: [Run], from: Size, start: u32) -> Size {
  proved require from <= line.size, every i in 0..from { line[i].end < start }
  claim is_first_near(line, result, start)

  var nearest = from
  while nearest < line.size and line[nearest].end < start { nearest += 1 }
  nearest
}

// Adds the section that's just below this one. This one has to begin at the image's top.
pub fn Finder.append(edit self, take below: Finder) {
  require @first_row == 0, below.first_row == @row, below.row > @row
  claim @rows == old @rows + below.rows and @first_row == 0

  for i, pixels in below.totals { @totals[i] += pixels }
  shift = @pieces.size
  append_pieces(edit @pieces, below.pieces)
  spec apart = @pieces
  join_rows(edit @pieces, @above, shifted(below.top, shift), proof_only(@row))
  proof sharing_is_kept(@pieces, apart)

  @above = shifted(below.above, shift)
  @row = below.row
  @rows = proof_only(@rows + below.rows)
  @regions = proof_only(@regions + below.regions)
  @finished.append(take below.finished)
  @settle()
}

fn shifted(line: [Run], shift: Size) -> List<Run> {
  claim result.size == line.size
  claim every i, run in line {
    result[i].verdict == run.verdict
      and result[i].start == run.start
      and result[i].end == run.end
      and result[i].piece == run.piece + shift
  }

  line.map(run => Run { ..run, piece: run.piece + shift })
}

// Joins the pieces of the runs that touch, in two rows that are next to each other.
fn join_rows(edit pieces: [Piece], above: [Run], below: [Run], row: ProofOnly<Int>) {
  proved require are_sound(pieces),
    are_attached(above, row - 1, pieces),
    are_attached(below, row, pieces)
  proved require are_in_order(above), are_in_order(below)
  claim are_sound(pieces) and keeps(pieces, old pieces)
  claim every cell: Cell { times_held(pieces, cell) == times_held(old pieces, cell) }
  claim every a: Cell {
    every b: Cell {
      if is_in_line(a, below, row) and is_in_line(b, above, row - 1) and touch(a, b) {
        share_piece(pieces, a, b)
      }
    }
  }

  spec earlier = pieces
  var nearest: Size = 0
  for done, run in below {
    invariant are_sound(pieces) and keeps(pieces, earlier) and nearest <= above.size
    invariant every j in 0..nearest { done > 0 and above[j].end < below[done - 1].start }

    nearest = first_near(above, nearest, run.start)
    spec before = pieces
    root = join_run(edit pieces, run, above, nearest, row)
    proof sharing_is_kept(pieces, before)
    prove holds_touching(pieces[root].cells, run.verdict, row, run.start, run.end, above)
  }
}

// Joins a run's piece to all that it touches, and returns their root.
inline fn join_run(
  edit pieces: [Piece],
  run: Run,
  above: [Run],
  nearest: Size,
  row: ProofOnly<Int>,
) -> Size {
  proved require are_sound(pieces),
    are_attached(above, row - 1, pieces),
    are_attached([run], row, pieces)
  proved require run.start < run.end, are_in_order(above), is_first_near(above, nearest, run.start)
  claim are_sound(pieces) and keeps(pieces, old pieces)
  claim every cell: Cell { times_held(pieces, cell) == times_held(old pieces, cell) }
  claim result < pieces.size
    and holds_touching(pieces[result].cells, run.verdict, row, run.start, run.end, above)

  spec earlier = pieces
  var own = find_root(edit pieces, run.piece)
  for i in nearest..above.size {
    invariant are_sound(pieces) and keeps(pieces, earlier)
    invariant holds_touching(pieces[own].cells, run.verdict, row, run.start, run.end, above[..i])

    other = above[i]
    if other.start > run.end { break }
    if other.verdict != run.verdict { continue }
    spec held = pieces[own].cells
    root = find_root(edit pieces, other.piece)
    prove holds_run(pieces[root].cells, run.verdict, row - 1, other.start, other.end)
    proof runs_meet(
      pieces[own].cells,
      pieces[root].cells,
      run.verdict,
      row,
      run.start,
      run.end,
      other,
    )
    own = join(edit pieces, own, root)
    prove holds_all(pieces[own].cells, held)
    prove holds_run(pieces[own].cells, run.verdict, row - 1, other.start, other.end)
  }

  own
}

// Moves out each patch that can't grow any more, and keeps only the roots of the rest.
pub fn Finder.settle(edit self) {
  claim @rows == old @rows and @first_row == old @first_row

  var is_open = List.filled(@pieces.size, false)
  open_roots(edit @pieces, edit @top, proof_only(@first_row), edit is_open)
  open_roots(edit @pieces, edit @above, proof_only(@row - 1), edit is_open)
  proof sharing_is_kept(@pieces, old @pieces)
  moved_to = move_out(edit @pieces, is_open, edit @finished, edit @regions)
  renumber(edit @top, moved_to)
  renumber(edit @above, moved_to)
}

// Points each run at its root, and marks that root.
inline fn open_roots(
  edit pieces: [Piece],
  edit line: [Run],
  row: ProofOnly<Int>,
  edit is_open: [Bool],
) {
  proved require are_sound(pieces), are_attached(line, row, pieces), marks_roots(is_open, pieces)
  claim are_sound(pieces) and differ_only_in_links(pieces, old pieces)
  claim every cell: Cell { times_held(pieces, cell) == times_held(old pieces, cell) }
  claim differ_only_in_pieces(line, old line)
    and are_attached(line, row, pieces)
    and marks_roots(is_open, pieces)
  claim every run in line { is_open[run.piece] }
  claim every i, was_open in old is_open {
    if was_open { is_open[i] }
  }

  for done in 0..line.size {
    invariant every i in 0..done { is_open[line[i].piece] }

    root = find_root(edit pieces, line[done].piece)
    line[done].piece = root
    is_open[root] = true
  }
}

// Keeps just the open roots, and returns where each has moved to. The other roots are finished.
inline fn move_out(
  edit pieces: List<Piece>,
  is_open: [Bool],
  edit finished: PatchPile,
  edit regions: ProofOnly<List<Region>>,
) -> List<Size> {
  proved require are_sound(pieces), marks_roots(is_open, pieces), are_piled(regions, finished.added)
  claim are_sound(pieces) and are_piled(regions, finished.added)
  claim every cell: Cell {
    times_counted(regions, cell) + times_held(pieces, cell)
      == times_counted(old regions, cell) + times_held(old pieces, cell)
  }

  claim every a: Cell {
    every b: Cell {
      if are_together(old regions, old pieces, a, b) { are_together(regions, pieces, a, b) }
    }
  }

  claim result.size == is_open.size
  claim have_moved(pieces, old pieces, is_open, result, is_open.size)

  spec earlier = pieces
  var moved_to = List.filled(pieces.size, Size(0)), kept: Size = 0
  for i in 0..is_open.size {
    invariant kept <= i and pieces.size == earlier.size and moved_to.size == earlier.size
    invariant every j in i..earlier.size { identical(pieces[j], earlier[j]) }
    invariant are_sound(pieces[..kept]) and are_piled(regions, finished.added)
    invariant have_moved(pieces[..kept], earlier, is_open, moved_to, i)
    invariant every cell: Cell {
      times_counted(regions, cell) + times_held(pieces[..kept], cell)
        == times_counted(old regions, cell) + times_held(earlier[..i], cell)
    }

    invariant (old regions).is_prefix_of(regions)
    invariant every j in 0..i {
      if earlier[j].is_root and not is_open[j] {
        any region in regions { region.cells == earlier[j].cells }
      }
    }

    piece = pieces[i]
    if is_open[i] {
      spec done = pieces[..kept]
      pieces[kept] = Piece { ..piece, parent: kept }
      prove identical(pieces[..kept + 1], done + [pieces[kept]])
      moved_to[i] = kept
      kept += 1
    } else if piece.parent == i {
      finished.add(piece.patch)
      regions = proof_only(regions + [Region { patch: piece.patch, cells: piece.cells }])
    }
  }

  pieces.truncate(kept)
  prove every j in 0..earlier.size {
    every a in earlier[j].cells {
      every b in earlier[j].cells { are_together(regions, pieces, a, b) }
    }
  } by {
    prove holds_all(earlier[root_of(earlier, j)].cells, earlier[j].cells)
  }

  moved_to
}

inline fn renumber(edit line: [Run], moved_to: [Size]) {
  claim every i, run in old line {
    run.piece < moved_to.size and line[i] == Run { ..run, piece: moved_to[run.piece] }
  }

  for edit run in line { run.piece = moved_to[run.piece] }
}

// An image's patches, and the pixels that each stands for.
pub data Found { patches: PatchList, regions: ProofOnly<List<Region>> }

// Returns the whole image's patches, sorted.
pub fn Finder.finish(take self) -> Found {
  require @first_row == 0

  // Every intact, damaged or cleared pixel is in exactly one of the listed patches.
  claim is_partition(result.regions, (old self).rows)

  // Pixels of one class that touch are in the same one.
  claim are_whole(result.regions, (old self).rows)
  claim is_permutation(result.patches.all, result.regions.map(region => region.patch))

  _ = move_out(edit @pieces, List.filled(@pieces.size, false), edit @finished, edit @regions)
  prove @pieces.size == 0
  Found { regions: @regions, patches: (take @finished).sorted() }
}
