// Groups pixels into patches. Two pixels are in one patch if they have the same verdict, and touch
// at a side or a corner, as the pixels of a slanting skid trail do.
import ./change { Verdict }
import ./envi
import ./patch_list { Patch, PatchList, PatchPile }
import ./runs

// Neighbors in a row that have one verdict. `end` is the column after the last.
data Run { verdict: Verdict, start: u32, end: u32, piece: Size }

// A piece begins at each run that touches nothing above it. Later rows may join pieces, and then
// the earliest of them is the root, which holds all of their pixels.
data Piece { patch: Patch, parent: Size }

// Takes the rows of a section of an image from the top, and remembers only its first and last.
pub type Finder {
  // The pixels that have each Verdict, whether or not they're forest.
  pub readonly totals: [Int; 8] = [0; 8],
  finished: PatchPile,
  pieces: List<Piece> = [],  // in the order of their first pixels
  top: List<Run> = [],       // the first row's runs of forest, which may touch the section above
  above: List<Run> = [],     // the last row's
  first_row: u32,
  row: u32,  // the next row
  // These only save making a list for each row.
  spare_runs: List<Run> = [],
  ends: List<u32> = [],
}

pub fn Finder.new(width: envi.Dimension, first_row: u32) -> Finder {
  Finder { finished: PatchPile.new(width, first_row), first_row, row: first_row }
}

// Finished patches are moved out when about this many pieces have gathered.
const piece_allowance = 1 << 8

pub fn Finder.add_row(edit self, verdicts: [Verdict]) {
  if @pieces.size > 2 * (@top.size + @above.size) + piece_allowance { @settle() }

  runs.find_ends(verdicts, edit @ends)
  @spare_runs.clear()
  var start: u32 = 0, nearest: Size = 0
  for end in @ends {
    verdict = verdicts[start]
    @totals[Int(verdict)] += end - start
    if verdict.was_forest() {
      while nearest < @above.size and @above[nearest].end < start { nearest += 1 }
      patch = Patch {
        verdict,
        pixels: end - start,
        top: @row,
        left: start,
        bottom: @row,
        right: end - 1,
        first_column: start,
      }

      piece = attach(edit @pieces, patch, @above[nearest..])
      @spare_runs.push(Run { verdict, start, end, piece })
    }

    start = end
  }

  swap(edit @above, edit @spare_runs)
  if @row == @first_row and @row > 0 { @top = copy @above }
  @row += 1
}

// Adds the section that's just below this one. This one has to begin at the image's top.
pub fn Finder.append(edit self, take below: Finder) {
  for i, pixels in below.totals { @totals[i] += pixels }
  shift = @pieces.size
  for piece in below.pieces {
    @pieces.push(Piece { ..piece, parent: piece.parent + shift })
  }

  var nearest: Size = 0
  for run in below.top {
    while nearest < @above.size and @above[nearest].end < run.start { nearest += 1 }
    if join_touched(edit @pieces, run.verdict, run.end, @above[nearest..]) is some(root) {
      _ = join(edit @pieces, root, find_root(edit @pieces, run.piece + shift))
    }
  }

  @above = below.above.map(run => Run { ..run, piece: run.piece + shift })
  @row = below.row
  @finished.append(take below.finished)
  @settle()
}

// Adds a run's pixels to a piece, and returns which.
inline fn attach(edit pieces: List<Piece>, run: Patch, above: [Run]) -> Size {
  if join_touched(edit pieces, run.verdict, run.right + 1, above) is some(root) {
    pieces[root].patch.absorb(run)
    return root
  }

  pieces.push(Piece { patch: run, parent: pieces.size })
  pieces.size - 1
}

// Joins the pieces that a run touches, and returns their root. `above` begins with the first run
// that could touch it.
inline fn join_touched(edit pieces: [Piece], verdict: Verdict, end: u32, above: [Run]) -> Size? {
  var touched: Size? = none
  for other in above {
    if other.start > end { break }
    if other.verdict != verdict { continue }
    root = find_root(edit pieces, other.piece)
    touched = if touched is some(earlier) { join(edit pieces, earlier, root) } else { root }
  }

  touched
}

inline fn find_root(edit pieces: [Piece], piece: Size) -> Size {
  var at = piece
  while pieces[at].parent != at {
    pieces[at].parent = pieces[pieces[at].parent].parent
    at = pieces[at].parent
  }

  at
}

// Joins two roots, and returns the one that's left.
inline fn join(edit pieces: [Piece], a: Size, b: Size) -> Size {
  if a == b { return a }
  (earlier, later) = (min(a, b), max(a, b))
  pieces[later].parent = earlier
  addition = pieces[later].patch
  pieces[earlier].patch.absorb(addition)
  earlier
}

// Moves out each patch that can't grow any more, and keeps only the roots of the rest.
pub fn Finder.settle(edit self) {
  var is_open = List.filled(@pieces.size, false)
  for run in @top { is_open[find_root(edit @pieces, run.piece)] = true }
  for run in @above { is_open[find_root(edit @pieces, run.piece)] = true }

  var moved_to = List.filled(@pieces.size, Size(0)), kept: Size = 0
  for i in 0..@pieces.size {
    Piece { patch, parent } = @pieces[i]
    if is_open[i] {
      @pieces[kept] = Piece { patch, parent: kept }
      moved_to[i] = kept
      kept += 1
    } else if parent == i {
      @finished.add(patch)
    } else {
      moved_to[i] = moved_to[parent]
    }
  }

  @pieces.truncate(kept)
  for edit run in @top { run.piece = moved_to[run.piece] }
  for edit run in @above { run.piece = moved_to[run.piece] }
}

// Returns the whole image's patches, sorted.
pub fn Finder.finish(take self) -> PatchList {
  @above.clear()
  @settle()
  (take @finished).sorted()
}
