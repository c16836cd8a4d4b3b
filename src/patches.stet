// Groups pixels into patches. Two pixels are in one patch if they have the same verdict, and touch
// at a side or a corner, as the pixels of a slanting skid trail do.
import masks
import cpu/simd512
import ./change { Verdict }
import ./patch_list { Patch, PatchList }

// Neighbors in a row that have one verdict. `end` is the column after the last.
data Run { verdict: Verdict, start: u32, end: u32, piece: Size }

// A piece begins at each run that touches nothing above it. Later rows may join pieces, and then
// the earliest of them is the root, which holds all of their pixels.
data Piece { patch: Patch, parent: Size }

// Takes an image's rows from the top, and remembers only the last of them.
pub type Finder {
  // The pixels that have each Verdict, whether or not they're forest.
  pub readonly totals: [Int; 8] = [0; 8],
  finished: PatchList,
  pieces: List<Piece> = [],  // in the order of their first pixels
  above: List<Run> = [],     // the last row's runs of forest
  row: u32 = 0,              // the next row
  // These only save making a list for each row.
  spare_runs: List<Run> = [],
  ends: List<u32> = [],
}

pub fn Finder.new(width: Size, height: Size) -> Finder {
  Finder { finished: PatchList.new(width, height) }
}

// Finished patches are moved out when about this many pieces have gathered.
const piece_allowance = 1 << 10

pub fn Finder.add_row(edit self, verdicts: [Verdict]) {
  if @pieces.size > 2 * @above.size + piece_allowance { @settle() }

  find_run_ends(verdicts, edit @ends)
  @spare_runs.clear()
  var start: u32 = 0, nearest: Size = 0
  for end in @ends {
    verdict = verdicts[start]
    @totals[Int(verdict)] += end - start
    if verdict.was_forest() {
      while nearest < @above.size and @above[nearest].end < start { nearest += 1 }
      patch = Patch {
        verdict,
        pixels: end - start,
        top: @row,
        left: start,
        bottom: @row,
        right: end - 1,
        first_column: start,
      }

      piece = attach(edit @pieces, patch, @above[nearest..])
      @spare_runs.push(Run { verdict, start, end, piece })
    }

    start = end
  }

  swap(edit @above, edit @spare_runs)
  @row += 1
}

// Lists the column after each run's last.
simd fn find_run_ends(verdicts: [Verdict], edit ends: List<u32>) {
  simd512.enable()

  ends.clear()
  var column: Size = 1
  while column + 64 <= verdicts.size {
    window = verdicts[column - 1..column + 64]
    var changes = masks.bitmask_x64(k => window[k] != window[k + 1])
    while changes != 0 {
      ends.push(u32(column + masks.first_set_bit(changes)))
      changes = masks.clear_first_set_bit(changes)
    }

    column += 64
  }

  for rest in column..verdicts.size {
    if verdicts[rest] != verdicts[rest - 1] { ends.push(u32(rest)) }
  }

  ends.push(u32(verdicts.size))
}

// Adds a run's pixels to a piece, and returns which. `above` begins with the first run that could
// touch it.
inline fn attach(edit pieces: List<Piece>, run: Patch, above: [Run]) -> Size {
  var touched: Size? = none
  for other in above {
    if other.start > run.right + 1 { break }
    if other.verdict != run.verdict { continue }
    root = find_root(edit pieces, other.piece)
    touched = if touched is some(earlier) { join(edit pieces, earlier, root) } else { root }
  }

  if touched is some(root) {
    pieces[root].patch.absorb(run)
    return root
  }

  pieces.push(Piece { patch: run, parent: pieces.size })
  pieces.size - 1
}

inline fn find_root(edit pieces: [Piece], piece: Size) -> Size {
  var at = piece
  while pieces[at].parent != at {
    pieces[at].parent = pieces[pieces[at].parent].parent
    at = pieces[at].parent
  }

  at
}

// Joins two roots, and returns the one that's left.
inline fn join(edit pieces: [Piece], a: Size, b: Size) -> Size {
  if a == b { return a }
  (earlier, later) = (min(a, b), max(a, b))
  pieces[later].parent = earlier
  addition = pieces[later].patch
  pieces[earlier].patch.absorb(addition)
  earlier
}

// Moves out each patch that can't grow any more, and keeps only the roots of the rest.
fn Finder.settle(edit self) {
  var is_open = List.filled(@pieces.size, false)
  for edit run in @above {
    run.piece = find_root(edit @pieces, run.piece)
    is_open[run.piece] = true
  }

  var moved_to = List.filled(@pieces.size, Size(0)), kept: Size = 0
  for i in 0..@pieces.size {
    Piece { patch, parent } = @pieces[i]
    if is_open[i] {
      @pieces[kept] = Piece { patch, parent: kept }
      moved_to[i] = kept
      kept += 1
    } else if parent == i {
      @finished.add(patch)
    }
  }

  @pieces.truncate(kept)
  for edit run in @above { run.piece = moved_to[run.piece] }
}

// Returns the patches, sorted.
pub fn Finder.finish(take self) -> PatchList {
  @above.clear()
  @settle()
  @finished.sort()
  take @finished
}
