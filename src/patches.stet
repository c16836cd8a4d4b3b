// Groups pixels into patches. Two pixels are in one patch if they have the same verdict, and touch
// at a side or a corner, as the pixels of a slanting skid trail do.
import graph
import ./change { Verdict }
import ./patch_list { Patch, PatchList }

// Neighbors in a row that have one verdict. `end` is the column after the last.
pub data Run { verdict: Verdict, start: u32, end: u32 }

pub fn runs(row: [Verdict]) -> List<Run> {
  var found = List<Run>(), start: Size = 0
  for column in 1..=row.size {
    if column == row.size or row[column] != row[column - 1] {
      found.push(Run { verdict: row[start], start: u32(start), end: u32(column) })
      start = column
    }
  }

  found
}

// Takes an image's rows from the top, and remembers only the last of them.
pub type Finder {
  // The pixels that have each Verdict, whether or not they're forest.
  pub readonly totals: List<Int>,
  // A piece begins at each run that touches nothing above it. Later rows may join pieces.
  pieces: List<Patch> = [],
  joined: graph.UnionFind,
  above: List<(Run, Size)> = [],  // the last row's runs of forest, each with its piece
  row: u32 = 0,
}

pub fn Finder.new() -> Finder {
  Finder { totals: List.filled(Verdict.all.size, 0), joined: graph.UnionFind.new() }
}

pub fn Finder.add_row(edit self, row_runs: [Run]) {
  above = replace(edit @above, [])
  var nearest: Size = 0
  for run in row_runs {
    @totals[Int(run.verdict)] += run.end - run.start
    if not run.verdict.was_forest() { continue }

    while nearest < above.size and above[nearest].0.end < run.start { nearest += 1 }
    piece = @attach(run, above[nearest..])
    @above.push((run, piece))
  }

  @row += 1
}

// Adds a run to a piece, and returns which. `above` begins with the first run that could touch it.
fn Finder.attach(edit self, run: Run, above: [(Run, Size)]) -> Size {
  var first_touched: Size? = none
  for (other, piece) in above {
    if other.start > run.end { break }
    if other.verdict != run.verdict { continue }
    if first_touched is some(first) {
      _ = @joined.union(first, piece)
    } else {
      first_touched = piece
    }
  }

  addition = Patch {
    verdict: run.verdict,
    pixels: run.end - run.start,
    top: @row,
    left: run.start,
    bottom: @row,
    right: run.end - 1,
    first_column: run.start,
  }

  if first_touched is some(piece) {
    @pieces[piece].absorb(addition)
    return piece
  }

  @pieces.push(addition)
  @pieces.size - 1
}

// Returns the patches, largest first. Those of one size are in the order that their first pixels
// came in.
pub fn Finder.finish(take self, width: Size) -> PatchList {
  var patches = take @pieces
  for piece in 0..patches.size {
    root = @joined.find(piece)
    if root == piece { continue }
    patches[root].absorb(patches[piece])
    patches[piece].pixels = 0
  }

  var list = PatchList.new(width, @row)
  for patch in patches {
    if patch.pixels > 0 { list.add(patch) }
  }

  list.sort()
  list
}
