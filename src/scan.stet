// Works down one section of the window. It judges the pixels a strip at a time, widens their clouds
// a row at a time, and finds the patches in each row that's finished.
import ./change { Verdict }
import ./falls { Fall }
import ./pair { Pair }
import ./patches { Finder }
import ./pixels { Pixels }
import ./rectangle { Rectangle }
import ./strips
import ./widener { Widener }

pub type Scan {
  judge: Judge,
  pub readonly strip: Rectangle,              // the last one that was judged
  pub readonly verdicts: List<Verdict> = [],  // that strip's, before any margin
  pub readonly widener: Widener,
  pub readonly row: List<Verdict>,  // the last one that was finished
  pub readonly finder: Finder,
}
  claim @finder.rows == @widener.given

// `part` is the section's place in the image. Only the Finder counts from the window's corner.
pub fn Scan.new(pair: Pair, part: Rectangle) -> Scan {
  claim result.is_sound(pair, part) and result.finder.rows == []

  header = pair.before.image.header
  widener = Widener.new(part, pair.cloud_margin, header)
  Scan {
    judge: Judge { first: Pixels.new(header), second: Pixels.new(pair.after.image.header) },
    strip: Rectangle { ..widener.needed, row_count: 0 },
    widener,
    row: List.filled(part.width, Verdict.no_data),
    finder: Finder.new(part.width, u32(part.first_row - pair.window.first_row)),
  }
}

// Whether it's for this section and the pair's margin, and all that it holds came from the judge.
pub spec fn Scan.is_sound(self, pair: Pair, part: Rectangle) -> Bool {
  needed = @widener.needed
  @widener.part == part
    and @widener.margin.pixels == pair.cloud_margin
    and needed.surrounds(part, pair.cloud_margin, pair.before.image.header)
    and @finder.first_row == part.first_row - pair.window.first_row
    and were_judged(@widener.margin.seen, needed)
    and (@strip.first_column, @strip.width) == (needed.first_column, needed.width)
    and (@strip.row_count == 0
      or any Judge.strip(_, _, strip) returned verdicts {
        strip == @strip and verdicts == @verdicts
      })
}

// Whether these are the first rows of `needed`, each from a strip that was judged.
pub spec fn were_judged(rows: [List<Verdict>], needed: Rectangle) -> Bool {
  every i, row in rows {
    any Judge.strip(_, _, strip) returned verdicts {
      strip.first_column == needed.first_column
        and strip.width == needed.width
        and is_row_of(row, needed.first_row + i - strip.first_row, needed.width, verdicts)
    }
  }
}

spec fn is_row_of(row: [Verdict], y: Int, width: Int, verdicts: [Verdict]) -> Bool {
  opaque

  0 <= y * width <= y * width + width <= verdicts.size
    and row == verdicts[y * width..y * width + width]
}

pub fn Scan.is_done(self) -> Bool { @widener.has_given_all() }

pub type Step = judged_strip | took_row | finished_row

// Does the next piece of work, and says which it was.
pub inline fn Scan.advance(edit self, pair: Pair) -> Step {
  next_row = @widener.next_taken
  if @widener.can_give_row() {
    @widener.give_row(edit @row)
    @finder.add_row(@row)
    :finished_row
  } else if next_row < @strip.end() {
    @widener.take_row(@verdicts.chunk(next_row - @strip.first_row, @strip.width))
    :took_row
  } else {
    most = strips.rows_per_strip(@strip.width, pair.before.image.header)
    @strip = Rectangle {
      ..@strip,
      first_row: next_row,
      row_count: min(most, @widener.needed.end() - next_row),
    }

    @verdicts = @judge.strip(pair, @strip)
    :judged_strip
  }
}

// Adds a list of falls for each of the section's own rows that's in the last strip.
pub fn Scan.measure_falls(self, pair: Pair, edit rows: Deque<List<Fall>>) {
  measured = falls.measure(pair.sieve.method, @judge.first, @judge.second, @verdicts)
  part = @widener.part
  left = part.first_column - @strip.first_column
  for row in max(@strip.first_row, part.first_row)..min(@strip.end(), part.end()) {
    rows.push_back(
      copy measured.chunk(row - @strip.first_row, @strip.width)[left..left + part.width]
    )
  }
}

pub fn Scan.finish(take self) -> Finder {
  claim result.rows == old @finder.rows and result.first_row == old @finder.first_row

  var finder = take @finder
  finder.settle()
  finder
}

// The buffers that each strip is read into.
data Judge { first: Pixels, second: Pixels, scratch: List<u8> = [] }

fn Judge.strip(edit self, pair: Pair, strip: Rectangle) -> List<Verdict> {
  claim if succeeds { result == pair.sieve.compare(@first, @second) }

  pair.before.read(strip, edit @first, edit @scratch)
  pair.after.read(strip, edit @second, edit @scratch)
  pair.sieve.compare(@first, @second)
}
