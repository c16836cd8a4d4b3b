// Finds the ground that sites are made of: the squares around the loss pixels.
part proofs/ground

import ./change { Verdict }
import ./kept_rows { Row }

// Neighbors in a row that are all ground. `end` is the column after the last. `site` is the number
// of the listed site that they belong to, or else 0.
pub data Span { start: u32, end: u32, site: u32 = 0 }

pub spec fn Span.has(self, column: Int) -> Bool { @start <= column < @end }

pub spec fn covers(line: [Span], column: Int) -> Bool {
  any span in line { span.has(column) }
}

pub spec fn has_site(line: [Span], column: Int, number: Int) -> Bool {
  any span in line { span.has(column) and span.site == number }
}

// Whether the spans go from the left, and none is empty, or overlaps or touches another.
pub spec fn are_apart(line: [Span], width: Int) -> Bool {
  (every span in line { span.start < span.end <= width }) and every j in 0..line.size {
    every i in 0..j { line[i].end < line[j].start }
  }
}

pub spec fn has_loss(rows: [Row], y: Int, x: Int) -> Bool {
  0 <= y < rows.size
    and 0 <= x < rows[y].verdicts.size
    and rows[y].verdicts[x] is :damaged | :cleared
}

// Whether row y and column x are in the square of some loss pixel.
pub spec fn is_near_loss(rows: [Row], y: Int, x: Int, reach: Int) -> Bool {
  any column in x - reach..x + reach + 1 {
    any row in y - reach..y + reach + 1 { has_loss(rows, row, column) }
  }
}

// Whether the spans have each pixel of the squares once, and no other.
pub spec fn is_ground(lines: [List<Span>], rows: [Row], width: Int, reach: Int) -> Bool {
  lines.size == rows.size and every y, line in lines {
    are_apart(line, width)
      and every x in 0..width { covers(line, x) == is_near_loss(rows, y, x, reach) }
  }
}

// Returns each row's spans, from the left, with no sites yet. The work doesn't grow with `reach`.
pub fn find_spans(rows: [Row], width: Size, reach: u8) -> List<List<Span>> {
  require every row in rows { row.verdicts.size == width }
  claim is_ground(result, rows, width, reach)

  // For each column, the first row that's below the squares of its loss so far.
  var ends = List.filled(width, u32(0)), marked: Size = 0
  var lines = List<List<Span>>()
  for y in 0..rows.size {
    invariant ends.size == width
      and marked <= min(y + reach, rows.size)
      and are_marked(ends, rows, marked, reach)
    invariant lines.size == y and every done, line in lines {
      are_apart(line, width)
        and every x in 0..width { covers(line, x) == is_near_loss(rows, done, x, reach) }
    }

    while marked < min(y + reach + 1, rows.size) {
      mark(rows[marked].verdicts, u32(marked + reach + 1), edit ends)
      marked += 1
    }

    // `ends` now says whether each column has loss within reach of this row.
    prove every x in 0..width {
      (ends[x] > y) == any row in y - reach..y + reach + 1 { has_loss(rows, row, x) }
    }

    lines.push(spans_in_row(ends, y, reach))
  }

  lines
}

simd fn mark(verdicts: [Verdict], new_end: u32, edit ends: [u32]) {
  require ends.size == verdicts.size
  claim every x, end in ends {
    end == if verdicts[x].is_loss() { new_end } else { old ends[x] }
  }

  for column, edit end in ends {
    end = if verdicts[column].is_loss() { new_end } else { end }
  }
}

// Widens each column whose squares come down to row y, and merges those that meet.
fn spans_in_row(ends: [u32], y: Size, reach: u8) -> List<Span> {
  claim are_apart(result, ends.size)
  claim every x in 0..ends.size {
    covers(result, x) == is_reached(ends, ends.size, y, x, reach)
  }

  var spans = List<Span>()
  for column in 0..ends.size {
    invariant every span in spans {
      span.end <= column + reach and span.start <= max(column - reach, 0)
    }

    if ends[column] <= y { continue }

    (start, end) = (u32(max(column - reach, 0)), u32(min(column + reach + 1, ends.size)))
    if spans.size > 0 and spans[spans.size - 1].end >= start {
      spans[spans.size - 1].end = end
    } else {
      spans.push(Span { start, end })
    }
  }

  spans
}
