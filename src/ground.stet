// Finds the ground that sites are made of: the squares around the loss pixels.
import ./change { Verdict }
import ./kept_rows { Row }

// Neighbors in a row that are all ground. `end` is the column after the last. `site` is the number
// of the listed site that they belong to, or else 0.
pub data Span { start: u32, end: u32, site: u32 = 0 }

// Returns each row's spans, from the left, with no sites yet. The work doesn't grow with `reach`.
pub fn find_spans(rows: [Row], width: Size, reach: u8) -> List<List<Span>> {
  require every row in rows { row.verdicts.size == width }

  // For each column, the first row that's below the squares of its loss so far.
  var ends = List.filled(width, u32(0)), marked: Size = 0
  var lines = List<List<Span>>()
  for y in 0..rows.size {
    while marked < min(y + reach + 1, rows.size) {
      mark(rows[marked].verdicts, u32(marked + reach + 1), edit ends)
      marked += 1
    }

    lines.push(spans_in_row(ends, y, reach))
  }

  lines
}

simd fn mark(verdicts: [Verdict], new_end: u32, edit ends: [u32]) {
  require ends.size == verdicts.size

  for column, edit end in ends {
    end = if verdicts[column].is_loss() { new_end } else { end }
  }
}

// Widens each column whose squares come down to row y, and merges those that meet.
fn spans_in_row(ends: [u32], y: Size, reach: u8) -> List<Span> {
  var spans = List<Span>()
  for column in 0..ends.size {
    if ends[column] <= y { continue }

    (start, end) = (u32(max(column - reach, 0)), u32(min(column + reach + 1, ends.size)))
    if spans.size > 0 and spans[spans.size - 1].end >= start {
      spans[spans.size - 1].end = end
    } else {
      spans.push(Span { start, end })
    }
  }

  spans
}
