// Surveys some of a window's rows, on one core.
import ./change { Verdict }
import ./change_map { MapWriter, wrote_all, wrote_only }
import ./falls { Fall }
import ./images { Capture }
import ./kept_rows { Row, are_kept }
import ./margin { Margin, is_widened }
import ./output { Draft }
import ./patches { Finder }
import ./pixels { Pixels }
import ./rectangle { Rectangle }
import ./sieve { Sieve }
import ./strips

// `judged` has the sieve's verdicts, for the section's pixels and for the margin's around them.
pub data Section { finder: Finder, kept: List<Row>, judged: ProofOnly<List<List<Verdict>>> }

// Writes each pixel's verdict to `map`, if there's one. `kept` is empty unless `keeps_rows`.
//
// `part` is a place in the image. The map and the patches are the window's, so they count from the
// image's row `window_top`, and from the part's first column.
pub fn Section.survey(
  before: Capture,
  after: Capture,
  sieve: Sieve,
  cloud_margin: u8,
  map: Draft?,
  part: Rectangle,
  window_top: Size,
  keeps_rows: Bool,
) -> Section {
  require part.row_count > 0, part.is_within(before.image.header), window_top <= part.first_row

  spec top = max(0, part.first_row - cloud_margin)
  spec bottom = min(part.end() + cloud_margin, before.image.header.height)
  spec left = max(0, part.first_column - cloud_margin)
  spec right = min(part.end_column() + cloud_margin, before.image.header.width)
  spec first_pixel = (part.first_row - window_top) * part.width

  // It judges each of its pixels, and each that's within the margin of one, in the window or not.
  claim if succeeds {
    result.judged.size == bottom - top and were_judged(result.judged, top, left, right - left)
  }

  // Its patches and totals are for just its own pixels, with their clouds widened.
  claim if succeeds {
    result.finder.first_row == part.first_row - window_top
      and result.finder.rows.size == part.row_count
      and are_widened(result.finder.rows, result.judged, part, top, left, cloud_margin)
  }

  // The map gets those same verdicts, each at its own position, and nothing else.
  claim if succeeds { wrote_only(first_pixel, end_to_end(result.finder.rows)) }
  claim if succeeds and map is not none {
    wrote_all(first_pixel, first_pixel + end_to_end(result.finder.rows).size)
  }

  // So do the rows that are kept.
  claim if succeeds {
    are_kept(result.kept, if keeps_rows { result.finder.rows } else { [] })
  }

  header = before.image.header
  needed = part.with_margin(cloud_margin, header)
  (width, skipped) = (needed.width, part.first_column - needed.first_column)
  var judge = Judge { first: Pixels.new(header), second: Pixels.new(after.image.header) }
  var margin = Margin.new(cloud_margin, width), widened = List.filled(part.width, Verdict.no_data)
  var finder = Finder.new(part.width, u32(part.first_row - window_top))
  var writer = MapWriter.new(at: (part.first_row - window_top) * part.width)

  // A row's falls wait until its clouds have been widened.
  var kept = List<Row>(), waiting = Deque<List<Fall>>()

  cuts = needed.cut(strips.rows_per_strip(needed.width, header))
  for number, strip in cuts {
    invariant margin.seen.size == needed.row_at(cuts, number) - top
    invariant margin.pixels == cloud_margin and were_judged(margin.seen, top, left, width)
    invariant finder.first_row == part.first_row - window_top
    invariant window_top + finder.row
      == if needed.row_at(cuts, number) == bottom {
        part.end()
      } else {
        max(part.first_row, needed.row_at(cuts, number) - cloud_margin)
      }

    invariant are_widened(finder.rows, margin.seen, part, top, left, cloud_margin)
    invariant is_writing(writer, first_pixel, finder.rows, map is not none)
    invariant are_kept(kept, if keeps_rows { finder.rows } else { [] })

    verdicts = judge.strip(before, after, sieve, strip)
    if keeps_rows {
      measured = falls.measure(sieve.method, judge.first, judge.second, verdicts)
      for row in max(strip.first_row, part.first_row)..min(strip.end(), part.end()) {
        waiting.push_back(
          copy measured.chunk(row - strip.first_row, width)[skipped..skipped + part.width]
        )
      }
    }

    for row in strip.first_row..strip.end() {
      invariant margin.seen.size == row - top
      invariant margin.pixels == cloud_margin and were_judged(margin.seen, top, left, width)
      invariant finder.first_row == part.first_row - window_top
      invariant window_top + finder.row
        == if row == bottom { part.end() } else { max(part.first_row, row - cloud_margin) }
      invariant are_widened(finder.rows, margin.seen, part, top, left, cloud_margin)
      invariant is_writing(writer, first_pixel, finder.rows, map is not none)
      invariant are_kept(kept, if keeps_rows { finder.rows } else { [] })

      spec seen = margin.seen

      // Each row that's finished has had all of its margin.
      prove finder.rows.size == 0
        or part.first_row - top + finder.rows.size + cloud_margin <= seen.size

      line = verdicts.chunk(row - strip.first_row, width)
      margin.add(line)
      proof later_rows_are_too_far(finder.rows, seen, copy line, part, top, left, cloud_margin)

      ready = if row + 1 == needed.end() { part.end() } else { row + 1 - cloud_margin }
      while window_top + finder.row < ready {
        invariant margin.seen.size == row + 1 - top
          and margin.seen == seen + [copy line]
          and margin.pixels == cloud_margin
        invariant finder.first_row == part.first_row - window_top
          and window_top + finder.row <= max(part.first_row, ready)
          and window_top + finder.row >= row - cloud_margin
        invariant are_widened(finder.rows, margin.seen, part, top, left, cloud_margin)
        invariant is_writing(writer, first_pixel, finder.rows, map is not none)
        invariant are_kept(kept, if keeps_rows { finder.rows } else { [] })

        margin.widen(u8(row - window_top - finder.row), skipped, edit widened)
        spec earlier = finder.rows
        finder.add_row(widened)
        prove end_to_end(finder.rows) == end_to_end(earlier) + widened
        prove wrote_only(first_pixel, end_to_end(finder.rows))
        if map is some(draft) { writer.add(widened, draft) }
        if keeps_rows {
          kept.push(Row.new(widened, waiting.pop_front() else panic("the row was judged")))
        }
      }
    }
  }

  if map is some(draft) { writer.flush(draft) }
  finder.settle()
  Section { finder, kept, judged: margin.seen }
}

// The buffers that each strip is read into.
data Judge { first: Pixels, second: Pixels, scratch: List<u8> = [] }

fn Judge.strip(
  edit self,
  before: Capture,
  after: Capture,
  sieve: Sieve,
  strip: Rectangle,
) -> List<Verdict> {
  claim if succeeds { result == sieve.compare(@first, @second) }

  before.read(strip, edit @first, edit @scratch)
  after.read(strip, edit @second, edit @scratch)
  sieve.compare(@first, @second)
}

// Whether each of these rows, which begin at the image's row `top` and column `left`, is that row
// of a strip that was judged.
spec fn were_judged(rows: [List<Verdict>], top: Int, left: Int, width: Int) -> Bool {
  every i, row in rows {
    any Judge.strip(_, _, _, _, strip) returned verdicts {
      strip.first_column == left
        and strip.width == width
        and is_row_of(row, top + i - strip.first_row, width, verdicts)
    }
  }
}

spec fn is_row_of(row: [Verdict], y: Int, width: Int, verdicts: [Verdict]) -> Bool {
  opaque

  0 <= y * width <= y * width + width <= verdicts.size
    and row == verdicts[y * width..y * width + width]
}

// Whether these are the part's first rows, with their clouds widened. The grid begins at the
// image's row `top` and column `left`.
spec fn are_widened(
  rows: [List<Verdict>],
  grid: [List<Verdict>],
  part: Rectangle,
  top: Int,
  left: Int,
  pixels: Int,
) -> Bool {
  every i, row in rows {
    row.size == part.width
      and is_widened(grid, part.first_row - top + i, part.first_column - left, pixels, row)
  }
}

proof fn later_rows_are_too_far(
  rows: [List<Verdict>],
  grid: [List<Verdict>],
  next: List<Verdict>,
  part: Rectangle,
  top: Int,
  left: Int,
  pixels: Int,
) {
  require are_widened(rows, grid, part, top, left, pixels),
    rows.size == 0 or part.first_row - top + rows.size + pixels <= grid.size
  claim are_widened(rows, grid + [next], part, top, left, pixels)
}

// Whether the writer has had just these rows, and all that it no longer holds is in the map.
spec fn is_writing(writer: MapWriter, start: Int, rows: [List<Verdict>], has_map: Bool) -> Bool {
  writer.start == start
    and (not has_map or writer.given == end_to_end(rows))
    and wrote_only(start, end_to_end(rows))
    and wrote_all(start, writer.at)
}

spec fn end_to_end(rows: [List<Verdict>]) -> [Verdict] { rows.flat_map(row => row) }
