// Surveys some of a window's rows, on one core. Each `part` is a section's place in the image.
import ./change { Verdict }
import ./change_map { MapWriter, wrote_all, wrote_only }
import ./falls { Fall }
import ./kept_rows { Row, are_kept }
import ./output { Draft }
import ./pair { Pair }
import ./patches { Finder }
import ./rectangle { Rectangle }
import ./scan { Scan, were_judged }
import ./widener { are_widened }

pub data Section {
  finder: Finder,
  // The section's pixels and the margin's around them, and the sieve's verdicts for those.
  needed: ProofOnly<Rectangle>,
  judged: ProofOnly<List<List<Verdict>>>,
}

spec fn Section.is_survey_of(self, pair: Pair, part: Rectangle) -> Bool {
  // It judged each of its pixels, and each that's within the margin of one, in the window or not.
  has_judged_all = @needed.surrounds(part, pair.cloud_margin, pair.before.image.header)
    and @judged.size == @needed.row_count
    and were_judged(@judged, @needed)

  // Its patches and totals are for just its own pixels, with their clouds widened.
  counts_its_own = @finder.first_row == part.first_row - pair.window.first_row
    and @finder.rows.size == part.row_count
    and are_widened(@finder.rows, part, @judged, @needed, pair.cloud_margin)

  has_judged_all and counts_its_own
}

// Writes each pixel's verdict to `map`, if there's one.
pub fn Section.survey(pair: Pair, part: Rectangle, map: Draft?) -> Section {
  spec first_pixel = (part.first_row - pair.window.first_row) * part.width
  claim if succeeds { result.is_survey_of(pair, part) }

  // The map gets those same verdicts, each at its own position, and nothing else.
  claim if succeeds { wrote_only(first_pixel, end_to_end(result.finder.rows)) }
  claim if succeeds and map is not none {
    wrote_all(first_pixel, first_pixel + end_to_end(result.finder.rows).size)
  }

  var scan = Scan.new(pair, part)
  var writer = MapWriter.new(at: scan.finder.first_row * part.width)
  while not scan.is_done() {
    invariant scan.is_sound(pair, part)
    invariant is_writing(writer, first_pixel, scan.finder.rows, map is not none)

    if scan.advance(pair) is :finished_row and map is some(draft) { writer.add(scan.row, draft) }
  }

  // The last row could only be finished once all of its margin had been judged.
  prove scan.widener.margin.seen.size == scan.widener.needed.row_count
  if map is some(draft) { writer.flush(draft) }
  Section.from_scan(scan)
}

// Also returns its rows, with each loss pixel's fall.
pub fn Section.survey_with_rows(pair: Pair, part: Rectangle) -> (Section, List<Row>) {
  claim if succeeds { result.0.is_survey_of(pair, part) }
  claim if succeeds { are_kept(result.1, result.0.finder.rows) }
  claim Draft.write_at never called

  // A row's falls are measured when it's read, and wait until its clouds have been widened.
  var scan = Scan.new(pair, part), waiting = Deque<List<Fall>>(), kept = List<Row>()
  while not scan.is_done() {
    invariant scan.is_sound(pair, part)

    // The rows that are kept are the ones that were counted.
    invariant are_kept(kept, scan.finder.rows)

    match scan.advance(pair) {
      :judged_strip => scan.measure_falls(pair, edit waiting)
      :took_row => {}
      :finished_row =>
        kept.push(Row.new(scan.row, waiting.pop_front() else panic("the row was judged")))
    }
  }

  // The last row could only be finished once all of its margin had been judged.
  prove scan.widener.margin.seen.size == scan.widener.needed.row_count
  (Section.from_scan(scan), kept)
}

fn Section.from_scan(take scan: Scan) -> Section {
  claim result.needed == (old scan).widener.needed
    and result.judged == (old scan).widener.margin.seen
  claim result.finder.rows == (old scan).finder.rows
    and result.finder.first_row == (old scan).finder.first_row

  Section {
    needed: proof_only(scan.widener.needed),
    judged: scan.widener.margin.seen,
    finder: scan.finish(),
  }
}

// Whether the writer has had just these rows, and all that it no longer holds is in the map.
spec fn is_writing(writer: MapWriter, start: Int, rows: [List<Verdict>], has_map: Bool) -> Bool {
  writer.start == start
    and (not has_map or writer.given == end_to_end(rows))
    and wrote_only(start, end_to_end(rows))
    and wrote_all(start, writer.at)
}

spec fn end_to_end(rows: [List<Verdict>]) -> [Verdict] { rows.flat_map(row => row) }
