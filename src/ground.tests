import random
import ./falls { Fall }
import ./plain_sites { Place, any_land, any_reach }

test "the spans are just the squares' pixels, and each is as long as it can be" (seed: u32) {
  var rng = random.new(seed), covered = List<Place>()
  (land, reach) = (any_land(edit rng), any_reach(edit rng))
  for y, line in find_spans(land.rows(), land.width(), reach) {
    for i, span in line {
      expect span.start < span.end and (i == 0 or line[i - 1].end < span.start)
      for x in span.start..span.end { covered.push((y, Int(x))) }
    }
  }

  expect covered == land.ground_of(land.losses(), reach)
}

test "the longest reach goes just as far each way" {
  var verdicts = List.filled(513, Verdict.intact)
  var rows = List.filled(513, Row.new(verdicts, List.filled(513, Fall(0))))
  verdicts[256] = :damaged
  rows[256] = Row.new(verdicts, List.filled(513, Fall(100)))
  for y, line in find_spans(rows, 513, 255) {
    expect line == if y is 0 | 512 { List<Span>() } else { [Span { start: 1, end: 512 }] }
  }
}
