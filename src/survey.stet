// Compares two whole images, on all cores.
import cores
import io
import ./change { Method, Verdict }
import ./images { Capture }
import ./margin { Margin, Row }
import ./patch_list { PatchList }
import ./patches { Finder }
import ./pixels { Pixels }
import ./strips { Strip }

// `totals` has the number of pixels for each Verdict.
pub data Survey { patches: PatchList, totals: [Int; 8] }

// Passes each row's verdicts to `on_row`, from the top.
pub fn Survey.of(
  before: Capture,
  after: Capture,
  method: Method,
  cloud_margin: u8,
  on_row: fn([Verdict]) fails io.Error,
) -> Survey {
  header = before.image.header
  batches = Strip.whole(header).cut(strips.rows_per_strip(header)).chunks(strips.batch_size).list()
  var margin = Margin.new(cloud_margin), finder = Finder.new(header.width, header.height)
  for index, batch in batches {
    var judged = List<Row>()
    for rows in take cores.map(batch, strip => judge_strip(before, after, method, strip)) {
      judged.append(rows)
    }

    rows = margin.add(judged, is_last: index == batches.size - 1)
    for row in rows { on_row(row) }
    for row in rows { finder.add_row(row) }
  }

  totals = copy finder.totals
  Survey { patches: finder.finish(), totals }
}

fn judge_strip(before: Capture, after: Capture, method: Method, strip: Strip) -> List<Row> {
  var first = Pixels.new(before.image.header), second = Pixels.new(after.image.header)
  var scratch = List<u8>()
  before.read(strip, edit first, edit scratch)
  after.read(strip, edit second, edit scratch)
  verdicts = method.compare(first.scene(0, first.count), second.scene(0, second.count))
  verdicts.chunks(before.image.header.width).map(row => copy row)
}
