// Compares two whole images, on all cores.
import cores
import io
import ./change { Method, Verdict }
import ./images { Capture }
import ./patches { Finder, Patch }
import ./strips

// `totals` has the number of pixels for each Verdict.
pub data Survey { patches: List<Patch>, totals: List<Int> }

// Passes each strip's verdicts to `on_strip`, from the top.
pub fn Survey.of(
  before: Capture,
  after: Capture,
  method: Method,
  on_strip: fn([Verdict]) fails io.Error,
) -> Survey {
  header = before.image.header
  var finder = Finder.new()
  for batch in strips.cut(header).chunks(strips.batch_size) {
    results = cores.map(batch, strip => {
      verdicts = method.compare(before.read(strip), after.read(strip))
      rows = verdicts.chunks(header.width).map(row => patches.runs(row))
      (verdicts, rows)
    })

    for (verdicts, rows) in results {
      on_strip(verdicts)
      for runs in rows { finder.add_row(runs) }
    }
  }

  totals = copy finder.totals
  Survey { patches: finder.finish(), totals }
}
