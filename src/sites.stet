// Finds an image's logging sites, and adds up each one's harm.
import ./ground { Span }
import ./kept_rows { Row, loss_in }
import ./numbering
import ./site { Site }

pub type Sites {
  pub readonly listed: List<Site>,       // in the order of their numbers
  pub readonly scattered: Int,           // the loss pixels of the other sites
  pub readonly lines: List<List<Span>>,  // each row's ground
}

pub fn Sites.find(rows: [Row], width: Size, reach: u8, min_loss: Int) -> Sites {
  var lines = ground.find_spans(rows, width, reach)
  count = numbering.number_sites(edit lines, rows, min_loss)

  var listed = List.filled(count, Site.new()), scattered = 0
  for y, line in lines { scattered += add_row(edit listed, u32(y), rows[y], line) }

  Sites { listed, scattered, lines }
}

// The loss pixels of the listed sites.
pub fn Sites.listed_loss(self) -> Int { @listed.sum(site => site.loss()) }

// Adds a row's ground to its sites, and returns how many of its loss pixels are scattered.
fn add_row(edit listed: [Site], y: u32, row: Row, line: [Span]) -> Int {
  // Every loss pixel is in a span, so each span's falls follow those of the one before.
  var passed: Size = 0, scattered = 0
  for span in line {
    if span.site == 0 {
      loss = loss_in(row.verdicts[span.start..span.end])
      scattered += loss
      passed += loss
    } else {
      passed = add_span(edit listed[span.site - 1], y, row, span, passed)
    }
  }

  scattered
}

// `first` is the number of loss pixels left of the span. Returns that up to its end.
inline fn add_span(edit site: Site, y: u32, row: Row, span: Span, first: Size) -> Size {
  var passed = first
  for column in span.start..span.end {
    verdict = row.verdicts[column]
    if verdict.is_loss() {
      site.add(y, column, verdict, row.falls[passed])
      passed += 1
    } else {
      site.add(y, column, verdict, 0)
    }
  }

  passed
}
