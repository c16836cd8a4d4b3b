// Finds an image's logging sites, and adds up each one's harm.
part proofs/sites

import ./change { Verdict }
import ./ground { Span, are_apart, covers, has_site, is_ground }
import ./kept_rows { Row, loss_count, loss_in }
import ./numbering { are_whole }
import ./site { Plot, Site }

pub type Sites {
  pub readonly listed: List<Site>,       // in the order of their numbers
  pub readonly scattered: Int,           // the loss pixels of the other sites
  pub readonly lines: List<List<Span>>,  // each row's ground
}

spec fn total_loss(listed: [Site]) -> Int { listed.sum(site => site.damaged + site.cleared) }

// Whether the row has this pixel, with this verdict and fall.
spec fn is_in_row(plot: Plot, y: Int, row: Row) -> Bool {
  plot.row == y
    and 0 <= plot.column < row.verdicts.size
    and plot.verdict == row.verdicts[plot.column]
    and plot.fall == row.fall_at(plot.column)
}

// Whether the image has this pixel, in a span of the site with this number.
spec fn belongs(plot: Plot, number: Int, lines: [List<Span>], rows: [Row]) -> Bool {
  0 <= plot.row < min(rows.size, lines.size)
    and is_in_row(plot, plot.row, rows[plot.row])
    and has_site(lines[plot.row], plot.column, number)
}

pub fn Sites.find(rows: [Row], width: Size, reach: u8, min_loss: Int) -> Sites {
  // The ground is just the loss pixels' squares, and where they touch they're one site.
  claim is_ground(result.lines, rows, width, reach) and are_whole(result.lines)

  // Each listed site adds up each pixel of its own ground once, and no other.
  claim every i, site in result.listed {
    every plot: Plot {
      site.plots.count_of(plot) == Int(belongs(plot, i + 1, result.lines, rows))
    }
  }

  // No ground belongs to two sites.
  claim every j, site in result.listed {
    every i in 0..j {
      every ours in site.plots {
        every theirs in result.listed[i].plots {
          ours.row != theirs.row or ours.column != theirs.column
        }
      }
    }
  }

  // Every loss pixel is counted exactly once, in a listed site or as scattered.
  claim total_loss(result.listed) + result.scattered == rows.sum(row => loss_count(row.verdicts))

  var lines = ground.find_spans(rows, width, reach)
  spec unnumbered = lines
  count = numbering.number_sites(edit lines, rows, min_loss)
  prove every y, line in lines {
    every x in 0..width { covers(line, x) == covers(unnumbered[y], x) }
  }

  var listed = List.filled(count, Site.new()), scattered = 0
  for y, line in lines {
    invariant total_loss(listed) + scattered == rows[..y].sum(row => loss_count(row.verdicts))
    invariant every i, site in listed {
      every plot: Plot {
        site.plots.count_of(plot) == Int(plot.row < y and belongs(plot, i + 1, lines, rows))
      }
    }

    scattered += add_row(edit listed, u32(y), rows[y], line)
  }

  Sites { listed, scattered, lines }
}

// The loss pixels of the listed sites.
pub fn Sites.listed_loss(self) -> Int {
  claim result == total_loss(@listed)

  @listed.sum(site => site.loss())
}

// Adds a row's ground to its sites, and returns how many of its loss pixels are scattered.
fn add_row(edit listed: [Site], y: u32, row: Row, line: [Span]) -> Int {
  proved require are_apart(line, row.verdicts.size)
  proved require every x, verdict in row.verdicts {
    if verdict.is_loss() { covers(line, x) }
  }

  claim total_loss(listed) + result == total_loss(old listed) + loss_count(row.verdicts)
  claim every i, site in listed {
    every plot: Plot {
      site.plots.count_of(plot)
        == (old listed)[i].plots.count_of(plot)
          + Int(is_in_row(plot, y, row) and has_site(line, plot.column, i + 1))
    }
  }

  // Every loss pixel is in a span, so each span's falls follow those of the one before.
  spec earlier = listed
  var passed: Size = 0, scattered = 0
  for done, span in line {
    invariant passed == loss_count(row.verdicts[..end_of(line, done)])
    invariant total_loss(listed) + scattered == total_loss(earlier) + passed
    invariant every i, site in listed {
      every plot: Plot {
        site.plots.count_of(plot)
          == earlier[i].plots.count_of(plot) + Int(
            is_in_row(plot, y, row)
              and plot.column < end_of(line, done)
              and has_site(line, plot.column, i + 1)
          )
      }
    }

    proof no_loss_between(row.verdicts, end_of(line, done), span.start)
    if span.site == 0 {
      loss = loss_in(row.verdicts[span.start..span.end])
      scattered += loss
      passed += loss
    } else {
      passed = add_span(edit listed[span.site - 1], y, row, span, passed)
    }
  }

  proof no_loss_between(row.verdicts, end_of(line, line.size), row.verdicts.size)
  scattered
}

// `first` is the number of loss pixels left of the span. Returns that up to its end.
inline fn add_span(edit site: Site, y: u32, row: Row, span: Span, first: Size) -> Size {
  proved require span.start < span.end <= row.verdicts.size,
    first == loss_count(row.verdicts[..span.start])
  claim result == loss_count(row.verdicts[..span.end])
  claim site.damaged + site.cleared == old site.damaged + old site.cleared + result - first
  claim every plot: Plot {
    site.plots.count_of(plot)
      == (old site).plots.count_of(plot) + Int(is_in_row(plot, y, row) and span.has(plot.column))
  }

  spec earlier = site
  var passed = first
  for column in span.start..span.end {
    invariant passed == loss_count(row.verdicts[..column])
    invariant every plot: Plot {
      site.plots.count_of(plot)
        == earlier.plots.count_of(plot)
          + Int(is_in_row(plot, y, row) and span.start <= plot.column < column)
    }

    verdict = row.verdicts[column]
    if verdict.is_loss() {
      site.add(y, column, verdict, row.falls[passed])
      passed += 1
    } else {
      site.add(y, column, verdict, 0)
    }
  }

  passed
}
