// Groups the ground's spans into sites, and numbers those that are to be listed.
import graph { UnionFind }
import ./ground { Span }
import ./kept_rows { Row, loss_in }

// Sets each span's site, and returns how many sites have at least `min_loss` loss pixels.
pub fn number_sites(edit lines: [List<Span>], rows: [Row], min_loss: Int) -> Size {
  require lines.size == rows.size

  count = label_sites(edit lines)
  listed = rank(lines, rows, count, min_loss)
  var numbers = List.filled(count, u32(0))
  for i, label in listed { numbers[label] = u32(i + 1) }
  relabel(edit lines, numbers)
  listed.size
}

// Gives the spans of each site a label of their own, and returns a bound on the labels.
fn label_sites(edit lines: [List<Span>]) -> Size {
  var sets = UnionFind.new(), count: Size = 0
  for y in 0..lines.size {
    if y == 0 {
      label_row(edit lines[0], [], edit sets, edit count)
    } else {
      label_row(edit lines[y], lines[y - 1], edit sets, edit count)
    }
  }

  relabel(edit lines, sets.labels(count).map(root => u32(root)))
  count
}

// Gives each span a label that's in one set with those of all that it touches above.
fn label_row(edit line: [Span], above: [Span], edit sets: UnionFind, edit count: Size) {
  var nearest: Size = 0
  for edit span in line {
    while nearest < above.size and above[nearest].end < span.start { nearest += 1 }

    if nearest < above.size and above[nearest].start <= span.end {
      span.site = above[nearest].site
      for i in nearest + 1..above.size {
        if above[i].start > span.end { break }
        _ = sets.union(span.site, above[i].site)
      }
    } else {
      span.site = u32(count)
      count += 1
    }
  }
}

fn relabel(edit lines: [List<Span>], labels: [u32]) {
  for edit line in lines {
    for edit span in line { span.site = labels[span.site] }
  }
}

// The labels of the sites to list, with the most loss first.
fn rank(lines: [List<Span>], rows: [Row], count: Size, min_loss: Int) -> List<u32> {
  // Ties stay in the order of their first loss pixels, which isn't that of their first spans.
  var losses = List.filled(count, 0), labels = List<u32>()
  for y, line in lines {
    for span in line {
      loss = loss_in(rows[y].verdicts[span.start..span.end])
      if loss > 0 and losses[span.site] == 0 { labels.push(span.site) }
      losses[span.site] += loss
    }
  }

  labels.retain(label => losses[label] >= min_loss)
  labels.sort_by_int(label => -losses[label])
  labels
}
