// Groups the ground's spans into sites, and numbers those that are to be listed.
part proofs/numbering

import graph { UnionFind }
import ./ground { Span, are_apart }
import ./kept_rows { Row, loss_in }

spec fn differ_only_in_sites(line: [Span], earlier: [Span]) -> Bool {
  line.size == earlier.size and every i, span in line {
    span.start == earlier[i].start and span.end == earlier[i].end
  }
}

spec fn have_same_spans(lines: [List<Span>], earlier: [List<Span>]) -> Bool {
  lines.size == earlier.size and every y, line in lines { differ_only_in_sites(line, earlier[y]) }
}

// Whether spans of rows that are next to each other meet at a side or a corner.
spec fn touch(a: Span, b: Span) -> Bool { a.start <= b.end and b.start <= a.end }

// Whether spans that touch always have the same site.
pub spec fn are_whole(lines: [List<Span>]) -> Bool {
  every y in 1..lines.size {
    every span in lines[y] {
      every other in lines[y - 1] {
        if touch(span, other) { span.site == other.site }
      }
    }
  }
}

// Sets each span's site, and returns how many sites have at least `min_loss` loss pixels.
pub fn number_sites(edit lines: [List<Span>], rows: [Row], min_loss: Int) -> Size {
  require lines.size == rows.size
  proved require every line in lines { are_in_order(line) }
  claim have_same_spans(lines, old lines) and are_whole(lines)

  count = label_sites(edit lines)
  listed = rank(lines, rows, count, min_loss)
  var numbers = List.filled(count, u32(0))
  for i, label in listed { numbers[label] = u32(i + 1) }
  relabel(edit lines, numbers)
  listed.size
}

// Gives the spans of each site a label of their own, and returns a bound on the labels.
fn label_sites(edit lines: [List<Span>]) -> Size {
  proved require every line in lines { are_in_order(line) }
  claim have_same_spans(lines, old lines) and are_whole(lines)

  var sets = UnionFind.new(), count: Size = 0
  for y in 0..lines.size {
    invariant every done in 1..y { are_joined(lines[done], lines[done - 1], sets) }

    if y == 0 {
      label_row(edit lines[0], [], edit sets, edit count)
    } else {
      label_row(edit lines[y], lines[y - 1], edit sets, edit count)
    }
  }

  relabel(edit lines, sets.labels(count).map(root => u32(root)))
  count
}

// Gives each span a label that's in one set with those of all that it touches above.
fn label_row(edit line: [Span], above: [Span], edit sets: UnionFind, edit count: Size) {
  proved require are_in_order(line), are_in_order(above)
  claim differ_only_in_sites(line, old line)
  claim are_joined(line, above, sets) and keeps_sets(sets, old sets)

  spec earlier = line
  var nearest: Size = 0
  for done in 0..line.size {
    invariant every i in 0..nearest { done > 0 and above[i].end < earlier[done - 1].start }

    span = line[done]
    while nearest < above.size and above[nearest].end < span.start { nearest += 1 }

    if nearest < above.size and above[nearest].start <= span.end {
      line[done].site = join_above(span, above, nearest, edit sets)
    } else {
      line[done].site = u32(count)
      count += 1
    }
  }
}

// Joins the labels of the spans that `span` touches, from the first, and returns one of them.
inline fn join_above(span: Span, above: [Span], first: Size, edit sets: UnionFind) -> u32 {
  proved require are_in_order(above), first < above.size
  claim keeps_sets(sets, old sets)
  claim every i in first..above.size {
    if touch(span, above[i]) {
      sets.smallest_in_set(result) == sets.smallest_in_set(above[i].site)
    }
  }

  label = above[first].site
  for i in first + 1..above.size {
    if above[i].start > span.end { break }
    _ = sets.union(label, above[i].site)
  }

  label
}

fn relabel(edit lines: [List<Span>], labels: [u32]) {
  claim have_same_spans(lines, old lines)
  claim every y, line in old lines {
    every i, span in line {
      span.site < labels.size and lines[y][i].site == labels[span.site]
    }
  }

  for edit line in lines { relabel_row(edit line, labels) }
}

inline fn relabel_row(edit line: [Span], labels: [u32]) {
  claim differ_only_in_sites(line, old line)
  claim every i, span in old line {
    span.site < labels.size and line[i].site == labels[span.site]
  }

  for edit span in line { span.site = labels[span.site] }
}

// The labels of the sites to list, with the most loss first.
fn rank(lines: [List<Span>], rows: [Row], count: Size, min_loss: Int) -> List<u32> {
  // Ties stay in the order of their first loss pixels, which isn't that of their first spans.
  var losses = List.filled(count, 0), labels = List<u32>()
  for y, line in lines {
    for span in line {
      loss = loss_in(rows[y].verdicts[span.start..span.end])
      if loss > 0 and losses[span.site] == 0 { labels.push(span.site) }
      losses[span.site] += loss
    }
  }

  labels.retain(label => losses[label] >= min_loss)
  labels.sort_by_int(label => -losses[label])
  labels
}
