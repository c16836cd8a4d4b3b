// Why no loss lies between a row's spans.
part of sites

// The column after the first `count` spans.
spec fn end_of(line: [Span], count: Int) -> Int {
  if 0 < count <= line.size { line[count - 1].end } else { 0 }
}

proof fn no_loss_between(verdicts: [Verdict], from: Int, to: Int) {
  require 0 <= from <= to <= verdicts.size, every x in from..to { not verdicts[x].is_loss() }
  decreases to - from
  claim loss_count(verdicts[..to]) == loss_count(verdicts[..from])

  if from < to { no_loss_between(verdicts, from, to - 1) }
}
