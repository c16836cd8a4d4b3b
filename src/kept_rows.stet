// The rows that `sites` keeps, since it can't number a site until it has seen the whole image.
import ./change { Verdict }
import ./falls { Fall }

// A row with its clouds widened. It has a fall for each of its loss pixels, from the left.
pub type Row { pub readonly verdicts: List<Verdict>, pub readonly falls: List<Fall> }
  claim @falls.size == loss_count(@verdicts)

pub spec fn loss_count(verdicts: [Verdict]) -> Int {
  verdicts.count(verdict => verdict is :damaged | :cleared)
}

// A pixel's fall, or 0 if it isn't loss.
pub spec fn Row.fall_at(self, column: Int) -> Int {
  if not (0 <= column < @verdicts.size and @verdicts[column].is_loss()) { return 0 }
  @falls.get(loss_count(@verdicts[..column])) else 0
}

// Whether the kept rows have just these verdicts.
pub spec fn are_kept(kept: [Row], rows: [List<Verdict>]) -> Bool {
  kept.size == rows.size and every y, row in kept { row.verdicts == rows[y] }
}

// `falls` has one for each pixel. Any that's now in a cloud's margin is dropped.
pub fn Row.new(verdicts: [Verdict], falls: [Fall]) -> Row {
  require falls.size == verdicts.size
  claim result.verdicts == verdicts
  claim every column, verdict in verdicts {
    if verdict.is_loss() { result.fall_at(column) == falls[column] }
  }

  var kept = List<Fall>()
  kept.reserve_exact(loss_in(verdicts))
  for column, verdict in verdicts {
    invariant kept.size == loss_count(verdicts[..column])

    if verdict.is_loss() { kept.push(falls[column]) }
  }

  Row { verdicts, falls: kept }
}

pub simd fn loss_in(verdicts: [Verdict]) -> Size {
  claim result == loss_count(verdicts)

  verdicts.count(verdict => verdict.is_loss())
}
