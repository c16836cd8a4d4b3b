// The rows that `sites` keeps, since it can't number a site until it has seen the whole image.
import ./change { Verdict }
import ./falls { Fall }

// A row with its clouds widened. It has a fall for each of its loss pixels, from the left.
pub type Row { pub readonly verdicts: List<Verdict>, pub readonly falls: List<Fall> }

// `falls` has one for each pixel. Any that's now in a cloud's margin is dropped.
pub fn Row.new(verdicts: [Verdict], falls: [Fall]) -> Row {
  require falls.size == verdicts.size

  var kept = List<Fall>()
  kept.reserve_exact(loss_in(verdicts))
  for column, verdict in verdicts {
    if verdict.is_loss() { kept.push(falls[column]) }
  }

  Row { verdicts, falls: kept }
}

pub simd fn loss_in(verdicts: [Verdict]) -> Size { verdicts.count(verdict => verdict.is_loss()) }
