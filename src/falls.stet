// Measures how much leaf cover each damaged or cleared pixel lost.
import ./change { Method, Verdict }
import ./pixels { Pixels }
import ./shares { Shares }

// The first date's leaf cover less the second's, each rounded down to a whole thousandth.
pub type Fall = u16 where it <= 1000

// The fit takes this many pixels at a time, so that its results stay in the cache.
const batch_size = 1 << 11

// Returns each pixel's fall, or 0 if it isn't loss. Loss is rare, so it's fitted again here, which
// spares `compare` from keeping any shares.
pub fn measure(method: Method, before: Pixels, after: Pixels, verdicts: [Verdict]) -> List<Fall> {
  var falls = List.filled(verdicts.size, Fall(0)), positions = List<Size>()
  for at, verdict in verdicts {
    if verdict.is_loss() { positions.push(at) }
  }

  for start in 0..positions.size by batch_size {
    batch = positions[start..min(start + batch_size, positions.size)]
    (first, second) = (shares_at(method, before, batch), shares_at(method, after, batch))
    for i, pixel in batch { falls[pixel] = cover(first[i]) - cover(second[i]) }
  }

  falls
}

fn shares_at(method: Method, pixels: Pixels, positions: [Size]) -> List<Shares> {
  picked = pixels.pick(positions)
  method.solver.fit(picked.scene(0, positions.size).bands, positions.size).shares
}

// A pixel that's all shade is dark, so it's never loss.
inline fn cover(shares: Shares) -> u16 {
  require shares.lit() > 0

  u16(1000 * u32(shares.leaves) / u32(shares.lit()))
}
