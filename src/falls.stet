// Measures how much leaf cover each damaged or cleared pixel lost.
import ./change { Method, Verdict }
import ./pixels { Pixels }
import ./screening { Pixel }
import ./shares { Shares }

// The first date's leaf cover less the second's, each rounded down to a whole thousandth.
pub type Fall = u16 where it <= 1000

spec fn cover_of(method: Method, pixel: Pixel) -> Int {
  shares = method.shares_of(pixel)
  if shares.shade == 1000 { 0 } else { 1000 * shares.leaves / (1000 - shares.shade) }
}

// The fit takes this many pixels at a time, so that its results stay in the cache.
const batch_size = 1 << 11

// Returns each pixel's fall, or 0 if it isn't loss. Loss is rare, so it's fitted again here, which
// spares `compare` from keeping any shares.
pub fn measure(method: Method, before: Pixels, after: Pixels, verdicts: [Verdict]) -> List<Fall> {
  claim result.size == verdicts.size
  claim every at, verdict in verdicts {
    if verdict.is_loss() {
      result[at] == cover_of(method, before.pixel(at)) - cover_of(method, after.pixel(at))
    }
  }

  var falls = List.filled(verdicts.size, Fall(0)), positions = List<Size>()
  for at, verdict in verdicts {
    invariant every done in 0..at {
      if verdicts[done].is_loss() { positions.has(done) }
    }

    if verdict.is_loss() { positions.push(at) }
  }

  for start in 0..positions.size by batch_size {
    batch = positions[start..min(start + batch_size, positions.size)]
    (first, second) = (shares_at(method, before, batch), shares_at(method, after, batch))
    for i, pixel in batch {
      invariant every j in 0..start + i {
        positions[j] < falls.size
          and falls[positions[j]]
            == cover_of(method, before.pixel(positions[j]))
              - cover_of(method, after.pixel(positions[j]))
      }

      falls[pixel] = cover(first[i]) - cover(second[i])
    }
  }

  falls
}

fn shares_at(method: Method, pixels: Pixels, positions: [Size]) -> List<Shares> {
  claim result.size == positions.size
  claim every i, at in positions { result[i] == method.shares_of(pixels.pixel(at)) }

  picked = pixels.pick(positions)
  method.solver.fit(picked.batch(0, positions.size).bands, positions.size).shares
}

// A pixel that's all shade is dark, so it's never loss.
inline fn cover(shares: Shares) -> u16 {
  require shares.lit() > 0

  u16(1000 * u32(shares.leaves) / u32(shares.lit()))
}
