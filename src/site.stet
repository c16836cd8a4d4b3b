// What one site's ground adds up to.
import ./change { Verdict }
import ./falls { Fall }

// The first of a site's loss pixels that has the greatest fall.
pub data WorstPixel { row: u32, column: u32, fall: Fall }

// A pixel of a site's ground. Its fall is 0 unless it's loss.
pub spec data Plot { row: Int, column: Int, verdict: Verdict, fall: Int }

pub type Site {
  // These count pixels.
  pub readonly intact: Int = 0,
  pub readonly damaged: Int = 0,
  pub readonly cleared: Int = 0,
  pub readonly unseen: Int = 0,
  pub readonly total_fall: Int = 0,
  pub readonly worst: WorstPixel? = none,
  // The first and last row and column, once it has a pixel.
  pub readonly top: u32 = u32.max_value(),
  pub readonly left: u32 = u32.max_value(),
  pub readonly bottom: u32 = 0,
  pub readonly right: u32 = 0,
  pub readonly plots: ProofOnly<List<Plot>> = proof_only([]),  // every pixel that was added
}
  // Ground that couldn't be judged only counts as unseen, and never gives the coordinates.
  claim @intact == @plots.count(plot => plot.verdict == :intact)
  claim @damaged == @plots.count(plot => plot.verdict == :damaged)
  claim @cleared == @plots.count(plot => plot.verdict == :cleared)
  claim @unseen == @plots.count(plot => plot.verdict.is_set_aside())
  claim @total_fall
    == @plots.sum(plot => if plot.verdict is :damaged | :cleared { plot.fall } else { 0 })
  claim if @worst is some(worst) {
    any plot in @plots {
      plot.verdict is :damaged | :cleared
        and plot.row == worst.row
        and plot.column == worst.column
        and plot.fall == worst.fall
    }
  }
  claim every plot in @plots {
    if plot.verdict is :damaged | :cleared { @worst is some(worst) and plot.fall <= worst.fall }
  }

pub fn Site.new() -> Site {
  claim result.plots == []

  Site {}
}

pub fn Site.loss(self) -> Int { @damaged + @cleared }

pub fn Site.forest(self) -> Int { @intact + @damaged + @cleared }

// Pixels have to be added row by row. `fall` only counts if this one is loss.
pub inline fn Site.add(edit self, row: u32, column: u32, verdict: Verdict, fall: Fall) {
  claim @plots == old @plots + [Plot { row, column, verdict, fall }]
  claim @damaged + @cleared == old @damaged + old @cleared + Int(verdict.is_loss())

  @plots = proof_only(@plots + [Plot { row, column, verdict, fall }])
  @intact += Int(verdict == :intact)
  @damaged += Int(verdict == :damaged)
  @cleared += Int(verdict == :cleared)
  @unseen += Int(verdict is :cloudy | :no_data | :bad_fit | :dark)
  (@top, @bottom) = (min(@top, row), max(@bottom, row))
  (@left, @right) = (min(@left, column), max(@right, column))
  if not verdict.is_loss() { return }

  @total_fall += fall
  if @worst is some(worst) and worst.fall >= fall { return }
  @worst = WorstPixel { row, column, fall }
}
