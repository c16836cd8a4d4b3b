// What one site's ground adds up to.
import ./change { Verdict }
import ./falls { Fall }

pub data Gap { row: u32, column: u32, fall: Fall }

pub type Site {
  // These count pixels.
  pub readonly intact: Int = 0,
  pub readonly damaged: Int = 0,
  pub readonly cleared: Int = 0,
  pub readonly unseen: Int = 0,
  pub readonly total_fall: Int = 0,
  pub readonly worst: Gap? = none,  // the first loss pixel that has the greatest fall
  // The first and last row and column, once it has a pixel.
  pub readonly top: u32 = u32.max_value(),
  pub readonly left: u32 = u32.max_value(),
  pub readonly bottom: u32 = 0,
  pub readonly right: u32 = 0,
}

pub fn Site.new() -> Site { Site {} }

pub fn Site.loss(self) -> Int { @damaged + @cleared }

pub fn Site.forest(self) -> Int { @intact + @damaged + @cleared }

// Pixels have to be added row by row. `fall` only counts if this one is loss.
pub inline fn Site.add(edit self, row: u32, column: u32, verdict: Verdict, fall: Fall) {
  @intact += Int(verdict == :intact)
  @damaged += Int(verdict == :damaged)
  @cleared += Int(verdict == :cleared)
  @unseen += Int(verdict is :cloudy | :no_data | :bad_fit | :dark)
  (@top, @bottom) = (min(@top, row), max(@bottom, row))
  (@left, @right) = (min(@left, column), max(@right, column))
  if not verdict.is_loss() { return }

  @total_fall += fall
  if @worst is some(gap) and gap.fall >= fall { return }
  @worst = Gap { row, column, fall }
}
