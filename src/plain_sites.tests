// A plain version of the sites, as README.md defines them. It shares no code with the real one.
import random
import ./change { Verdict }
import ./falls { Fall }
import ./kept_rows { Row }

// Each pixel has a fall, though only a loss pixel's should ever count.
pub data Land { grid: List<List<Verdict>>, falls: List<List<Fall>> }

// Its falls often tie.
pub fn any_land(edit rng: random.Rng) -> Land {
  (width, height, chance) =
    (1 + rng.below(16), 1 + rng.below(16), [0.01, 0.05, 0.15, 0.5][rng.below(4)])
  others = Verdict.all.filter(verdict => verdict is not :damaged | :cleared)
  grid = List.filled_by(height, _ => List.filled_by(width, _ => {
    if rng.chance(chance) {
      [Verdict.damaged, Verdict.cleared][rng.below(2)]
    } else {
      others[rng.below(others.size)]
    }
  }))

  falls = grid.map(row => row.map(_ => [Fall(1), 250, 251, 1000][rng.below(4)]))
  Land { grid, falls }
}

pub fn any_reach(edit rng: random.Rng) -> u8 { [u8(0), 0, 1, 1, 2, 5, 255][rng.below(7)] }

pub fn Land.width(self) -> Size { @grid[0].size }

pub fn Land.rows(self) -> List<Row> {
  List.filled_by(@grid.size, y => Row.new(@grid[y], @falls[y]))
}

// A row and a column.
pub type Place = (Int, Int)

// Every pixel, row by row.
pub fn Land.places(self) -> List<Place> {
  List.filled_by(@grid.size * @width(), at => (at / @width(), at % @width()))
}

pub fn Land.losses(self) -> List<Place> {
  @places().filter(((y, x)) => @grid[y][x] is :damaged | :cleared)
}

fn distance(a: Place, b: Place) -> Int { max((a.0 - b.0).abs(), (a.1 - b.1).abs()) }

// The pixels that these loss pixels' squares cover.
pub fn Land.ground_of(self, losses: [Place], reach: Int) -> List<Place> {
  @places().filter(place => losses.any(loss => distance(place, loss) <= reach))
}

// Each site's loss pixels, row by row, with the most first. Two squares meet if their centers are
// near enough, and cutting them off at the edges never parts them.
pub fn Land.sites(self, reach: Int) -> List<List<Place>> {
  var left = @losses(), sites = List<List<Place>>()
  while not left.is_empty() {
    var members: List<Place> = [left.remove(0)], done = 0
    while done < members.size {
      member = members[done]
      done += 1
      members.extend(left.filter(place => distance(place, member) <= 2 * reach + 1))
      left.retain(place => distance(place, member) > 2 * reach + 1)
    }

    sites.push(members.sorted())
  }

  sites.sorted_by(losses => (-losses.size, losses[0]))
}
