import random
import ./plain_sites { Land, Place, any_land, any_reach }

fn expect_tally(site: Site, land: Land, losses: [Place], reach: u8) {
  places = land.ground_of(losses, reach)
  verdicts = places.map(((y, x)) => land.grid[y][x])
  expect site.forest() == verdicts.count(verdict => verdict is :intact | :damaged | :cleared)
  expect site.damaged == verdicts.count(verdict => verdict == :damaged)
  expect site.cleared == verdicts.count(verdict => verdict == :cleared)
  expect site.unseen == verdicts.count(verdict => verdict != :not_forest) - site.forest()
  expect site.total_fall == losses.sum(((y, x)) => Int(land.falls[y][x]))

  worst = losses.sorted_by(((y, x)) => (-Int(land.falls[y][x]), y, x))[0]
  expect site.worst is some(pixel) and (Int(pixel.row), Int(pixel.column)) == worst

  (rows, columns) = (places.map(place => place.0), places.map(place => place.1))
  expect rows.min() == Int(site.top) and rows.max() == Int(site.bottom)
  expect columns.min() == Int(site.left) and columns.max() == Int(site.right)
}

test "each site adds up to what a plain version's does, and no loss is left over" (seed: u32) {
  var rng = random.new(seed)
  (land, reach, min_loss) = (any_land(edit rng), any_reach(edit rng), 1 + rng.below(4))
  sites = Sites.find(land.rows(), land.width(), reach, min_loss)

  expected = land.sites(reach).filter(losses => losses.size >= min_loss)
  expect sites.listed.size == expected.size
  for i, losses in expected { expect_tally(sites.listed[i], land, losses, reach) }
  expect sites.listed_loss() + sites.scattered == land.losses().size
}

test "ground that couldn't be judged only adds to unseen, whatever its fall" {
  hidden = each(Verdict.cloudy, Verdict.no_data, Verdict.bad_fit, Verdict.dark)
  land = Land { grid: [[hidden, :damaged, hidden]], falls: [[1000, 100, 1000]] }
  [site] = Sites.find(land.rows(), 3, 1, 1).listed else panic("there's one site")
  expect (site.forest(), site.loss(), site.unseen, site.total_fall) == (1, 1, 2, 100)
  expect site.worst?.column == 1
}
