import random
import ./change { Verdict }
import ./falls { Fall }
import ./plain_sites { Land, Place, any_land, any_reach }

// Each listed site's ground.
fn grounds(land: Land, reach: u8, min_loss: Int) -> List<List<Place>> {
  rows = land.rows()
  var lines = ground.find_spans(rows, land.width(), reach)
  var places = List.filled(number_sites(edit lines, rows, min_loss), List<Place>())
  for y, line in lines {
    for span in line.filter(span => span.site > 0) {
      for x in span.start..span.end { places[span.site - 1].push((y, Int(x))) }
    }
  }

  places
}

// The first pixel of each site's ground, where each # is loss.
fn corners(rows: [Str], reach: u8) -> List<Place> {
  grid = rows.map(row => row.bytes.map(symbol => if symbol == '#' {
    Verdict.damaged
  } else {
    Verdict.cloudy
  }))

  land = Land { grid, falls: grid.map(row => row.map(_ => Fall(100))) }
  grounds(land, reach, 1).map(places => places[0])
}

expect corners(["   "], 1) == []
expect corners(["#  #   #"], 1) == [(0, 0), (0, 6)]  // Sides touch.
expect corners(["#   ", "    ", "    ", "   #"], 1) == [(0, 0)]  // So do corners.
expect corners(["# # #", "# # #", "#####"], 0) == [(0, 0)]  // Three pieces meet.
expect corners(["    #", "#    "], 1) == [(0, 3), (0, 0)]  // A tie goes by loss, not by ground.

test "the sites and their order match a plain version's" (seed: u32) {
  var rng = random.new(seed)
  (land, reach, min_loss) = (any_land(edit rng), any_reach(edit rng), 1 + rng.below(4))
  listed = land.sites(reach).filter(losses => losses.size >= min_loss)
  expect grounds(land, reach, min_loss) == listed.map(losses => land.ground_of(losses, reach))
}
