import random

// A patch that begins within a few zones of `first_row`.
fn any_patch(width: Size, first_row: Size, edit rng: random.Rng) -> Patch {
  pixels = [1, 2, 3, 15, 16, 17, 40][rng.below(7)]
  (rows, columns) = ([0, pixels - 1][rng.below(2)], [0, pixels - 1][rng.below(2)])
  top = first_row + [0, 1, zone_size / width, 3 * zone_size / width][rng.below(4)]
  left = [0, 1, width - 1 - columns, rng.below(width - columns)][rng.below(4)]
  Patch {
    verdict: Verdict.all[1 + rng.below(3)],
    pixels,
    top: u32(top),
    left: u32(left),
    bottom: u32(top + rows),
    right: u32(left + columns),
    first_column: u32(left + [0, columns][rng.below(2)]),
  }
}

test "patches come back whole and in order, wherever in the image they are" (seed: u32) {
  var rng = random.new(seed)
  (width, first_row) =
    ([100, zone_size, zone_size + 1][rng.below(3)], [0, 2_000_000_000][rng.below(2)])
  lower_row = first_row + rng.below(3)
  var pile = PatchPile.new(width, u32(first_row)), lower = PatchPile.new(width, u32(lower_row))
  var patches = List<Patch>(), firsts = Set<(u32, u32)>()
  for _ in 0..rng.below(30) {
    patch = any_patch(width, first_row, edit rng)
    if firsts.has((patch.top, patch.first_column)) { continue }
    firsts.add((patch.top, patch.first_column))
    patches.push(patch)
    if patch.top >= lower_row and rng.chance(0.7) { lower.add(patch) } else { pile.add(patch) }
  }

  pile.append(lower)
  list = pile.sorted()
  patches.sort_by(patch => (-patch.pixels, patch.top, patch.first_column))
  expect list.size == patches.size
  expect list.counts[..] == Verdict.all.map(kind => patches.count(patch => patch.verdict == kind))

  end = rng.between(0, patches.size)
  start = rng.between(0, end)
  expect list.part(start, end) == patches[start..end]
}

test "a speck can be at the end of the widest row" {
  last: u32 = (1 << 31) - 2
  patch = Patch {
    verdict: :cleared,
    pixels: 1,
    top: last,
    left: last,
    bottom: last,
    right: last,
    first_column: last,
  }

  var pile = PatchPile.new((1 << 31) - 1, last)
  pile.add(patch)
  expect pile.sorted().part(0, 1) == [patch]
}
