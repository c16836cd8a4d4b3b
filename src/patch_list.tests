import random

fn any_patch(side: Size, edit rng: random.Rng) -> Patch {
  pixels = [1, 2, 3, 31, 32, 33, 40][rng.below(7)]
  (rows, columns) = ([0, pixels - 1][rng.below(2)], [0, pixels - 1][rng.below(2)])
  (top, left) = ([0, 1, side - 1 - rows][rng.below(3)], [0, 1, side - 1 - columns][rng.below(3)])
  Patch {
    verdict: Verdict.all[1 + rng.below(3)],
    pixels,
    top: u32(top),
    left: u32(left),
    bottom: u32(top + rows),
    right: u32(left + columns),
    first_column: u32(left + [0, columns][rng.below(2)]),
  }
}

test "patches come back whole and in order, however large the image is" (seed: u32) {
  var rng = random.new(seed)
  side = each(100, packed_side, packed_side + 1, (1 << 31) - 1)
  var list = PatchList.new(side, side), other = PatchList.new(side, side), patches = List<Patch>()
  for _ in 0..rng.below(30) {
    patch = any_patch(side, edit rng)
    if patches.any(
      old_one => (old_one.top, old_one.first_column) == (patch.top, patch.first_column)
    ) {
      continue
    }

    patches.push(patch)
    if rng.chance(0.5) { list.add(patch) } else { other.add(patch) }
  }

  list.append(other)
  list.sort()
  patches.sort_by(patch => (-patch.pixels, patch.top, patch.first_column))
  expect list.size() == patches.size
  expect list.counts[..] == Verdict.all.map(kind => patches.count(patch => patch.verdict == kind))

  end = rng.between(0, patches.size)
  start = rng.between(0, end)
  var visited = List<Patch>()
  list.each(start, end, patch => visited.push(patch))
  expect visited == patches[start..end]
}
