// A survey's finished patches. Nearly all of them are specks, which are packed into 4 bytes each.
import ./change { Verdict }
import ./envi

// The bounds are the first and last row and column that have one of its pixels.
pub data Patch {
  verdict: Verdict,
  pixels: Int,
  top: u32,
  left: u32,
  bottom: u32,
  right: u32,
  first_column: u32,  // that of its first pixel, in its top row
}

// `other` has to begin after this does.
pub inline fn Patch.absorb(edit self, other: Patch) {
  @pixels += other.pixels
  @left = min(@left, other.left)
  @bottom = max(@bottom, other.bottom)
  @right = max(@right, other.right)
}

// A speck has at most this many pixels, so the steps across it take 4 bits each.
const speck_size = 16

// The image's pixels, row by row, are cut into zones. A speck only says where in its zone it
// begins.
const zone_size = 1 << 18

// Gathers the patches that begin at or below some row, in any order.
pub type PatchPile {
  width: envi.Dimension,
  first_zone: Size,
  specks: List<List<u32>> = [],  // for each zone, those of one pixel, those of two, and so on
  others: List<Patch> = [],
  counts: [Int; 8] = [0; 8],
}

pub fn PatchPile.new(width: envi.Dimension, first_row: u32) -> PatchPile {
  PatchPile { width, first_zone: first_row * width / zone_size }
}

pub inline fn PatchPile.add(edit self, patch: Patch) {
  @counts[Int(patch.verdict)] += 1
  if patch.pixels > speck_size {
    @others.push(patch)
    return
  }

  position = patch.top * @width + patch.first_column
  index = (position / zone_size - @first_zone) * speck_size + patch.pixels - 1
  if index >= @specks.size { @specks.grow_to(index + 1, []) }
  @specks[index].push(pack(patch, position % zone_size))
}

// `other` has to be for the same image, and for a row that's no higher.
pub fn PatchPile.append(edit self, take other: PatchPile) {
  for i, count in other.counts { @counts[i] += count }
  @others.extend(other.others)

  shift = (other.first_zone - @first_zone) * speck_size
  @specks.grow_to(max(@specks.size, shift + other.specks.size), [])
  for i, specks in other.specks {
    @specks[shift + i].reserve_exact(specks.size)
    @specks[shift + i].extend(specks)
  }
}

// Patches, largest first. Those of one size are in the order of their first pixels, row by row.
pub type PatchList {
  pub readonly size: Size,
  pub readonly counts: [Int; 8],  // the number of patches for each Verdict
  width: envi.Dimension,
  others: List<Patch>,
  blocks: List<Block>,
}

// The specks of one size in one zone. `start` is the first one's position in the PatchList.
data Block { start: Size, pixels: Int, zone: Size, specks: List<u32> }

pub fn PatchPile.sorted(take self) -> PatchList {
  @others.sort_by(patch => (-patch.pixels, patch.top, patch.first_column))
  @specks.parallel_each((_, edit specks) => specks.sort())

  var blocks = List<Block>(), size: Size = @others.size
  blocks.reserve_exact(@specks.count(specks => not specks.is_empty()))
  for pixels in reverse 1..=speck_size {
    for index in pixels - 1..@specks.size by speck_size {
      specks = replace(edit @specks[index], [])
      if specks.is_empty() { continue }
      start = size
      size += specks.size
      blocks.push(Block { start, pixels, zone: @first_zone + index / speck_size, specks })
    }
  }

  PatchList { size, counts: @counts, width: @width, others: take @others, blocks }
}

// Visits the patches from position `start` up to `end`.
pub inline fn PatchList.each(self, start: Size, end: Size, visit: fn(Patch)) {
  for i in start..min(end, @others.size) { visit(@others[i]) }

  passed = @blocks.partition_point(block => block.start + block.specks.size <= start)
  for block in @blocks[passed..] {
    if block.start >= end { break }
    for i in max(start - block.start, 0)..min(end - block.start, block.specks.size) {
      visit(block.unpack(block.specks[i], @width))
    }
  }
}

// Its place in the zone takes the highest bits, so that these numbers sort as their specks should.
// The three verdicts that patches have fit in the lowest two.
inline fn pack(speck: Patch, place: Int) -> u32 {
  (u32(place) << 14)
    | ((speck.first_column - speck.left) << 10)
    | ((speck.right - speck.left) << 6)
    | ((speck.bottom - speck.top) << 2)
    | u32(Int(speck.verdict))
}

inline fn Block.unpack(self, bits: u32, width: envi.Dimension) -> Patch {
  position = @zone * zone_size + (bits >> 14)
  (top, first_column) = (u32(position / width), u32(position % width))
  left = first_column - ((bits >> 10) & 15)
  Patch {
    verdict: Verdict.all[Int(bits & 3)],
    pixels: @pixels,
    top,
    left,
    bottom: top + ((bits >> 2) & 15),
    right: left + ((bits >> 6) & 15),
    first_column,
  }
}
