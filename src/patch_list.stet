// A survey's finished patches. Nearly all of them are specks, which are packed into 4 bytes each.
part proofs/patch_list

import ./change { Verdict }
import ./envi

// The bounds are the first and last row and column that have one of its pixels.
pub data Patch {
  verdict: Verdict,
  pixels: Int,
  top: u32,
  left: u32,
  bottom: u32,
  right: u32,
  first_column: u32,  // that of its first pixel, in its top row
}

// `other` has to begin after this does.
pub inline fn Patch.absorb(edit self, other: Patch) {
  @pixels += other.pixels
  @left = min(@left, other.left)
  @bottom = max(@bottom, other.bottom)
  @right = max(@right, other.right)
}

// A speck has at most this many pixels, so the steps across it take 4 bits each.
const speck_size = 16

// The image's pixels, row by row, are cut into zones. A speck only says where in its zone it
// begins.
const zone_size = 1 << 18

// Gathers the patches that begin at or below some row, in any order.
pub type PatchPile {
  pub readonly width: envi.Dimension,
  first_zone: Size,
  specks: List<List<u32>> = [],  // for each zone, those of one pixel, those of two, and so on
  others: List<Patch> = [],
  counts: [Int; 8] = [0; 8],
  pub readonly added: ProofOnly<List<Patch>> = proof_only([]),
}
  // It holds each patch as often as that was added, and no other.
  claim every patch: Patch {
    @others.count_of(patch) == if is_speck(patch) { 0 } else { @added.count_of(patch) }
  }
  claim every shelf: Int {
    is_stocked(specks_on(@specks, @first_zone, shelf), shelf, @width, @added)
  }
  claim every patch in @added {
    patch.pixels > 0
      and (not is_speck(patch)
        or 0 <= shelf_of(patch, @width) - @first_zone * speck_size < @specks.size)
  }
  claim every verdict: Verdict { @counts[Int(verdict)] == count_with(@added, verdict) }

pub spec fn count_with(patches: [Patch], verdict: Verdict) -> Int {
  patches.count(patch => patch.verdict == verdict)
}

pub fn PatchPile.new(width: envi.Dimension, first_row: u32) -> PatchPile {
  claim result.width == width and result.added == []

  PatchPile { width, first_zone: first_row * width / zone_size }
}

pub inline fn PatchPile.add(edit self, patch: Patch) {
  claim @added == old @added + [patch] and @width == old @width

  @counts[Int(patch.verdict)] += 1
  @added = proof_only(@added + [patch])
  if patch.pixels > speck_size {
    @others.push(patch)
    return
  }

  position = patch.top * @width + patch.first_column
  index = (position / zone_size - @first_zone) * speck_size + patch.pixels - 1
  if index >= @specks.size { @specks.grow_to(index + 1, []) }
  @specks[index].push(pack(patch, @width))
}

// `other` has to be for a row that's no higher.
pub fn PatchPile.append(edit self, take other: PatchPile) {
  require other.width == @width, other.first_zone >= @first_zone
  claim @added == old @added + other.added and @width == old @width

  for i, count in other.counts { @counts[i] += count }
  @others.extend(other.others)
  @added = proof_only(@added + other.added)

  shift = (other.first_zone - @first_zone) * speck_size
  @specks.grow_to(max(@specks.size, shift + other.specks.size), [])
  spec own = @specks
  for i, specks in other.specks {
    invariant @specks.size == own.size
    invariant every j in 0..own.size {
      @specks[j] == if shift <= j < shift + i { own[j] + other.specks[j - shift] } else { own[j] }
    }

    @specks[shift + i].reserve_exact(specks.size)
    @specks[shift + i].extend(specks)
  }

  prove every shelf: Int {
    specks_on(@specks, @first_zone, shelf)
      == specks_on(old @specks, @first_zone, shelf)
        + specks_on(other.specks, other.first_zone, shelf)
  }
}

// Patches, largest first. Those of one size are in the order of their first pixels, row by row.
pub type PatchList {
  pub readonly size: Size,
  pub readonly counts: [Int; 8],  // the number of patches for each Verdict
  width: envi.Dimension,
  others: List<Patch>,
  blocks: List<Block>,
  pub readonly all: ProofOnly<List<Patch>>,
}
  claim @all.size == @size
  claim is_laid_out(@all, @others, @blocks, @width)
  claim every verdict: Verdict { @counts[Int(verdict)] == count_with(@all, verdict) }

// The specks of one size in one zone. `start` is the first one's position in the PatchList.
data Block { start: Size, pixels: Int, zone: Size, specks: List<u32> }
  where 0 < pixels <= speck_size

pub fn PatchPile.sorted(take self) -> PatchList {
  // Each patch that was added is listed once, just as it was.
  claim is_permutation(result.all, (old self).added)

  PatchPile { width, first_zone, specks: unsorted, others: large, counts, added } = take self
  var others = large, shelves = unsorted
  others.sort_by(patch => (-patch.pixels, patch.top, patch.first_column))
  shelves.parallel_each((_, edit specks) => specks.sort())

  spec stock = shelves
  prove every i in 0..stock.size {
    is_stocked(stock[i], first_zone * speck_size + i, width, added)
  } by {
    stocked_in_any_order(stock[i], (old self).specks[i], first_zone * speck_size + i, width, added)
  }

  var blocks = List<Block>(), size: Size = others.size
  spec var all = others
  blocks.reserve_exact(shelves.count(specks => not specks.is_empty()))
  for pixels in reverse 1..speck_size + 1 {
    invariant size == all.size and is_laid_out(all, others, blocks, width)

    for zone in 0..(shelves.size + speck_size - pixels) / speck_size {
      invariant size == all.size and is_laid_out(all, others, blocks, width)
      invariant every i in 0..stock.size {
        if i % speck_size + 1 < pixels
            or (i % speck_size + 1 == pixels and i / speck_size >= zone) {
          shelves[i] == stock[i]
        }
      }

      invariant every patch: Patch {
        all.count_of(patch)
          == if patch.pixels > pixels
              or (patch.pixels == pixels and zone_of(patch, width) < first_zone + zone) {
                added.count_of(patch)
              } else {
                0
              }
      }

      specks = replace(edit shelves[zone * speck_size + pixels - 1], [])
      spec unpacked = patches_of(specks, first_zone + zone, pixels, width)
      prove every patch: Patch {
        unpacked.count_of(patch)
          == if patch.pixels == pixels and zone_of(patch, width) == first_zone + zone {
            added.count_of(patch)
          } else {
            0
          }
      }

      if specks.is_empty() { continue }
      block = Block { start: size, pixels, zone: first_zone + zone, specks }
      size += block.specks.size
      spec all = all + unpacked
      blocks.push(block)
    }
  }

  PatchList { size, counts, width, others, blocks, all: proof_only(all) }
}

// The patches from position `start` up to `end`.
pub fn PatchList.part(self, start: Size, end: Size) -> List<Patch> {
  require start <= end <= @size
  claim result == @all[start..end]

  var patches = List<Patch>()
  patches.reserve_exact(end - start)
  patches.extend(@others[min(start, @others.size)..min(end, @others.size)])

  passed = @blocks.partition_point(block => block.start + block.specks.size <= start)
  for number in passed..@blocks.size {
    invariant patches == @all[start..min(max(start, start_of(@blocks, number, @size)), end)]

    block = @blocks[number]
    if block.start >= end { break }
    for i in max(start - block.start, 0)..min(end - block.start, block.specks.size) {
      invariant patches == @all[start..max(start, min(block.start + i, end))]

      patches.push(block.unpack(block.specks[i], @width))
    }
  }

  patches
}

// Its place in the zone takes the highest bits, so that these numbers sort as their specks should.
// The three verdicts that patches have fit in the lowest two.
inline fn pack(speck: Patch, width: envi.Dimension) -> u32 {
  require 0 < speck.pixels <= speck_size, speck.verdict.was_forest()
  require speck.first_column <= speck.right, speck.first_column < width

  // A patch's pixels touch, so it can't stretch further than it has pixels.
  require speck.right - speck.left < speck_size, speck.bottom - speck.top < speck_size
  claim speck_from(result, zone_of(speck, width), speck.pixels, width) == speck

  position = speck.top * width + speck.first_column
  join_fields(
    u32(position % zone_size),
    speck.first_column - speck.left,
    speck.right - speck.left,
    speck.bottom - speck.top,
    u32(Int(speck.verdict)),
  )
}

inline fn join_fields(place: u32, indent: u32, across: u32, down: u32, verdict: u32) -> u32 {
  proved require place < zone_size, indent < 16, across < 16, down < 16, verdict < 4
  claim result / (1 << 14) == place and result % 4 == verdict
  claim result / (1 << 10) % 16 == indent
    and result / (1 << 6) % 16 == across
    and result / (1 << 2) % 16 == down

  (place << 14) | (indent << 10) | (across << 6) | (down << 2) | verdict
}

inline fn Block.unpack(self, bits: u32, width: envi.Dimension) -> Patch {
  claim result == speck_from(bits, @zone, @pixels, width)

  position = @zone * zone_size + (bits >> 14)
  (top, first_column) = (u32(position / width), u32(position % width))
  left = first_column - ((bits >> 10) & 15)
  Patch {
    verdict: Verdict.all[Int(bits & 3)],
    pixels: @pixels,
    top,
    left,
    bottom: top + ((bits >> 2) & 15),
    right: left + ((bits >> 6) & 15),
    first_column,
  }
}
