// How a PatchPile and a PatchList store their patches.
part of patch_list

spec fn is_speck(patch: Patch) -> Bool { patch.pixels <= speck_size }

spec fn zone_of(patch: Patch, width: envi.Dimension) -> Int {
  (patch.top * width + patch.first_column) / zone_size
}

// A shelf holds the specks of one size in one zone. Shelves are numbered from the image's top.
spec fn shelf_of(speck: Patch, width: envi.Dimension) -> Int {
  zone_of(speck, width) * speck_size + speck.pixels - 1
}

spec fn specks_on(shelves: [List<u32>], first_zone: Int, shelf: Int) -> [u32] {
  index = shelf - first_zone * speck_size
  if 0 <= index < shelves.size { shelves[index] } else { [] }
}

// What a speck's four bytes stand for.
spec fn speck_from(bits: u32, zone: Int, pixels: Int, width: envi.Dimension) -> Patch {
  opaque

  position = zone * zone_size + bits / (1 << 14)
  (top, first_column) = (position / width, position % width)
  left = first_column - bits / (1 << 10) % 16
  Patch {
    verdict: Verdict.all[bits % 4],
    pixels: pixels.clamp(0, speck_size),
    top: u32.of(top) else 0,
    left: u32.of(left) else 0,
    bottom: u32.of(top + bits / (1 << 2) % 16) else 0,
    right: u32.of(left + bits / (1 << 6) % 16) else 0,
    first_column: u32.of(first_column) else 0,
  }
}

spec fn patches_of(specks: [u32], zone: Int, pixels: Int, width: envi.Dimension) -> [Patch] {
  specks.map(bits => speck_from(bits, zone, pixels, width))
}

// Whether these specks are just those of `added` that belong on this shelf.
spec fn is_stocked(specks: [u32], shelf: Int, width: envi.Dimension, added: [Patch]) -> Bool {
  every patch: Patch {
    patches_of(specks, shelf / speck_size, shelf % speck_size + 1, width).count_of(patch)
      == if is_speck(patch) and shelf_of(patch, width) == shelf { added.count_of(patch) } else { 0 }
  }
}

proof fn stocked_in_any_order(
  specks: [u32],
  earlier: [u32],
  shelf: Int,
  width: envi.Dimension,
  added: [Patch],
) {
  require is_permutation(specks, earlier), is_stocked(earlier, shelf, width, added)
  claim is_stocked(specks, shelf, width, added)
}

// Where a block starts in a list of `size` patches, or the list's end if there are no more.
spec fn start_of(blocks: [Block], number: Int, size: Int) -> Int {
  if 0 <= number < blocks.size { blocks[number].start } else { size }
}

// Whether `all` is the other patches, and then each block's in turn.
spec fn is_laid_out(all: [Patch], others: [Patch], blocks: [Block], width: envi.Dimension) -> Bool {
  others.is_prefix_of(all)
    and start_of(blocks, 0, all.size) == others.size
    and every number, block in blocks {
      others.size <= block.start
        and block.start + block.specks.size == start_of(blocks, number + 1, all.size)
        and block.start + block.specks.size <= all.size
        and every i, bits in block.specks {
          all[block.start + i] == speck_from(bits, block.zone, block.pixels, width)
        }
    }
}
