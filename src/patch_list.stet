// A survey's finished patches. Nearly all of them are specks, which are packed into 8 bytes each.
import ./change { Verdict }

// The bounds are the first and last row and column that have one of its pixels.
pub data Patch {
  verdict: Verdict,
  pixels: Int,
  top: u32,
  left: u32,
  bottom: u32,
  right: u32,
  first_column: u32,  // that of its first pixel, in its top row
}

// `other` has to begin after this does.
pub inline fn Patch.absorb(edit self, other: Patch) {
  @pixels += other.pixels
  @left = min(@left, other.left)
  @bottom = max(@bottom, other.bottom)
  @right = max(@right, other.right)
}

// A speck has at most this many pixels, so the steps across it take 5 bits each.
const speck_size = 32

// That leaves room for a row and a column below this. A longer image's specks aren't packed.
const packed_side = 1 << 23

pub type PatchList {
  pub readonly counts: [Int; 8] = [0; 8],  // the number of patches for each Verdict
  specks: List<List<u64>>,                 // those of one pixel, those of two, and so on
  others: List<Patch> = [],
}

pub fn PatchList.new(width: Size, height: Size) -> PatchList {
  sizes = if max(width, height) <= packed_side { speck_size } else { 0 }
  PatchList { specks: List.filled(sizes, List<u64>()) }
}

pub fn PatchList.size(self) -> Size { @others.size + @specks.sum(specks => specks.size) }

pub inline fn PatchList.add(edit self, patch: Patch) {
  @counts[Int(patch.verdict)] += 1
  if patch.pixels <= @specks.size {
    @specks[patch.pixels - 1].push(pack(patch))
  } else {
    @others.push(patch)
  }
}

// `other` has to be for the same image.
pub fn PatchList.append(edit self, take other: PatchList) {
  for i, count in other.counts { @counts[i] += count }
  for i, specks in other.specks { @specks[i].extend(specks) }
  @others.extend(other.others)
}

// Puts the largest first. Those of one size go in the order of their first pixels, row by row.
pub fn PatchList.sort(edit self) {
  @others.sort_by(patch => (-patch.pixels, patch.top, patch.first_column))
  for edit specks in @specks { specks.sort() }
}

// Visits the patches from position `start` up to `end`.
pub inline fn PatchList.each(self, start: Size, end: Size, visit: fn(Patch)) {
  for i in start..min(end, @others.size) { visit(@others[i]) }

  var passed: Size = @others.size
  for i, specks in reverse @specks {
    for at in max(start - passed, 0)..min(end - passed, specks.size) {
      visit(unpack(specks[at], i + 1))
    }

    passed += specks.size
  }
}

// The first pixel takes the highest bits, so that these numbers sort as their specks should.
inline fn pack(speck: Patch) -> u64 {
  (u64(speck.top) << 41)
    | (u64(speck.first_column) << 18)
    | (u64(speck.first_column - speck.left) << 13)
    | (u64(speck.right - speck.left) << 8)
    | (u64(speck.bottom - speck.top) << 3)
    | u64(Int(speck.verdict))
}

inline fn unpack(bits: u64, pixels: Int) -> Patch {
  (top, first_column) = (u32(bits >> 41), u32((bits >> 18) % packed_side))
  left = first_column - u32((bits >> 13) & 31)
  Patch {
    verdict: Verdict.all[Int(bits & 7)],
    pixels,
    top,
    left,
    bottom: top + u32((bits >> 3) & 31),
    right: left + u32((bits >> 8) & 31),
    first_column,
  }
}
