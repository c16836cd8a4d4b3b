// What the labels keep true as the rows are joined.
part of numbering

spec fn are_joined(line: [Span], above: [Span], sets: UnionFind) -> Bool {
  every span in line {
    every other in above {
      if touch(span, other) {
        sets.smallest_in_set(span.site) == sets.smallest_in_set(other.site)
      }
    }
  }
}

spec fn keeps_sets(sets: UnionFind, earlier: UnionFind) -> Bool {
  every a: Int {
    every b: Int {
      if earlier.smallest_in_set(a) == earlier.smallest_in_set(b) {
        sets.smallest_in_set(a) == sets.smallest_in_set(b)
      }
    }
  }
}

spec fn are_in_order(line: [Span]) -> Bool { are_apart(line, 1 << 32) }
