pub fn in_order(shares: Shares) -> [Share; 4] {
  [shares.leaves, shares.dead_wood, shares.soil, shares.shade]
}

expect in_order(Shares.rounded(0.5, 0.25, 0.125)) == [500, 250, 125, 125]
expect in_order(Shares.rounded(1.0 / 3.0, 1.0 / 3.0, 1.0 / 3.0)) == [333, 334, 333, 0]
expect Shares.rounded(0.0, 0.0, 0.0) == Shares.all_shade()

test "any floats at all give shares that total 1,000" (leaves: F32, dead_wood: F32, soil: F32) {
  expect in_order(Shares.rounded(leaves, dead_wood, soil)).sum(share => Int(share)) == 1000
}

test "each share is within a thousandth of its fraction, and none comes from nothing" (
  parts: [u16; 4],
) {
  total = parts.sum(part => Int(part))
  if total == 0 { return }

  fractions = parts.map(part => F32(part) / F32(total))
  for i, share in in_order(Shares.rounded(fractions[0], fractions[1], fractions[2])) {
    expect (F32(share) - 1000.0 * fractions[i]).abs() <= 1.001
    if parts[i] == 0 { expect share == 0 }
  }
}
