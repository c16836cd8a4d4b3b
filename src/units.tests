fn declaring(which: UnitKey, list: Str) -> Units {
  Units.from_header(Map.of_pairs([(Text(which.key), Text(list))]))
}

expect Units {}.values(:gains, 2) == [1.0, 1.0]
expect declaring(:gains, "2, 3").values(:offsets, 2) == [0.0, 0.0]
expect declaring(:offsets, "-.5,\r\n 3e2").values(:offsets, 2) == [-0.5, 300.0]

expect declaring(:gains, each("", "1", "1,", "1 1", "1,,1", "1,1,", "1,1,1")).values(:gains, 2)
  is none

test "decimals agree up to exactly a millionth apart, at any scale" (digits: u16, exponent: i8) {
  larger = (Int(digits) + 1) * 1_000_000_000
  limit = larger / 1_000_000
  for sign in ["", "-"] {
    for (difference, expected) in [(0, true), (limit, true), (limit + 1, false)] {
      a = "{sign}{larger}e{exponent}".to_float() else panic("it's a number")
      b = "{sign}{larger - difference}e{exponent}".to_float() else panic("it's a number")
      expect agree(a, b) == expected and agree(b, a) == expected
    }
  }
}
