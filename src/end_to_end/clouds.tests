// Clouds, their masks and their margins.
import server/scenarios { CommandResult, read_file_bytes, run_command }
import /src/main { compare_a_b, compare_without_margin, heading, saved_pixels, unmix_a, with_tool }
import ./drawing { draw_mask, in_8_bits, in_16_bits }

const nine_is_a_gap = "data ignore value = 9\n"

test "each date's mask hides loss" with scenarios {
  with_tool(() => {
    in_16_bits.draw("a", ["FFF"])
    in_16_bits.draw("b", ["..."])
    draw_mask("m", ["100"])
    draw_mask("n", ["001"])
    expect run_command("{compare_without_margin} --clouds-before m.img --clouds-after n.img").stdout
      == heading + "1,cleared,1,0.0900,0,1,0,1\n"
  })
}

test "a cloud's thin edge isn't reported as damage, on either date" with scenarios {
  with_tool(() => {
    in_16_bits.draw("a", ["FFFFFFFFFC"])
    in_16_bits.draw("b", ["ChhFdFFd.F"])
    compare = "{compare_a_b} --out out --damage-drop 80"
    expect run_command(compare).exit_code == 0
    expect read_file_bytes("out/change.img") == [5, 5, 5, 1, 2, 1, 1, 5, 5, 5]
    expect run_command("{compare} --cloud-margin 0").exit_code == 0
    expect read_file_bytes("out/change.img") == [5, 2, 2, 1, 2, 1, 1, 2, 3, 5]
  })
}

test "a cloud keeps its margin where the other date has no data" with scenarios {
  with_tool(() => {
    in_16_bits.draw("a", ["FFF?FFF"])
    in_16_bits.draw("b", ["FhhChhF"])
    compare = "{compare_a_b} --out out --damage-drop 80"
    expect run_command(compare).stdout
      == heading + "1,intact,1,0.0900,0,0,0,0\n2,intact,1,0.0900,0,6,0,6\n"
  })
}

test "a masked cloud that was blanked out is cloudy, and has its margin" with scenarios {
  with_tool(() => {
    in_8_bits.draw("a", ["FFFFFFFFF"])
    in_8_bits.draw("b", ["FFhh?hhFd"])
    draw_mask("m", ["000010000"])
    outcome = run_command("{compare_a_b} --clouds-after m.img --out out")
    expect outcome.stdout == heading + """
      1,intact,2,0.1800,0,0,0,1
      2,intact,1,0.0900,0,7,0,7
      3,damaged,1,0.0900,0,8,0,8

      """
    expect outcome.stderr.contains("cloudy            0.4500 ha")
    expect read_file_bytes("out/change.img") == [1, 1, 5, 5, 5, 5, 5, 1, 2]
  })
}

test "a blanked cloud on the first date has its margin, if its mark isn't a gap's" with scenarios {
  with_tool(() => {
    in_8_bits.draw("a", ["FFFFF", "F?FFF", "FFFFF", "FFFFF"])
    in_8_bits.draw("b", ["ddddF", "d?dFF", "dd.FF", "FF..F"])
    draw_mask("m", ["00000", "02000", "00000", "00000"], nine_is_a_gap)
    expect run_command("{compare_a_b} --clouds-before m.img --cloud-margin 1").stdout
      == heading + """
        1,intact,6,0.5400,0,3,3,4
        2,intact,2,0.1800,3,0,3,1
        3,cleared,2,0.1800,3,2,3,3
        4,damaged,1,0.0900,0,3,0,3

        """
  })
}

test "a mask's own no-data value is a gap, but only where its image has no data" with scenarios {
  with_tool(() => {
    in_8_bits.draw("a", ["FFFFFFFFFFF"])
    in_8_bits.draw("b", ["Fd?dFFhFhFF"])
    draw_mask("m", ["00900009000"], nine_is_a_gap)
    expect run_command("{compare_a_b} --clouds-after m.img --cloud-margin 1").stdout
      == heading + """
        1,intact,2,0.1800,0,4,0,5
        2,intact,2,0.1800,0,9,0,10
        3,intact,1,0.0900,0,0,0,0
        4,damaged,1,0.0900,0,1,0,1
        5,damaged,1,0.0900,0,3,0,3

        """
  })
}

test "a gap isn't a cloud just because the no-data value is bright" with scenarios {
  with_tool(() => {
    in_8_bits.draw("a", ["FFFFF"])
    in_8_bits.draw("b", ["Fd?.F"])
    draw_mask("m", ["00000"])
    expect run_command("{compare_a_b} --clouds-after m.img").stdout == heading + """
      1,intact,1,0.0900,0,0,0,0
      2,damaged,1,0.0900,0,1,0,1
      3,cleared,1,0.0900,0,3,0,3
      4,intact,1,0.0900,0,4,0,4

      """
  })
}

test "unmix tells a blanked cloud from a gap" with scenarios {
  with_tool(() => {
    in_8_bits.draw("a", ["???FFF"])
    draw_mask("m", ["019019"], nine_is_a_gap)
    expect run_command("{unmix_a} --clouds m.img") == CommandResult {}
    expect saved_pixels().map(pixel => pixel[5]) == [1, 2, 1, 0, 2, 2]
  })
}
