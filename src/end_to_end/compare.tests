// The list and the map that `compare` makes.
import server/scenarios { CommandResult, read_file, read_file_bytes, run_command, write_file }
import /src/main { compare_a_b, compare_without_margin, heading, with_tool }
import /src/samples
import ./drawing { in_8_bits, in_16_bits, set_map_info }

test "compare lists the patches, and accounts for every pixel" with scenarios {
  with_tool(() => {
    in_16_bits.draw("a", ["FFFFFF.", "FFFFFF.", "FFFFFC?", "FFFFF~F"])
    in_16_bits.draw("b", ["dFFF...", "FdFF..F", "FFdFF..", "CFFdR.F"])
    expect run_command(compare_without_margin) == CommandResult {
      stdout: heading + """
        1,intact,12,1.0800,0,0,3,4
        2,damaged,4,0.3600,0,0,3,3
        3,cleared,4,0.3600,0,4,1,5
        4,intact,1,0.0900,3,6,3,6

        """,
      stderr: """
        no_data           0.0900 ha
        intact            1.1700 ha in 2 patches
        damaged           0.3600 ha in 1 patch
        cleared           0.3600 ha in 1 patch
        not_forest        0.1800 ha
        cloudy            0.1800 ha
        bad_fit           0.0900 ha
        dark              0.0900 ha

        """,
    }
  })
}

test "compare takes its thresholds and the pixel size as options" with scenarios {
  (options, patch) = each(
    ("", "1,damaged,1,0.0900,0,0,0,0\n"),
    ("--forest-cover 901", ""),
    ("--damage-drop 300", "1,intact,1,0.0900,0,0,0,0\n"),
    ("--cleared-cover 700", "1,cleared,1,0.0900,0,0,0,0\n"),
    ("--pixel-size 10", "1,damaged,1,0.0100,0,0,0,0\n"),
  )
  with_tool(() => {
    in_16_bits.draw("a", ["F"])
    in_16_bits.draw("b", ["d"])
    expect run_command("{compare_without_margin} {options}").stdout == heading + patch
  })
}

test "compare applies all of its thresholds together" with scenarios {
  with_tool(() => {
    in_8_bits.draw("a", ["FFFFdF"])
    in_8_bits.draw("b", ["FdD..~"])
    options = "--forest-cover 600 --damage-drop 300 --cleared-cover 550 --max-shade 950"
    expect run_command("{compare_a_b} {options}").stdout == heading + """
      1,cleared,3,0.2700,0,2,0,4
      2,intact,2,0.1800,0,0,0,1
      3,intact,1,0.0900,0,5,0,5

      """
  })
}

test "two dates may differ in their interleave, data type, byte order and offset" with scenarios {
  by_band: List<List<u8>> = [
    [2, 2, 2, 15, 2, 2],
    [5, 5, 5, 19, 5, 5],
    [3, 3, 3, 19, 3, 3],
    [47, 47, 47, 59, 47, 47],
    [23, 23, 23, 76, 23, 23],
    [8, 8, 8, 36, 8, 8],
  ]
  by_line: List<List<u16>> = [
    [2, 5, 15, 5, 8, 18, 3, 7, 19, 47, 43, 49, 23, 33, 73, 8, 14, 35],
    [15, 2, 127, 19, 5, 127, 19, 3, 127, 59, 47, 127, 76, 23, 127, 36, 8, 127],
  ]
  var padded = copy "pad".bytes
  for level in by_line.flatten() { padded.put_be16(level) }

  with_tool(() => {
    // A header's later keys replace its earlier ones, and these bytes replace the drawings'.
    in_8_bits.draw("a", ["FFF", "oFF"], "interleave = bsq\n")
    in_8_bits.draw(
      "b",
      ["Fd.", "oF?"],
      "interleave = bil\ndata type = 12\nbyte order = 1\nheader offset = 3\n",
    )
    write_file("a.img", by_band.flatten())
    write_file("b.img", padded)
    expect run_command(compare_a_b).stdout == heading + """
      1,intact,2,0.1800,0,0,1,1
      2,damaged,1,0.0900,0,1,0,1
      3,cleared,1,0.0900,0,2,0,2

      """
  })
}

test "deeper shade in four bands is dark, and real loss beside it is still found" with scenarios {
  with_tool(() => {
    sensor = in_8_bits.with_bands(0, 4)
    sensor.write("a", 6, [
      [2, 5, 3, 47],
      [2, 5, 3, 47],
      [1, 3, 2, 32],
      [1, 3, 2, 32],
      [2, 5, 3, 47],
      [2, 5, 3, 47],
    ])
    sensor.write("b", 6, [
      [2, 5, 3, 47],
      [2, 5, 3, 47],
      [1, 2, 1, 16],
      [1, 2, 1, 16],
      [7, 10, 9, 40],
      [15, 18, 19, 49],
    ])
    outcome = run_command(compare_a_b)
    expect outcome.stdout == heading + """
      1,intact,2,0.1800,0,0,0,1
      2,damaged,1,0.0900,0,4,0,4
      3,cleared,1,0.0900,0,5,0,5

      """
    expect outcome.stderr.contains("dark              0.1800 ha")
  })
}

test "compare can save a map, which is placed by whichever date has map info" with scenarios {
  unplaced = each("a", "b")
  with_tool(() => {
    in_16_bits.draw("a", ["FFFF", ".FFF"])
    in_16_bits.draw("b", ["?Fd.", ".CR~"])
    set_map_info(unplaced, none)
    expect run_command("{compare_without_margin} --out out") == run_command(compare_without_margin)
    expect read_file_bytes("out/change.img") == [0, 1, 2, 3, 4, 5, 6, 7]

    header = read_file("out/change.hdr") else panic("no header was saved")
    expect header.contains("samples = 4\nlines = 2\nbands = 1\n")
      and header.contains(samples.map_info)
    expect header.contains(
      "\{no_data, intact, damaged, cleared, not_forest, cloudy, bad_fit, dark}"
    )
  })
}
