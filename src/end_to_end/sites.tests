// The list and the map that `sites` makes.
import server/scenarios { CommandResult, read_file, read_file_bytes, run_command }
import /src/main { compare_a_b, sites_a_b, sites_heading, with_tool }
import /src/samples
import ./drawing { draw_logging, draw_mask, in_8_bits, set_map_info }

test "sites lists a logged block, and counts the rest of the loss as scattered" with scenarios {
  with_tool(() => {
    draw_logging([
      "FFFFFFFFFFFFFFFF",
      "FdFFdFFFFFFFdddF",
      "FFFFFFdFFFFFdddF",
      "FFddFFFFFFFFdddF",
      "FFFDFFdFFFFFFFFF",
      "FFFFFFFFFFFFFFFF",
      "FdFFd.FFFFFFFFFF",
      "FFFFFFFFFFFFFFdF",
    ])
    expect run_command("{sites_a_b} --out result") == CommandResult {
      stdout: sites_heading + "1,5.2200,0.8100,0.0900,0.0000,0.2760,600165,9499805,0,0,7,7\n",
      stderr: run_command(compare_a_b).stderr + """
        in_sites          0.9000 ha
        scattered         0.9000 ha

        """,
    }
  })
}

test "sites with as much loss go by their first loss pixels" with scenarios {
  with_tool(() => {
    draw_logging([
      "FFFFFFFFFFFFd", "dFFFdFFFFFFFF", "FFFFFFFFFFFFF", "FFFFFFFFFFFFF", "FFFFFFFdFFFFF",
    ])
    expect run_command("{sites_a_b} --min-loss 1").stdout == sites_heading + """
      1,1.3500,0.1800,0.0000,0.0000,0.0439,600135,9499955,0,3,4,8
      2,0.3600,0.0900,0.0000,0.0000,0.0220,600375,9499985,0,11,1,12
      3,0.5400,0.0900,0.0000,0.0000,0.0220,600015,9499955,0,0,2,1

      """
  })
}

test "with no reach, a site is the loss that touches, of either class" with scenarios {
  with_tool(() => {
    draw_logging(["d.FFD", "FFdFD", "FFFFF", ".FFFF"])
    expect run_command("{sites_a_b} --reach 0 --min-loss 2").stdout == sites_heading + """
      1,0.2700,0.1800,0.0900,0.0000,0.1072,600045,9499985,0,0,1,2
      2,0.1800,0.1800,0.0000,0.0000,0.0742,600135,9499985,0,4,1,4

      """
  })
}

test "a site spans a cloud, and the clearing in its margin is only unseen" with scenarios {
  with_tool(() => {
    in_8_bits.draw("a", ["FFFFFFFFF", "FFFFFFFFF", "FFFFFFFFF", "FFFFFFFoF", "FFFFFFFFF"])
    in_8_bits.draw("b", ["FFFFFFFFF", "F?FF.FFRF", "FFdFFFDFF", "F~FFFFFoF", "FFFFFFFFF"])
    draw_mask("m", ["000000000", "000000000", "000010000", "000000000", "000000000"])
    options = "--reach 2 --min-loss 2 --cloud-margin 1 --clouds-after m.img"
    expect run_command("{sites_a_b} {options}").stdout
      == sites_heading + "1,2.8800,0.1800,0.0000,1.0800,0.0590,600195,9499925,0,0,4,8\n"
  })
}

test "deeper shade in three bands makes no site" with scenarios {
  with_tool(() => {
    sensor = in_8_bits.with_bands(1, 4)
    sensor.write("a", 2, [[3, 2, 28], [3, 2, 27], [6, 4, 53], [4, 3, 36]])
    sensor.write("b", 2, [[3, 2, 20], [3, 2, 20], [3, 2, 20], [3, 2, 20]])
    outcome = run_command("{sites_a_b} --min-loss 1")
    expect outcome.stdout == sites_heading
    expect outcome.stderr.contains("dark              0.3600 ha")
  })
}

test "a site counts a pixel that's dark for its leeway as unseen" with scenarios {
  with_tool(() => {
    sensor = in_8_bits.with_bands(0, 4)
    forest: List<Int> = [2, 5, 3, 47]
    sensor.write("a", 5, [forest, [1, 3, 2, 32], forest, forest, forest])
    sensor.write("b", 5, [forest, [1, 2, 1, 16], [15, 18, 19, 49], forest, forest])
    outcome = run_command("{sites_a_b} --min-loss 1")
    expect outcome.stdout
      == sites_heading + "1,0.1800,0.0000,0.0900,0.0900,0.0649,600075,9499985,0,1,0,3\n"
    expect outcome.stderr.contains("dark              0.0900 ha")
  })
}

test "with no site to list, there's still a heading, and both totals" with scenarios {
  with_tool(() => {
    draw_logging(["FFF", "FdF"])
    outcome = run_command(sites_a_b)
    expect outcome.exit_code == 0 and outcome.stdout == sites_heading
    expect outcome.stderr.ends_with("in_sites          0.0000 ha\nscattered         0.0900 ha\n")
  })
}

test "a reach or a least loss that's out of range is a wrong command line" with scenarios {
  option = each("--reach -1", "--reach 256", "--reach 1.5", "--min-loss 0", "--min-loss -1")
  with_tool(() => {
    draw_logging(["d"])
    expect run_command("{sites_a_b} {option}").exit_code == 2
  })
}

test "sites refuses what compare does, and has its totals under any of its options" with scenarios {
  options = each(
    "",
    "--forest-cover 999",
    "--damage-drop 300",
    "--cleared-cover 700",
    "--max-shade 999 --max-error 200",
    "--cloud-level 10 --cloud-margin 1",
    "--clouds-before m.img",
    "--pixel-size 10 --same-units",
  )
  extra_key = each("", "reflectance scale factor = 2", "lines = 2", "map info = \{Arbitrary}")
  with_tool(() => {
    in_8_bits.draw("a", ["FFFFFFF"])
    in_8_bits.draw("b", ["dDFF.R~"], extra_key)
    draw_mask("m", ["1000000"])
    (compared, listed) =
      (run_command("{compare_a_b} {options}"), run_command("{sites_a_b} {options}"))
    expect listed.exit_code == compared.exit_code and listed.stderr.starts_with(compared.stderr)
    if compared.exit_code != 0 { expect listed == compared }
  })
}

test "the map of sites has each listed one's number on its forest, and nothing else"
    with scenarios {
  unplaced = each("a", "b")
  with_tool(() => {
    in_8_bits.draw("a", ["FFFFFFFFFFFF", "oFFFFFFFFFFF"])
    in_8_bits.draw("b", ["dd?FF.ddFFFd", "oR~FFFFFFFFF"])
    set_map_info(unplaced, none)
    listing = "{sites_a_b} --min-loss 2"
    expect run_command("{listing} --out out") == run_command(listing)

    numbers: List<u32> = [2, 2, 0, 0, 1, 1, 1, 1, 1, 0, 0, 0, 0, 0, 0, 0, 1, 1, 1, 1, 1, 0, 0, 0]
    expect read_file_bytes("out/sites.img")
      == numbers.flat_map(number => copy number.le_bytes()[..])
    expect read_file("out/sites.hdr") == """
      ENVI
      samples = 12
      lines = 2
      bands = 1
      header offset = 0
      data type = 13
      interleave = bip
      byte order = 0
      map info = \{{samples.map_info}}
      file type = ENVI Standard
      band names = \{site}

      """
    expect read_file_bytes("out/change.img") is none and read_file("out/change.hdr") is none
  })
}
