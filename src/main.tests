// These tests run the real main on a simulated machine.
import server/scenarios { CommandResult, read_file, read_file_bytes, run_command, write_file }
import ./end_to_end/drawing { draw_logging, draw_mask, in_8_bits, in_16_bits, set_map_info }
import ./geometry
import ./samples { colors_csv }

pub fn with_tool(scene: fn()) {
  scenarios.run(main, autostart: false, files: [("colors.csv", colors_csv)], scene)
}

pub fn saved_pixels() -> List<List<u16>> {
  bytes = read_file_bytes("out/shares.img") else panic("nothing was saved")
  bytes.chunks(12).map(pixel => pixel.load_le16s(level => level))
}

pub fn refusal(message: Str) -> CommandResult {
  CommandResult { exit_code: 1, stderr: "forest: {message}\n" }
}

pub const unmix_a = "unmix a.img --colors colors.csv --out out"

test "unmix saves each pixel's shares, fit error and quality" with scenarios {
  with_tool(() => {
    in_16_bits.draw("a", ["Fd.F", "~CR?"])
    draw_mask("mask", ["0001", "0000"])
    expect run_command("{unmix_a} --clouds mask.img") == CommandResult {}

    pixels = saved_pixels()
    expect pixels[0] == [450, 30, 20, 500, 0, 0]
    expect pixels[1] == [350, 130, 70, 450, 0, 0]
    expect pixels[2] == [100, 250, 500, 150, 0, 0]
    expect pixels[7] == [0, 0, 0, 1000, 9999, 1]
    expect pixels.map(pixel => pixel[5]) == [0, 0, 0, 2, 4, 2, 3, 1]
    expect pixels.all(pixel => pixel[..4].sum() == 1000)
    expect read_file("out/shares.hdr") == """
      ENVI
      samples = 4
      lines = 2
      bands = 6
      header offset = 0
      data type = 12
      interleave = bip
      byte order = 0
      map info = \{{samples.map_info}}
      file type = ENVI Standard
      band names = \{leaves, dead wood, soil, shade, fit error, quality}

      """
  })
}

test "unmix takes its limits on shade, clouds and fit errors as options" with scenarios {
  with_tool(() => {
    in_16_bits.draw("a", ["~CR"])
    limits = "--max-shade 999 --cloud-level 9000 --max-error 9000"
    expect run_command("{unmix_a} {limits}") == CommandResult {}
    expect saved_pixels().map(pixel => pixel[5]) == [0, 0, 0]
    for bad in ["--max-shade 1000", "--max-error -1", "--max-error nan", "--cloud-level nan"] {
      expect run_command("{unmix_a} {bad}").exit_code == 2
    }
  })
}

test "bad input is named, and nothing is saved" with scenarios {
  with_tool(() => {
    expect run_command(unmix_a) == refusal("a.img: no such file or folder")
    in_16_bits.draw("a", ["F"])
    write_file("colors.csv", colors_csv.replace("1510,1600,1420,3050,7700,1980", "0,0,0,0,0,0"))
    expect run_command(unmix_a) == refusal("colors.csv: {geometry.TooAlike {}}")
    expect read_file_bytes("out/shares.img") is none
  })
}

pub const compare_a_b = "compare a.img b.img --colors colors.csv"

// For images so small that a margin around their clouds would cover most of them.
pub const compare_without_margin = "{compare_a_b} --cloud-margin 0"

pub const heading = "patch,class,pixels,hectares,top,left,bottom,right\n"

test "compare lists the patches, and accounts for every pixel" with scenarios {
  with_tool(() => {
    in_16_bits.draw("a", ["FFFFFF.", "FFFFFF.", "FFFFFC?", "FFFFF~F"])
    in_16_bits.draw("b", ["dFFF...", "FdFF..F", "FFdFF..", "CFFdR.F"])
    expect run_command(compare_without_margin) == CommandResult {
      stdout: heading + """
        1,intact,12,1.0800,0,0,3,4
        2,damaged,4,0.3600,0,0,3,3
        3,cleared,4,0.3600,0,4,1,5
        4,intact,1,0.0900,3,6,3,6

        """,
      stderr: """
        no_data           0.0900 ha
        intact            1.1700 ha in 2 patches
        damaged           0.3600 ha in 1 patch
        cleared           0.3600 ha in 1 patch
        not_forest        0.1800 ha
        cloudy            0.1800 ha
        bad_fit           0.0900 ha
        dark              0.0900 ha

        """,
    }
  })
}

test "compare takes its thresholds and the pixel size as options" with scenarios {
  (options, patch) = each(
    ("", "1,damaged,1,0.0900,0,0,0,0\n"),
    ("--forest-cover 901", ""),
    ("--damage-drop 300", "1,intact,1,0.0900,0,0,0,0\n"),
    ("--cleared-cover 700", "1,cleared,1,0.0900,0,0,0,0\n"),
    ("--pixel-size 10", "1,damaged,1,0.0100,0,0,0,0\n"),
  )
  with_tool(() => {
    in_16_bits.draw("a", ["F"])
    in_16_bits.draw("b", ["d"])
    expect run_command("{compare_without_margin} {options}").stdout == heading + patch
  })
}

test "compare can save a map, which is placed by whichever date has map info" with scenarios {
  unplaced = each("a", "b")
  with_tool(() => {
    in_16_bits.draw("a", ["FFFF", ".FFF"])
    in_16_bits.draw("b", ["?Fd.", ".CR~"])
    set_map_info(unplaced, none)
    expect run_command("{compare_without_margin} --out out") == run_command(compare_without_margin)
    expect read_file_bytes("out/change.img") == [0, 1, 2, 3, 4, 5, 6, 7]

    header = read_file("out/change.hdr") else panic("no header was saved")
    expect header.contains("samples = 4\nlines = 2\nbands = 1\n")
      and header.contains(samples.map_info)
    expect header.contains(
      "\{no_data, intact, damaged, cleared, not_forest, cloudy, bad_fit, dark}"
    )
  })
}

pub const one_damaged_of_three = heading + "1,intact,2,0.1800,0,0,0,1\n2,damaged,1,0.0900,0,2,0,2\n"

pub const sites_a_b = "sites a.img b.img --colors colors.csv"

pub const sites_heading =
  "site,hectares,damaged,cleared,unseen,canopy_lost,x,y,top,left,bottom,right\n"

test "sites lists a logged block, and counts the rest of the loss as scattered" with scenarios {
  with_tool(() => {
    draw_logging([
      "FFFFFFFFFFFFFFFF",
      "FdFFdFFFFFFFdddF",
      "FFFFFFdFFFFFdddF",
      "FFddFFFFFFFFdddF",
      "FFFDFFdFFFFFFFFF",
      "FFFFFFFFFFFFFFFF",
      "FdFFd.FFFFFFFFFF",
      "FFFFFFFFFFFFFFdF",
    ])
    expect run_command("{sites_a_b} --out result") == CommandResult {
      stdout: sites_heading + "1,5.2200,0.8100,0.0900,0.0000,0.2760,600165,9499805,0,0,7,7\n",
      stderr: run_command(compare_a_b).stderr + """
        in_sites          0.9000 ha
        scattered         0.9000 ha

        """,
    }
  })
}

test "sites with as much loss go by their first loss pixels" with scenarios {
  with_tool(() => {
    draw_logging([
      "FFFFFFFFFFFFd", "dFFFdFFFFFFFF", "FFFFFFFFFFFFF", "FFFFFFFFFFFFF", "FFFFFFFdFFFFF",
    ])
    expect run_command("{sites_a_b} --min-loss 1").stdout == sites_heading + """
      1,1.3500,0.1800,0.0000,0.0000,0.0439,600135,9499955,0,3,4,8
      2,0.3600,0.0900,0.0000,0.0000,0.0220,600375,9499985,0,11,1,12
      3,0.5400,0.0900,0.0000,0.0000,0.0220,600015,9499955,0,0,2,1

      """
  })
}

test "with no reach, a site is the loss that touches, of either class" with scenarios {
  with_tool(() => {
    draw_logging(["d.FFD", "FFdFD", "FFFFF", ".FFFF"])
    expect run_command("{sites_a_b} --reach 0 --min-loss 2").stdout == sites_heading + """
      1,0.2700,0.1800,0.0900,0.0000,0.1072,600045,9499985,0,0,1,2
      2,0.1800,0.1800,0.0000,0.0000,0.0742,600135,9499985,0,4,1,4

      """
  })
}

test "a site spans a cloud, and the clearing in its margin is only unseen" with scenarios {
  with_tool(() => {
    in_8_bits.draw("a", ["FFFFFFFFF", "FFFFFFFFF", "FFFFFFFFF", "FFFFFFFoF", "FFFFFFFFF"])
    in_8_bits.draw("b", ["FFFFFFFFF", "F?FF.FFRF", "FFdFFFDFF", "F~FFFFFoF", "FFFFFFFFF"])
    draw_mask("m", ["000000000", "000000000", "000010000", "000000000", "000000000"])
    options = "--reach 2 --min-loss 2 --cloud-margin 1 --clouds-after m.img"
    expect run_command("{sites_a_b} {options}").stdout
      == sites_heading + "1,2.8800,0.1800,0.0000,1.0800,0.0590,600195,9499925,0,0,4,8\n"
  })
}

test "with no site to list, there's still a heading, and both totals" with scenarios {
  with_tool(() => {
    draw_logging(["FFF", "FdF"])
    outcome = run_command(sites_a_b)
    expect outcome.exit_code == 0 and outcome.stdout == sites_heading
    expect outcome.stderr.ends_with("in_sites          0.0000 ha\nscattered         0.0900 ha\n")
  })
}

test "a reach or a least loss that's out of range is a wrong command line" with scenarios {
  option = each("--reach -1", "--reach 256", "--reach 1.5", "--min-loss 0", "--min-loss -1")
  with_tool(() => {
    draw_logging(["d"])
    expect run_command("{sites_a_b} {option}").exit_code == 2
  })
}

test "sites refuses what compare does, and has its totals under any of its options" with scenarios {
  options = each(
    "",
    "--forest-cover 999",
    "--damage-drop 300",
    "--cleared-cover 700",
    "--max-shade 999 --max-error 200",
    "--cloud-level 10 --cloud-margin 1",
    "--clouds-before m.img",
    "--pixel-size 10 --same-units",
  )
  extra_key = each("", "reflectance scale factor = 2", "lines = 2", "map info = \{Arbitrary}")
  with_tool(() => {
    in_8_bits.draw("a", ["FFFFFFF"])
    in_8_bits.draw("b", ["dDFF.R~"], extra_key)
    draw_mask("m", ["1000000"])
    (compared, listed) =
      (run_command("{compare_a_b} {options}"), run_command("{sites_a_b} {options}"))
    expect listed.exit_code == compared.exit_code and listed.stderr.starts_with(compared.stderr)
    if compared.exit_code != 0 { expect listed == compared }
  })
}

test "the map of sites has each listed one's number on its forest, and nothing else"
    with scenarios {
  unplaced = each("a", "b")
  with_tool(() => {
    in_8_bits.draw("a", ["FFFFFFFFFFFF", "oFFFFFFFFFFF"])
    in_8_bits.draw("b", ["dd?FF.ddFFFd", "oR~FFFFFFFFF"])
    set_map_info(unplaced, none)
    listing = "{sites_a_b} --min-loss 2"
    expect run_command("{listing} --out out") == run_command(listing)

    numbers: List<u32> = [2, 2, 0, 0, 1, 1, 1, 1, 1, 0, 0, 0, 0, 0, 0, 0, 1, 1, 1, 1, 1, 0, 0, 0]
    expect read_file_bytes("out/sites.img")
      == numbers.flat_map(number => copy number.le_bytes()[..])
    expect read_file("out/sites.hdr") == """
      ENVI
      samples = 12
      lines = 2
      bands = 1
      header offset = 0
      data type = 13
      interleave = bip
      byte order = 0
      map info = \{{samples.map_info}}
      file type = ENVI Standard
      band names = \{site}

      """
    expect read_file_bytes("out/change.img") is none and read_file("out/change.hdr") is none
  })
}

test "deeper shade in four bands is dark, and real loss beside it is still found" with scenarios {
  with_tool(() => {
    sensor = in_8_bits.with_bands(0, 4)
    sensor.write("a", 6, [
      [2, 5, 3, 47],
      [2, 5, 3, 47],
      [1, 3, 2, 32],
      [1, 3, 2, 32],
      [2, 5, 3, 47],
      [2, 5, 3, 47],
    ])
    sensor.write("b", 6, [
      [2, 5, 3, 47],
      [2, 5, 3, 47],
      [1, 2, 1, 16],
      [1, 2, 1, 16],
      [7, 10, 9, 40],
      [15, 18, 19, 49],
    ])
    outcome = run_command(compare_a_b)
    expect outcome.stdout == heading + """
      1,intact,2,0.1800,0,0,0,1
      2,damaged,1,0.0900,0,4,0,4
      3,cleared,1,0.0900,0,5,0,5

      """
    expect outcome.stderr.contains("dark              0.1800 ha")
  })
}

test "deeper shade in three bands makes no site" with scenarios {
  with_tool(() => {
    sensor = in_8_bits.with_bands(1, 4)
    sensor.write("a", 2, [[3, 2, 28], [3, 2, 27], [6, 4, 53], [4, 3, 36]])
    sensor.write("b", 2, [[3, 2, 20], [3, 2, 20], [3, 2, 20], [3, 2, 20]])
    outcome = run_command("{sites_a_b} --min-loss 1")
    expect outcome.stdout == sites_heading
    expect outcome.stderr.contains("dark              0.3600 ha")
  })
}
