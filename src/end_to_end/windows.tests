// What --window changes, and what it refuses.
import server/scenarios { CommandResult, read_file, read_file_bytes, run_command, write_file }
import /src/main { compare_a_b, heading, refusal, sites_a_b, sites_heading, unmix_a, with_tool }
import /src/samples
import ./drawing { draw_logging, draw_mask, in_16_bits, set_map_info }

fn draw_arch() {
  draw_logging(["FFFFFFFF", "FFdddddF", "FFdFFFdF", "FFdFFFdF", "FFdF.FDF", "FFFFFFF."])
}

fn draw_bridged_sites() {
  draw_logging([
    "FFFFFFFFFF",
    "FF......FF",
    "FFdFFFFdFF",
    "FFDFFFFdFF",
    "FFdFFFFF.F",
    "FFFFFFFFFF",
    "FFFFdFFFFF",
  ])
}

const huge = "99999999999999999999999"

test "a window cuts patches off at its edges, and keeps the image's rows and columns"
    with scenarios {
  with_tool(() => {
    draw_arch()
    expect run_command("{compare_a_b} --window 2,1,4,6") == CommandResult {
      stdout: heading + """
        1,intact,8,0.7200,2,3,4,5
        2,intact,3,0.2700,2,1,4,1
        3,damaged,3,0.2700,2,2,4,2
        4,damaged,3,0.2700,2,6,4,6
        5,cleared,1,0.0900,4,4,4,4

        """,
      stderr: """
        intact            0.9900 ha in 2 patches
        damaged           0.5400 ha in 2 patches
        cleared           0.0900 ha in 1 patch

        """,
    }

    expect run_command("{compare_a_b} --window 5,7,5,7").stdout
      == heading + "1,cleared,1,0.0900,5,7,5,7\n"
  })
}

test "loss outside the window makes no ground, joins nothing and doesn't count" with scenarios {
  first = "1,1.0800,0.2700,0.0000,0.0000,0.0810,600075,9499895,2,1,5,3\n"
  second = "2,0.5400,0.1800,0.0000,0.0000,0.0439,600225,9499925,2,6,4,7\n"
  with_tool(() => {
    draw_bridged_sites()
    expect run_command("{sites_a_b} --min-loss 1 --window 2,1,5,7").stdout
      == sites_heading + first + second
    outcome = run_command("{sites_a_b} --min-loss 3 --window 2,1,5,7")
    expect outcome.stdout == sites_heading + first
    expect outcome.stderr.ends_with("in_sites          0.2700 ha\nscattered         0.1800 ha\n")
    expect run_command("{sites_a_b} --window 0,0,6,9").stdout
      == sites_heading + "1,4.4100,0.5400,0.6300,0.0000,0.5898,600075,9499955,0,1,6,9\n"
  })
}

test "a cloud in the window has its margin" with scenarios {
  with_tool(() => {
    draw_logging([
      "FFFFFFFFF", "FFFFFFFFF", "FFFFFFFFd", "FFFFhFFFF", "FFFFCdFdF", "FFFFFFFFF", "FdFFFF?.F",
    ])
    clear = "000000000"
    draw_mask("m", [clear, clear, clear, clear, "000010000", clear, clear])
    options = "--clouds-after m.img --cloud-margin 1 --window 2,2,6,7"
    expect run_command("{compare_a_b} {options}").stdout == heading + """
      1,intact,18,1.6200,2,2,6,7
      2,damaged,1,0.0900,4,7,4,7
      3,cleared,1,0.0900,6,7,6,7

      """
  })
}

test "a cloud outside the window, on any side and either date, has just its margin in it"
    with scenarios {
  (row, column, date) = (each(0..7), each(0..7), each("before", "after"))
  with_tool(() => {
    draw_logging(List.filled(7, "......."))
    draw_mask("m", List.filled(7, "0000000"))
    write_file("m.img", List.filled_by(49, at => u8(Int(at == 7 * row + column))))
    is_near = 1 <= row <= 5 and 1 <= column <= 5
    options = "--clouds-{date} m.img --window 3,3,3,3"
    expect run_command("{compare_a_b} {options}").stdout
      == heading + if is_near { "" } else { "1,cleared,1,0.0900,3,3,3,3\n" }
  })
}

test "a site counts the margin of a blanked cloud outside the window as unseen" with scenarios {
  with_tool(() => {
    draw_logging(["FFFFFFF", "F?FFFFF", "FF..DFF", "FF.ddDF", "FFFdFFF"])
    draw_mask("m", ["0000000", "0100000", "0000000", "0000000", "0000000"])
    outcome = run_command("{sites_a_b} --clouds-after m.img --min-loss 1 --window 2,2,4,6")
    expect outcome.stdout
      == sites_heading + "1,0.9900,0.3600,0.0000,0.2700,0.1181,600135,9499925,2,2,4,6\n"
    expect outcome.stderr.contains("cloudy            0.3600 ha")
  })
}

test "a window that's the whole image changes nothing" with scenarios {
  (command, name) = each((compare_a_b, "change"), (sites_a_b, "sites"))
  info = samples.map_info + each("", ", rotation=12.5")
  with_tool(() => {
    draw_bridged_sites()
    for date in ["a", "b"] { set_map_info(date, info) }
    outcome = run_command("{command} --out plain")
    expect outcome.exit_code == 0 and run_command("{command} --window 0,0,6,9 --out out") == outcome
    for file in ["{name}.img", "{name}.hdr"] {
      expect read_file_bytes("out/{file}") == read_file_bytes("plain/{file}")
    }
  })
}

test "a window's map has just its pixels, where they were" with scenarios {
  unplaced = each("a", "b")
  with_tool(() => {
    draw_bridged_sites()
    set_map_info(unplaced, none)
    options = "--window 3,6,4,8 --out out"
    expect run_command("{compare_a_b} {options}").exit_code == 0
    expect run_command("{sites_a_b} {options} --reach 0 --min-loss 2").exit_code == 0
    expect read_file_bytes("out/change.img") == [1, 2, 1, 1, 1, 3]
    expect read_file_bytes("out/sites.img")
      == [u32(0), 1, 0, 0, 0, 1].flat_map(number => copy number.le_bytes()[..])
    for name in ["change", "sites"] {
      header = read_file("out/{name}.hdr") else panic("no header was saved")
      expect header.contains("samples = 3\nlines = 2\n")
      expect header.contains("\{UTM, 1, 1, 600180, 9499910, 30, 30, 21, South, WGS-84}")
    }
  })
}

test "a window's map has no map info if that can't be worked out, but its areas stand"
    with scenarios {
  (command, name) = each((compare_a_b, "change"), (sites_a_b, "sites"))
  with_tool(() => {
    draw_arch()
    for date in ["a", "b"] { set_map_info(date, "{samples.map_info}, rotation=12.5") }
    outcome = run_command("{command} --window 5,7,5,7 --out out")
    expect outcome.stderr.contains("cleared           0.0900 ha")
    header = read_file("out/{name}.hdr") else panic("no header was saved")
    expect not header.contains("map info")
  })
}

test "a window that goes beyond the image is refused, and nothing is saved" with scenarios {
  command = each(compare_a_b, sites_a_b)
  window = each("0,0,5,8", "0,0,6,7", "6,8,6,8", "0,0,4294967296,0", "0,{huge},0,{huge}")
  with_tool(() => {
    draw_arch()
    size = "It's 8 by 6 pixels, so it ends at row 5 and column 7"
    expect run_command("{command} --window {window} --out out")
      == refusal("a.img: the window {window} goes beyond it. {size}")
    expect read_file_bytes("out/change.img") is none and read_file_bytes("out/sites.img") is none
  })
}

test "a window that isn't four whole numbers in order is a wrong command line" with scenarios {
  command = each(compare_a_b, sites_a_b)
  window = each(
    "4,1,3,7",
    "1,4,3,3",
    "{huge}9,0,{huge},0",
    "1,2,3",
    "1,2,3,4,5",
    "1,2,3,4,",
    "1,,3,4",
    "-1,0,3,4",
    "0,0,3,-4",
    "0,0,3,4.5",
    "0,0,3,1e0",
    "a,b,c,d",
    "",
  )
  with_tool(() => {
    draw_bridged_sites()
    outcome = run_command("{command} --window {window}")
    expect outcome.exit_code == 2 and outcome.stdout == ""
  })
}

test "unmix takes no window" with scenarios {
  with_tool(() => {
    in_16_bits.draw("a", ["F"])
    expect run_command("{unmix_a} --window 0,0,0,0").exit_code == 2
  })
}
