// Two dates' gains, offsets and scale factors.
import server/scenarios { CommandResult, read_file, read_file_bytes, run_command }
import /src/main {
  compare_a_b, compare_without_margin, one_damaged_of_three, refusal, saved_pixels, with_tool,
}
import ./drawing { draw_mask, in_8_bits }

const same_units_hint = "If the levels are comparable anyway, pass --same-units"

const unit_keys: List<Text> = [
  "data gain values",
  "data offset values",
  "data reflectance gain values",
  "data reflectance offset values",
]

// A header's line that has `value` for one band, and what a missing key stands for in the rest.
fn units_line(key: Str, band: Int, value: Str) -> Text {
  var values = List.filled(6, Text(if key.contains("gain") { "1" } else { "0" }))
  values[band] = value
  "{key} = \{{values.join(", ")}}\n"
}

test "dates that declare different offsets are refused" with scenarios {
  with_tool(() => {
    in_8_bits.draw("a", ["FFF"])
    in_8_bits.draw("b", ["+++"], "data offset values = \{-6, -6, -6, -6, -6, -6}\n")
    problem = "its data offset values (in b.hdr) differ from those of a.img"
    expect run_command(compare_a_b) == refusal("b.img: {problem}. {same_units_hint}")
  })
}

test "dates that declare different reflectance offsets are refused" with scenarios {
  with_tool(() => {
    in_8_bits.draw("a", ["FFF"])
    in_8_bits.draw("b", ["+++"], "data reflectance offset values = \{-6, -6, -6, -6, -6, -6}\n")
    problem = "its data reflectance offset values (in b.hdr) differ from those of a.img"
    expect run_command(compare_a_b) == refusal("b.img: {problem}. {same_units_hint}")
  })
}

test "--same-units compares dates whose gains differ" with scenarios {
  with_tool(() => {
    in_8_bits.draw(
      "a",
      ["FFF"],
      "data gain values = \{0.012, 0.012, 0.01, 0.006, 0.0015, 0.0005}\n",
    )
    in_8_bits.draw(
      "b",
      ["FFd"],
      "data gain values = \{0.013, 0.012, 0.01, 0.006, 0.0015, 0.0005}\n",
    )
    expect run_command("{compare_a_b} --same-units").stdout == one_damaged_of_three
  })
}

test "gains agree however they're spelled, and an offset of 0 is the same as none" with scenarios {
  with_tool(() => {
    plain = List.filled(6, Text("0.0000275")).join(", ")
    rounded = List.filled(6, Text("\n2.74999993e-05")).join(",")
    offsets = "data offset values = \{0, 0, 0, 0, 0, 0.0}\n"
    in_8_bits.draw("a", ["FFF"], "data gain values = \{{plain}}\n")
    in_8_bits.draw("b", ["FFd"], "data gain values = \{{rounded}}\n{offsets}")
    expect run_command(compare_a_b).stdout == one_damaged_of_three
  })
}

test "a list of gains that lacks a band is refused, though both dates have it" with scenarios {
  with_tool(() => {
    in_8_bits.draw("a", ["FFF"], "data gain values = \{1, 1, 1, 1, 1}\n")
    in_8_bits.draw("b", ["FFd"], "data gain values = \{1, 1, 1, 1, 1}\n")
    problem = "its data gain values (in b.hdr) aren't one finite number for each band"
    expect run_command(compare_a_b) == refusal("b.img: {problem}. {same_units_hint}")
  })
}

test "a gain or an offset may differ by a millionth, in any band, and no more" with scenarios {
  (key, band) = (each(unit_keys), each(0, 3, 5))
  (ours, theirs, exit_code) = each(
    ("350", "+3.5E+002", 0),
    ("0", "-0.0", 0),
    ("1", "0.999999", 0),
    ("1", "0.9999989", 1),
    ("-1000000", "-999999", 0),
    ("-1000000", "-999998.9999", 1),
    ("1e-30", "1.000002e-30", 1),
    ("1e-30", "0", 1),
    ("350", "-350", 1),
    ("1e308", "-1e308", 1),
  )
  with_tool(() => {
    in_8_bits.draw("a", ["F"], units_line(key, band, ours))
    in_8_bits.draw("b", ["F"], units_line(key, band, theirs))
    expect run_command(compare_without_margin).exit_code == exit_code
    expect run_command("compare b.img a.img --colors colors.csv").exit_code == exit_code
  })
}

test "odd units on either date are refused, and count nowhere but in that check" with scenarios {
  (key, giver) = (each(unit_keys), each("a", "b"))
  line = each(
    units_line(key, 1, "2"),
    units_line(key, 2, ""),
    units_line(key, 3, "nan"),
    units_line(key, 4, "inf"),
    units_line(key, 0, "1e999"),
    units_line(key, 5, "one"),
    units_line(key, 5, "1").replace("1}", "1, 1}"),
    "{key} = \{}\n",
    "{key} = 1\n",
  )
  compare = "{compare_without_margin} --clouds-before m.img --clouds-after m.img --out out"
  with_tool(() => {
    in_8_bits.draw("a", ["FFF"])
    in_8_bits.draw("b", ["FFd"])
    draw_mask("m", ["000"], line)
    earlier = run_command(compare)
    expect earlier.stdout == one_damaged_of_three
    earlier_header = read_file("out/change.hdr")

    in_8_bits.draw(giver, ["..."], line)
    refused = run_command(compare)
    expect refused.exit_code == 1 and refused.stdout == ""
    for word in ["{giver}.img", key, "--same-units"] { expect refused.stderr.contains(word) }
    expect read_file_bytes("out/change.img") == [1, 1, 2]
      and read_file("out/change.hdr") == earlier_header

    expect run_command("unmix {giver}.img --colors colors.csv --out out") == CommandResult {}
    shares = saved_pixels()
    overruled = run_command("{compare} --same-units")
    in_8_bits.draw(giver, ["..."])
    expect overruled == run_command(compare)
    expect run_command("unmix {giver}.img --colors colors.csv --out out") == CommandResult {}
    expect saved_pixels() == shares
  })
}

test "the reflectance scale factor is one number, which has to agree" with scenarios {
  (differs, is_malformed) = ("differs from that of a.img", "isn't one finite number")
  (ours, theirs, problem) = each(
    ("", "1.0", ""),
    ("10000", "\{1e4}", ""),
    ("10000", "9999.99", ""),
    ("10000", "9999.98", differs),
    ("", "10000", differs),
    ("", "nan", is_malformed),
    ("", "\{}", is_malformed),
    ("", "\{1, 1, 1, 1, 1, 1}", is_malformed),
  )
  key = "reflectance scale factor"
  with_tool(() => {
    in_8_bits.draw("a", ["FFF"], if ours == "" { "" } else { "{key} = {ours}\n" })
    in_8_bits.draw("b", ["FFd"], "{key} = {theirs}\n")
    overruled = run_command("{compare_without_margin} --same-units")
    expect overruled.stdout == one_damaged_of_three
    refused = refusal("b.img: its {key} (in b.hdr) {problem}. {same_units_hint}")
    expect run_command(compare_without_margin) == if problem == "" { overruled } else { refused }
    expect run_command("unmix b.img --colors colors.csv --out out") == CommandResult {}
  })
}
