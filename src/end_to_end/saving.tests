// What --out may replace, and runs that share a folder.
import server/scenarios {
  CommandResult, check_concurrent, read_file, read_file_bytes, run_command, write_file,
}
import /src/main { compare_without_margin, refusal, sites_a_b, unmix_a, with_tool }
import /src/samples { header_text }
import ./drawing { draw_logging, draw_mask, in_8_bits, in_16_bits }

test "unmix never overwrites an input" with scenarios {
  with_tool(() => {
    in_16_bits.draw("shares", ["F"])
    original = read_file_bytes("shares.img") else panic("it was just drawn")
    write_file("shares.dat", original)
    expect run_command("unmix shares.img --colors colors.csv --out .")
      == refusal("shares.img: the output would overwrite this input")
    expect run_command("unmix shares.dat --colors colors.csv --out .")
      == refusal("shares.hdr: the output would overwrite this input")
    expect read_file_bytes("shares.img") == original
      and read_file("shares.hdr") == header_text(1, 1)
  })
}

test "a map never overwrites a mask" with scenarios {
  with_tool(() => {
    in_16_bits.draw("a", ["F"])
    in_16_bits.draw("b", ["."])
    draw_mask("change", ["0"])
    expect run_command("{compare_without_margin} --clouds-after change.img --out .")
      == refusal("change.img: the output would overwrite this input")
  })
}

test "no input of compare is overwritten, whichever it is" with scenarios {
  line =
    "compare a.img b.img --clouds-before m.img --clouds-after n.img --colors colors.csv --out ."
  (input, output) = each(
    ("a.img", "change.img"),
    ("b.img", "change.img"),
    ("m.img", "change.img"),
    ("n.img", "change.img"),
    ("colors.csv", "change.img"),
    ("colors.csv", "change.hdr"),
  )
  with_tool(() => {
    for name in ["a", "b"] { in_16_bits.draw(name, ["F"]) }
    for name in ["m", "n"] { draw_mask(name, ["0"]) }
    original = read_file_bytes(input) else panic("it was just written")
    write_file(output, original)
    if read_file(input.replace(".img", ".hdr")) is some(header) and input != "colors.csv" {
      write_file("change.img.hdr", header)
    }

    expect run_command(line.replace(input, output))
      == refusal("{output}: the output would overwrite this input")
    expect read_file_bytes(output) == original
  })
}

test "a map of sites never overwrites an input" with scenarios {
  inputs = each("sites.img b.img", "a.img sites.img", "a.img b.img --clouds-after sites.img")
  with_tool(() => {
    draw_logging(["d"])
    if inputs.contains("--clouds") {
      draw_mask("sites", ["0"])
    } else {
      in_8_bits.draw("sites", ["F"])
    }

    original = read_file_bytes("sites.img")
    expect run_command("sites {inputs} --colors colors.csv --out .")
      == refusal("sites.img: the output would overwrite this input")
    expect read_file_bytes("sites.img") == original
  })
}

test "a header that belongs to another image is left alone" with scenarios {
  (command, name) = each(
    (unmix_a, "shares"),
    ("{compare_without_margin} --out out", "change"),
    ("{sites_a_b} --out out", "sites"),
  )
  with_tool(() => {
    draw_logging(["F."])
    write_file("out/{name}.dat", "123456")
    write_file("out/{name}.hdr", samples.mask_header_text(3, 2))
    problem = "there's no {name}.img beside it, so it may be another image's header"
    expect run_command(command) == refusal("out/{name}.hdr: {problem}. Move or remove it")
    expect read_file("out/{name}.hdr") == samples.mask_header_text(3, 2)
    expect read_file("out/{name}.dat") == "123456" and read_file_bytes("out/{name}.img") is none

    // Any image of that name counts as an earlier result.
    write_file("out/{name}.img", "earlier")
    expect run_command(command).exit_code == 0
    expect read_file("out/{name}.hdr") is some(header) and header.contains("samples = 2\n")
  })
}

test "a saved image isn't left under the header of the one that it replaced" with scenarios {
  with_tool(() => {
    in_16_bits.draw("a", ["Fd"])
    write_file("shares.img", List.filled(24, u8(0)))
    write_file("shares.img.hdr", header_text(1, 2).replace("600000", "700000"))
    expect run_command("unmix a.img --colors colors.csv --out .") == CommandResult {}
    expect read_file("shares.img.hdr") is none
  })
}

test "two runs into one folder act as if one ran after the other" with scenarios {
  with_tool(() => {
    in_16_bits.draw("a", ["F"])
    in_16_bits.draw("b", ["d."])
    check_concurrent(unmix_a, "unmix b.img --colors colors.csv --out out")
  })
}

test "two maps of sites into one folder are saved one after the other" with scenarios {
  with_tool(() => {
    draw_logging(["dF"])
    in_8_bits.draw("c", ["F", "d", "F"])
    check_concurrent(
      "{sites_a_b} --min-loss 1 --out out",
      "sites c.img c.img --colors colors.csv --out out",
    )
  })
}
