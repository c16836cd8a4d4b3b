// Where images are: whether they line up, how large a pixel is, and a site's coordinates.
import server/scenarios { read_file, run_command }
import /src/main {
  compare_a_b, compare_without_margin, heading, one_damaged_of_three, refusal, sites_a_b,
  sites_heading, unmix_a, with_tool,
}
import /src/samples
import ./drawing { draw_logging, draw_mask, header_line, in_8_bits, in_16_bits, set_map_info }

// Draws forest in an Albers projection, which only `extra_keys` tell from any other.
fn draw_in_albers(name: Str, extra_keys: Str) {
  in_16_bits.draw(name, ["F"], extra_keys)
  set_map_info(name, samples.albers_map_info)
}

const projection_keys: List<(Text, Text)> = [
  ("projection info", samples.albers_projection_info),
  ("coordinate system string", samples.albers_coordinate_system),
]

// A plot in a projection that's centered on it, as each key would give that.
fn centered_on(key: Str, latitude: Int, longitude: Int) -> Text {
  if key == "projection info" {
    return "11, 6378137, 6356752.314245179, {latitude}, {longitude}, 0, 0,WGS-84, Lambert"
  }

  `PROJCS["plot",GEOGCS["GCS_WGS_1984",DATUM["D_WGS_1984",`
    + `SPHEROID["WGS_1984",6378137.0,298.257223563]],PRIMEM["Greenwich",0.0],`
    + `UNIT["Degree",0.0174532925199433]],PROJECTION["Lambert_Azimuthal_Equal_Area"],`
    + `PARAMETER["False_Easting",0.0],PARAMETER["False_Northing",0.0],`
    + "PARAMETER[\"Central_Meridian\",{longitude}.0],"
    + "PARAMETER[\"Latitude_Of_Origin\",{latitude}.0],UNIT[\"Meter\",1.0]]"
}

test "the dates have to line up, and an area is never guessed" with scenarios {
  with_tool(() => {
    in_16_bits.draw("a", ["FF"])
    in_16_bits.draw("b", ["F", "F"])
    expect run_command(compare_without_margin)
      == refusal("b.img: it's 1 by 2 pixels, but a.img is 2 by 1")
    in_16_bits.draw("b", ["FF"])
    set_map_info("b", samples.map_info.replace("South", "North"))
    expect run_command(compare_without_margin)
      == refusal("b.img: its map info differs from that of a.img")

    in_16_bits.draw("b", ["FF"])
    for name in ["a", "b"] { set_map_info(name, none) }
    expect run_command(compare_without_margin)
      == refusal("b.hdr: it gives no pixel size in meters, so pass --pixel-size")
    expect run_command("{compare_without_margin} --pixel-size 30").exit_code == 0
    expect run_command("{compare_without_margin} --pixel-size 0").exit_code == 2
  })
}

test "a mask has to line up with the other date too" with scenarios {
  with_tool(() => {
    in_16_bits.draw("a", ["FF"])
    in_16_bits.draw("b", ["Fh"])
    set_map_info("b", none)
    draw_mask("n", ["10"], header_line("map info", samples.map_info.replace("600000", "600030")))
    expect run_command("{compare_without_margin} --clouds-after n.img --damage-drop 80")
      == refusal("n.img: its map info differs from that of a.img")
  })
}

test "one rotation is compared, however it's spelled" with scenarios {
  (ours, theirs) =
    each((", rotation=12.5", ", units=Meters, rotation=12.500000"), (", rotation=0.0", ""))
  with_tool(() => {
    draw_logging(["FFd"])
    set_map_info("a", samples.map_info + ours)
    set_map_info("b", samples.map_info + theirs)
    expect run_command(compare_a_b).stdout == one_damaged_of_three
  })
}

test "one grid is compared, wherever its images and masks are tied to the map" with scenarios {
  with_tool(() => {
    draw_logging(["FFFF", "FFd."])
    set_map_info(
      "b",
      samples.map_info.replace("1, 1, 600000, 9500000", "1.5, 1.5, 600015, 9499985"),
    )
    draw_mask("m", ["0000", "0000"], "map info = \{{samples.map_info}, rotation=0.0}\n")
    expect run_command("{sites_a_b} --clouds-after m.img --min-loss 1").stdout
      == sites_heading + "1,0.5400,0.0900,0.0900,0.0000,0.0852,600105,9499955,0,1,1,3\n"
  })
}

test "dates in different projections are refused, though their map info agrees" with scenarios {
  (key, value) = each(projection_keys)
  with_tool(() => {
    for name in ["a", "b"] { draw_in_albers(name, header_line(key, value)) }
    expect run_command(compare_without_margin).exit_code == 0
    draw_in_albers("b", header_line(key, value.replace("-60.0", "-54.0")))
    expect run_command(compare_without_margin)
      == refusal("b.img: its {key} differs from that of a.img")
  })
}

test "any number that moves an image gets it refused, and no spelling of one does" with scenarios {
  (key, value) = each(projection_keys)
  number = each("6378137.0", "-32.0", "-60.0", "-5.0", "-42.0")
  (changed, exit_code) = each(
    (number.replace(".0", ""), 0),
    ("{number}0000e+000", 0),
    ("{number}0000001", 0),
    (number.replace(".0", "1.0"), 1),
    (Text("0.0"), 1),
  )
  with_tool(() => {
    draw_in_albers("a", header_line(key, value))
    draw_in_albers(
      "b",
      header_line(key, value.replace(number, changed).upper_ascii().replace(",", ",\n ")),
    )
    expect run_command(compare_without_margin).exit_code == exit_code
    expect run_command("compare b.img a.img --colors colors.csv").exit_code == exit_code
  })
}

test "plots that are centered on different places are refused, and so is such a mask"
    with scenarios {
  key = each("projection info", "coordinate system string")
  (here, there) = each(((0, 25), (1, 25)), ((2, 25), (25, 2)))
  (ours, theirs) = (centered_on(key, here.0, here.1), centered_on(key, there.0, there.1))
  with_tool(() => {
    in_8_bits.draw("a", ["FF"], header_line(key, ours))
    in_8_bits.draw("b", [".."], header_line(key, theirs))
    expect run_command(compare_without_margin)
      == refusal("b.img: its {key} differs from that of a.img")

    draw_mask("m", ["00"], header_line(key, theirs))
    expect run_command("{unmix_a} --clouds m.img")
      == refusal("m.img: its {key} differs from that of a.img")
  })
}

test "dates whose projection info differs are refused, though their coordinate systems agree"
    with scenarios {
  system = header_line("coordinate system string", centered_on("coordinate system string", 2, 25))
  with_tool(() => {
    for (date, row, latitude) in [("a", "FF", 2), ("b", "F.", 3)] {
      info = header_line("projection info", centered_on("projection info", latitude, 25))
      in_8_bits.draw(date, [row], system + info)
      set_map_info(date, "Lambert Azimuthal Equal Area, 1, 1, -3000, 3000, 30, 30, WGS-84")
    }

    expect run_command(compare_a_b)
      == refusal("b.img: its projection info differs from that of a.img")
  })
}

test "a pixel that's measured in feet isn't taken to be in meters" with scenarios {
  (key, value) = each(projection_keys)
  in_feet = value.replace(`"Meter",1.0`, `"Foot",0.3048`).replace("Area", "Area, units=Feet")
  with_tool(() => {
    for name in ["a", "b"] { draw_in_albers(name, header_line(key, in_feet)) }
    expect run_command(compare_without_margin)
      == refusal("a.hdr: it gives no pixel size in meters, so pass --pixel-size")
  })
}

test "an area needs --pixel-size if either date gives any unit but meters" with scenarios {
  (key, value) = each(projection_keys)
  giver = each("a", "b")
  (unit, meters) = each(("Meters", 1.0), ("Feet", 0.3048), ("Yards", 0.9144), ("Km", 1000.0))
  measured =
    value.replace(`"Meter",1.0`, "\"{unit}\",{meters}").replace("Area", "Area, units={unit}")
  with_tool(() => {
    for name in ["a", "b"] {
      draw_in_albers(name, if name == giver { header_line(key, measured) } else { "" })
    }

    expect run_command(compare_without_margin).exit_code == if unit == "Meters" { 0 } else { 1 }
    expect run_command("{compare_without_margin} --pixel-size 10").stdout
      == heading + "1,intact,1,0.0100,0,0,0,0\n"
  })
}

test "a comma in a projection's name doesn't make a northing the pixel's size" with scenarios {
  with_tool(() => {
    draw_logging(["."])
    for date in ["a", "b"] {
      set_map_info(date, "SIRGAS 2000, UTM 21S, 1, 1, 600000, 9500000, 30, 30")
    }

    expect run_command(compare_without_margin)
      == refusal("a.hdr: it gives no pixel size in meters, so pass --pixel-size")
    expect run_command("{compare_without_margin} --pixel-size 30").stdout
      == heading + "1,cleared,1,0.0900,0,0,0,0\n"
  })
}

test "units among the numbers of map info leave a place, but no pixel size" with scenarios {
  with_tool(() => {
    draw_logging(["FFF", "FF."])
    for date in ["a", "b"] {
      set_map_info(date, samples.map_info.replace("UTM", "UTM, units=Meters"))
    }

    expect run_command("{sites_a_b} --min-loss 1")
      == refusal("a.hdr: it gives no pixel size in meters, so pass --pixel-size")
    expect run_command("{sites_a_b} --min-loss 1 --pixel-size 30").stdout
      == sites_heading + "1,0.3600,0.0000,0.0900,0.0000,0.0633,600075,9499955,0,1,1,2\n"
  })
}

test "coordinates are in the map's own units, from whichever date has them" with scenarios {
  (placed, unplaced) = each(("a", "b"), ("b", "a"))
  degrees = "Geographic Lat/Lon, 2.5, 1.5, -55.125, -3.5, 0.00025, 0.0005, WGS-84, units=Degrees"
  with_tool(() => {
    draw_logging(["FFFFF", "FFFFF", "FdFFD"])
    set_map_info(placed, degrees)
    set_map_info(unplaced, none)
    expect run_command("{sites_a_b} --pixel-size 100 --min-loss 1 --reach 255").stdout
      == sites_heading + "1,15.0000,2.0000,0.0000,0.0000,0.6560,-55.12425,-3.501,0,0,2,4\n"
  })
}

test "a rotated map gives no coordinates, and nor does a missing one" with scenarios {
  is_rotated = each(true, false)
  with_tool(() => {
    draw_logging(["FFF", "F.F"])
    for name in ["a", "b"] {
      if is_rotated {
        set_map_info(name, "{samples.map_info}, rotation=12.5")
      } else {
        set_map_info(name, none)
      }
    }

    size = if is_rotated { "" } else { "--pixel-size 30" }
    expect run_command("{sites_a_b} --min-loss 1 {size}").stdout
      == sites_heading + "1,0.5400,0.0000,0.0900,0.0000,0.0633,,,0,0,1,2\n"
  })
}

test "a saved image keeps its projection, whichever date gives it" with scenarios {
  (key, value) = each(projection_keys)
  giver = each("a", "b")
  with_tool(() => {
    for name in ["a", "b"] {
      draw_in_albers(name, if name == giver { header_line(key, value) } else { "" })
    }

    expect run_command("{compare_without_margin} --out out").exit_code == 0
    expect run_command("unmix {giver}.img --colors colors.csv --out out").exit_code == 0
    for saved in ["out/change.hdr", "out/shares.hdr"] {
      expect read_file(saved) is some(header) and header.contains(header_line(key, value))
    }
  })
}
