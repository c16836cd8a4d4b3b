// The image that `unmix` saves.
import server/scenarios { CommandResult, read_file, read_file_bytes, run_command, write_file }
import /src/geometry
import /src/main { refusal, saved_pixels, unmix_a, with_tool }
import /src/samples { colors_csv }
import ./drawing { draw_mask, in_8_bits, in_16_bits }

test "unmix saves each pixel's shares, fit error and quality" with scenarios {
  with_tool(() => {
    in_16_bits.draw("a", ["Fd.F", "~CR?"])
    draw_mask("mask", ["0001", "0000"])
    expect run_command("{unmix_a} --clouds mask.img") == CommandResult {}

    pixels = saved_pixels()
    expect pixels[0] == [450, 30, 20, 500, 0, 0]
    expect pixels[1] == [350, 130, 70, 450, 0, 0]
    expect pixels[2] == [100, 250, 500, 150, 0, 0]
    expect pixels[7] == [0, 0, 0, 1000, 9999, 1]
    expect pixels.map(pixel => pixel[5]) == [0, 0, 0, 2, 4, 2, 3, 1]
    expect pixels.all(pixel => pixel[..4].sum() == 1000)
    expect read_file("out/shares.hdr") == """
      ENVI
      samples = 4
      lines = 2
      bands = 6
      header offset = 0
      data type = 12
      interleave = bip
      byte order = 0
      map info = \{{samples.map_info}}
      file type = ENVI Standard
      band names = \{leaves, dead wood, soil, shade, fit error, quality}

      """
  })
}

test "unmix splits pixels that have only three bands" with scenarios {
  with_tool(() => {
    in_8_bits.write("a", 2, [[50, 25, 0], [5, 0, 5]])
    write_file(
      "colors.csv",
      "i,a,b,c\nleaves,100,0,0\ndead_wood,0,100,0\nsoil,0,0,100\nshade,0,0,0",
    )
    expect run_command(unmix_a) == CommandResult {}
    expect saved_pixels() == [[500, 250, 0, 250, 0, 0], [50, 0, 50, 900, 0, 4]]
  })
}

test "unmix takes its limits on shade, clouds and fit errors as options" with scenarios {
  with_tool(() => {
    in_16_bits.draw("a", ["~CR"])
    limits = "--max-shade 999 --cloud-level 9000 --max-error 9000"
    expect run_command("{unmix_a} {limits}") == CommandResult {}
    expect saved_pixels().map(pixel => pixel[5]) == [0, 0, 0]
    for bad in ["--max-shade 1000", "--max-error -1", "--max-error nan", "--cloud-level nan"] {
      expect run_command("{unmix_a} {bad}").exit_code == 2
    }
  })
}

test "bad input is named, and nothing is saved" with scenarios {
  with_tool(() => {
    expect run_command(unmix_a) == refusal("a.img: no such file or folder")
    in_16_bits.draw("a", ["F"])
    write_file("colors.csv", colors_csv.replace("1510,1600,1420,3050,7700,1980", "0,0,0,0,0,0"))
    expect run_command(unmix_a) == refusal("colors.csv: {geometry.TooAlike {}}")
    expect read_file_bytes("out/shares.img") is none
  })
}
