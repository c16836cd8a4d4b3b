// What the tests in end_to_end/ share. They run the real main on a simulated machine.
import server/scenarios { CommandResult, read_file_bytes }
import ./samples { colors_csv }

pub fn with_tool(scene: fn()) {
  scenarios.run(main, autostart: false, files: [("colors.csv", colors_csv)], scene)
}

pub fn saved_pixels() -> List<List<u16>> {
  bytes = read_file_bytes("out/shares.img") else panic("nothing was saved")
  bytes.chunks(12).map(pixel => pixel.load_le16s(level => level))
}

pub fn refusal(message: Str) -> CommandResult {
  CommandResult { exit_code: 1, stderr: "forest: {message}\n" }
}

pub const unmix_a = "unmix a.img --colors colors.csv --out out"

pub const compare_a_b = "compare a.img b.img --colors colors.csv"

// For images so small that a margin around their clouds would cover most of them.
pub const compare_without_margin = "{compare_a_b} --cloud-margin 0"

pub const heading = "patch,class,pixels,hectares,top,left,bottom,right\n"

pub const one_damaged_of_three = heading + "1,intact,2,0.1800,0,0,0,1\n2,damaged,1,0.0900,0,2,0,2\n"

pub const sites_a_b = "sites a.img b.img --colors colors.csv"

pub const sites_heading =
  "site,hectares,damaged,cleared,unseen,canopy_lost,x,y,top,left,bottom,right\n"
