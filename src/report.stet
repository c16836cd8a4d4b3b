// What `compare` prints. Each `pixel_area` is in square meters.
import ./change { Verdict }
import ./patches { Patch }
import ./survey { Survey }

const square_meters_per_hectare = 10_000.0

fn hectares(pixels: Int, pixel_area: F64) -> Text {
  (F64(pixels) * pixel_area / square_meters_per_hectare).to_fixed(4)
}

pub fn write_patches<E>(patches: [Patch], pixel_area: F64, add: fn([u8]) fails E) {
  add("patch,class,pixels,hectares,top,left,bottom,right\n")
  var line = ""
  for index, patch in patches {
    line.clear()
    line.add(
      "{index + 1},{patch.verdict.name},{patch.pixels},{hectares(patch.pixels, pixel_area)},"
    )
    line.add("{patch.top},{patch.left},{patch.bottom},{patch.right}\n")
    add(line)
  }
}

// Accounts for every pixel, so that a reader sees how much couldn't be judged.
pub fn summary(survey: Survey, pixel_area: F64) -> Text {
  var lines = List<Text>()
  for verdict in Verdict.all {
    pixels = survey.totals[Int(verdict)]
    if pixels == 0 and not verdict.was_forest() { continue }

    var line = "{verdict.name.pad_end(10)} {hectares(pixels, pixel_area).pad_start(13)} ha"
    if verdict.was_forest() {
      count = survey.patches.count(patch => patch.verdict == verdict)
      line.add(" in {count.with_noun("patch", "patches")}")
    }

    lines.push(line)
  }

  lines.join("\n")
}
