// What `compare` prints. Each `pixel_area` is in square meters.
import ./change { Verdict }
import ./patch_list { Patch, PatchList }
import ./survey { Survey }

const square_meters_per_hectare = 10_000.0

fn hectares(pixels: Int, pixel_area: F64) -> Text {
  (F64(pixels) * pixel_area / square_meters_per_hectare).to_fixed(4)
}

// Each core formats this many lines at a time.
const lines_per_page = 1 << 11

pub fn write_patches<E>(patches: PatchList, pixel_area: F64, add: fn([u8]) fails E) {
  add("patch,class,pixels,hectares,top,left,bottom,right\n")
  count = patches.size
  var pages = List.filled(min(count.ceil_div(lines_per_page), 8), List<u8>()), done: Size = 0
  while done < count {
    pages.parallel_each((i, edit page) => {
      start = min(done + i * lines_per_page, count)
      listed = patches.part(start, min(start + lines_per_page, count))
      format_lines(listed, start, pixel_area, edit page)
    })

    for page in pages { add(page) }
    done += pages.size * lines_per_page
  }
}

// `start` is the number of patches that come before these.
fn format_lines(patches: [Patch], start: Size, pixel_area: F64, edit page: List<u8>) {
  page.clear()

  // Neighbors in the list are mostly of one size, and share these columns.
  var number = start, pixels = 0, area_columns = ""
  for patch in patches {
    if patch.pixels != pixels {
      pixels = patch.pixels
      area_columns = ",{pixels},{hectares(pixels, pixel_area)}"
    }

    number += 1
    page.extend_number(number, 10)
    page.push(',')
    page.extend(patch.verdict.name)
    page.extend(area_columns)
    for bound in [patch.top, patch.left, patch.bottom, patch.right] {
      page.push(',')
      page.extend_number(bound, 10)
    }

    page.push('\n')
  }
}

// Accounts for every pixel, so that a reader sees how much couldn't be judged.
pub fn summary(survey: Survey, pixel_area: F64) -> Text {
  var lines = List<Text>()
  for verdict in Verdict.all {
    pixels = survey.totals[Int(verdict)]
    if pixels == 0 and not verdict.was_forest() { continue }

    var line = "{verdict.name.pad_end(10)} {hectares(pixels, pixel_area).pad_start(13)} ha"
    if verdict.was_forest() {
      count = survey.patches.counts[Int(verdict)]
      line.add(" in {count.with_noun("patch", "patches")}")
    }

    lines.push(line)
  }

  lines.join("\n")
}
