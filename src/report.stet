// What `compare` and `sites` print. Each `pixel_area` is in square meters.
//
// Patches and sites count their rows and columns from the window's first, and are printed with the
// whole image's.
import ./change { Verdict }
import ./map_info { MapGrid }
import ./patch_list { Patch, PatchList }
import ./rectangle { Rectangle }
import ./site { Site }
import ./sites { Sites }
import ./survey { Survey }

const square_meters_per_hectare = 10_000.0

fn hectares(pixels: Int, pixel_area: F64) -> Text {
  (F64(pixels) * pixel_area / square_meters_per_hectare).to_fixed(4)
}

// Each core formats this many lines at a time.
const lines_per_page = 1 << 11

pub fn write_patches<E>(
  patches: PatchList,
  window: Rectangle,
  pixel_area: F64,
  add: fn([u8]) fails E,
) {
  add("patch,class,pixels,hectares,top,left,bottom,right\n")
  write_pages(patches.size, add, (start, end, edit page) => {
    format_lines(patches, start, end, window, pixel_area, edit page)
  })
}

// Writes `count` lines. `format` sets a page to those from one position up to another.
fn write_pages<E>(count: Size, add: fn([u8]) fails E, format: pure fn(Size, Size, edit List<u8>)) {
  var pages = List.filled(min(count.ceil_div(lines_per_page), 8), List<u8>()), done: Size = 0
  while done < count {
    pages.parallel_each((i, edit page) => {
      start = min(done + i * lines_per_page, count)
      format(start, min(start + lines_per_page, count), edit page)
    })

    for page in pages { add(page) }
    done += pages.size * lines_per_page
  }
}

spec fn line_of(number: Int, patch: Patch, window: Rectangle, pixel_area: F64) -> [u8] {
  opaque

  Patch { verdict, pixels, .. } = patch
  (top, bottom) = (window.first_row + patch.top, window.first_row + patch.bottom)
  (left, right) = (window.first_column + patch.left, window.first_column + patch.right)
  "{number},{verdict.name},{pixels},{hectares(pixels, pixel_area)},{top},{left},{bottom},{right}\n".bytes
}

// The lines for the patches from position `start` up to `end`.
spec fn lines_of(
  patches: [Patch],
  start: Int,
  end: Int,
  window: Rectangle,
  pixel_area: F64,
) -> [u8] {
  if not (0 <= start < end <= patches.size) { return [] }
  lines_of(patches, start, end - 1, window, pixel_area)
    + line_of(end, patches[end - 1], window, pixel_area)
}

fn format_lines(
  patches: PatchList,
  start: Size,
  end: Size,
  window: Rectangle,
  pixel_area: F64,
  edit page: List<u8>,
) {
  claim page == lines_of(patches.all, start, end, window, pixel_area)

  page.clear()

  // Neighbors in the list are mostly of one size, and share these columns.
  var pixels = 0, area_columns = format_area(0, pixel_area)
  for i, patch in patches.part(start, end) {
    invariant page == lines_of(patches.all, start, start + i, window, pixel_area)
    invariant area_columns == format_area(pixels, pixel_area)

    if patch.pixels != pixels {
      pixels = patch.pixels
      area_columns = format_area(pixels, pixel_area)
    }

    format_line(start + i + 1, patch, window, area_columns, proof_only(pixel_area), edit page)
  }
}

fn format_area(pixels: Int, pixel_area: F64) -> Text { ",{pixels},{hectares(pixels, pixel_area)}" }

inline fn format_line(
  number: Size,
  patch: Patch,
  window: Rectangle,
  area_columns: Str,
  pixel_area: ProofOnly<F64>,
  edit page: List<u8>,
) {
  proved require area_columns == format_area(patch.pixels, pixel_area)
  claim page == old page + line_of(number, patch, window, pixel_area)

  page.extend_number(number, 10)
  page.push(',')
  page.extend(patch.verdict.name)
  page.extend(area_columns)
  for bound in in_image(window, patch.top, patch.left, patch.bottom, patch.right) {
    page.push(',')
    page.extend_number(bound, 10)
  }

  page.push('\n')
}

inline fn in_image(window: Rectangle, top: u32, left: u32, bottom: u32, right: u32) -> [u32; 4] {
  (row, column) = (u32(window.first_row), u32(window.first_column))
  [row + top, column + left, row + bottom, column + right]
}

// `grid` is the whole image's.
pub fn write_sites<E>(
  listed: [Site],
  window: Rectangle,
  pixel_area: F64,
  grid: MapGrid?,
  add: fn([u8]) fails E,
) {
  add("site,hectares,damaged,cleared,unseen,canopy_lost,x,y,top,left,bottom,right\n")

  // A long list is nearly all small sites, so their areas are only formatted once.
  small_areas = List.filled_by(256, pixels => hectares(pixels, pixel_area))
  write_pages(listed.size, add, (start, end, edit page) => {
    page.clear()
    for i in start..end {
      format_site(i + 1, listed[i], window, pixel_area, small_areas, grid, edit page)
    }
  })
}

fn format_site(
  number: Size,
  site: Site,
  window: Rectangle,
  pixel_area: F64,
  small_areas: [Text],
  grid: MapGrid?,
  edit page: List<u8>,
) {
  page.extend_number(number, 10)
  for pixels in [site.forest(), site.damaged, site.cleared, site.unseen] {
    page.push(',')
    if small_areas.get(pixels) is some(area) {
      page.extend(area)
    } else {
      page.extend(hectares(pixels, pixel_area))
    }
  }

  page.push(',')
  page.extend(canopy_lost(site.total_fall, pixel_area))

  worst = site.worst else panic("a listed site has some loss")
  if grid?.center(u32(window.first_row) + worst.row, u32(window.first_column) + worst.column)
      is some((x, y)) {
    for value in [x, y] {
      page.push(',')
      format_coordinate(value, edit page)
    }
  } else {
    page.extend(",,")
  }

  for bound in in_image(window, site.top, site.left, site.bottom, site.right) {
    page.push(',')
    page.extend_number(bound, 10)
  }

  page.push('\n')
}

// With Landsat's pixels, a tenth of these end in half a square meter. That's exact as a float
// until it's turned into hectares, so it's rounded first.
fn canopy_lost(total_fall: Int, pixel_area: F64) -> Text {
  square_meters = (F64(total_fall) * pixel_area / 1000.0).round()
  (square_meters / square_meters_per_hectare).to_fixed(4)
}

fn format_coordinate(value: F64, edit page: List<u8>) {
  if value.to_int() is some(whole) and F64(whole) == value {
    page.extend_number(whole, 10)
  } else {
    text = value.to_fixed(6).without_trailing_zeros()
    page.extend(if text == "-0" { "0" } else { text })
  }
}

// Accounts for every pixel, so that a reader sees how much couldn't be judged.
pub fn summary(survey: Survey, pixel_area: F64) -> Text {
  var lines = List<Text>()
  for verdict in Verdict.all {
    pixels = survey.totals[Int(verdict)]
    if pixels == 0 and not verdict.was_forest() { continue }

    var line = total_line(verdict.name, pixels, pixel_area)
    if verdict.was_forest() {
      count = survey.patches.counts[Int(verdict)]
      line.add(" in {count.with_noun("patch", "patches")}")
    }

    lines.push(line)
  }

  lines.join("\n")
}

pub fn site_summary(survey: Survey, found: Sites, pixel_area: F64) -> Text {
  in_sites = total_line("in_sites", found.listed_loss(), pixel_area)
  scattered = total_line("scattered", found.scattered, pixel_area)
  "{summary(survey, pixel_area)}\n{in_sites}\n{scattered}"
}

fn total_line(name: Str, pixels: Int, pixel_area: F64) -> Text {
  "{name.pad_end(10)} {hectares(pixels, pixel_area).pad_start(13)} ha"
}
