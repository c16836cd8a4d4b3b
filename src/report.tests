import ./patch_list { PatchPile }

const whole = Rectangle { first_row: 0, row_count: 20_000, first_column: 0, width: 400 }

test "a list of many pages is printed as it would be a line at a time" {
  count = each(0, 1, lines_per_page, 8 * lines_per_page + 1)
  var patches = PatchPile.new(100, 0)
  var expected = "patch,class,pixels,hectares,top,left,bottom,right\n"
  for i in 0..count {
    (verdict, pixels) = (Verdict.all[1 + i % 3], max(1, 40 - i / 70))
    (top, right) = (u32(i), u32(6 + pixels))
    patches.add(Patch { verdict, pixels, top, left: 7, bottom: top, right, first_column: 7 })
    area = (F64(pixels) * 0.09).to_fixed(4)
    expected += "{i + 1},{verdict.name},{pixels},{area},{top},7,{top},{right}\n"
  }

  var printed = List<u8>()
  write_patches(patches.sorted(), whole, 900.0, bytes => printed.extend(bytes))
  expect printed == expected.bytes
}

expect canopy_lost(250, 900.0) == "0.0225"

test "half a square meter of canopy always rounds up" (tens: u16) {
  total_fall = 10 * Int(tens) + 5
  square_meters = (9 * total_fall + 5) / 10
  expect canopy_lost(total_fall, 900.0)
    == "{square_meters / 10_000}.{(square_meters % 10_000).zero_pad(4)}"
}

fn coordinate(value: F64) -> Text {
  var page = List<u8>()
  format_coordinate(value, edit page)
  page.utf8_lossy()
}

expect coordinate(-1e20) == "-100000000000000000000"
expect coordinate(9_500_000.0) == "9500000"
expect coordinate(-55.1242504) == "-55.12425"
expect coordinate(0.9999996) == "1"
expect coordinate(0.0000006) == "0.000001"
expect coordinate(each(0.0, -0.0, -0.0000004)) == "0"

test "a long list of sites, large and small, is printed as it would be a line at a time" {
  var listed = List<Site>()
  var expected = "site,hectares,damaged,cleared,unseen,canopy_lost,x,y,top,left,bottom,right\n"
  for i in 0..8 * lines_per_page + 1 {
    var site = Site.new()
    site.add(u32(i), 0, :cleared, 1000)
    intact = max(0, 300 - i)
    for x in 1..=intact { site.add(u32(i), u32(x), :intact, 0) }
    listed.push(site)
    expected += "{i + 1},{intact + 1}.0000,0.0000,1.0000,0.0000,1.0000,,,{i},0,{i},{intact}\n"
  }

  var printed = List<u8>()
  write_sites(listed, whole, 10_000.0, none, bytes => printed.extend(bytes))
  expect printed == expected.bytes
}
