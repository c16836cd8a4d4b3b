import ./patch_list { PatchPile }

test "a list of many pages is printed as it would be a line at a time" {
  count = each(0, 1, lines_per_page, 8 * lines_per_page + 1)
  var patches = PatchPile.new(100, 0)
  var expected = "patch,class,pixels,hectares,top,left,bottom,right\n"
  for i in 0..count {
    (verdict, pixels) = (Verdict.all[1 + i % 3], max(1, 40 - i / 70))
    (top, right) = (u32(i), u32(6 + pixels))
    patches.add(Patch { verdict, pixels, top, left: 7, bottom: top, right, first_column: 7 })
    area = (F64(pixels) * 0.09).to_fixed(4)
    expected += "{i + 1},{verdict.name},{pixels},{area},{top},7,{top},{right}\n"
  }

  var printed = List<u8>()
  write_patches(patches.sorted(), 900.0, bytes => printed.extend(bytes))
  expect printed == expected.bytes
}
