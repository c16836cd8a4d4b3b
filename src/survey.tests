import random
import system { FakeDisk }
import ./output
import ./plain_maps { flood_fill, listed, plain_margin }
import ./samples { blue_roof, cloud, header_text, image_bytes, landsat, mixture }

with Fs, Disk, FileInfo, FileControl = FakeDisk.new()

fn any_pixel(edit rng: random.Rng) -> List<Int> {
  match rng.below(40) {
    0 => cloud
    1 => blue_roof
    2 => List.filled(6, -9999)
    3..=6 => mixture(100, 250, 500)
    7..=12 => mixture(350, 130, 70)
    else => mixture(450, 30, 20)
  }
}

test "a survey in sections, on several cores, matches a plain one of the whole image" (seed: u32) {
  var rng = random.new(seed)
  (width, height) = (1 + rng.below(9), 1 + rng.below(12))
  (margin, section_rows) = ([0, 0, 1, 2, 255][rng.below(5)], 1 + rng.below(6))
  dates = List.filled_by(2, _ => List.filled_by(width * height, _ => any_pixel(edit rng)))
  for i, name in ["a", "b"] {
    Fs.files["{name}.img"] = image_bytes(dates[i])
    Fs.files["{name}.hdr"] = header_text(width, height).into_bytes()
  }

  method = samples.method()
  (first, second) = (samples.stored(dates[0], -9999), samples.stored(dates[1], -9999))
  verdicts = method.compare(first.scene(0, first.count), second.scene(0, second.count))
  grid = plain_margin(verdicts.chunks(width).map(row => copy row), margin)

  (before, after) = (Capture.open("a.img", none, landsat()), Capture.open("b.img", none, landsat()))
  survey = output.save_image("out", "map", "", width * height, [], map => {
    Survey.in_sections(before, after, Sieve.new(method), u8(margin), map, section_rows)
  })

  expect Fs.files["out/map.img"] == grid.flatten().map(verdict => u8(Int(verdict)))
  expect listed(survey.patches) == flood_fill(grid)
  expect survey.totals[..] == Verdict.all.map(kind => grid.flatten().count(found => found == kind))
}
