// Compares two whole images. Each core surveys a tall section, and the sections are then joined.
import cores
import ./change { Verdict }
import ./change_map { MapWriter }
import ./envi { Header }
import ./images { Capture }
import ./margin { Margin }
import ./output { Draft }
import ./patch_list { PatchList }
import ./patches { Finder, Found }
import ./pixels { Pixels }
import ./regions { Region, are_whole, area_with, areas_add_up, is_partition, pixels_with }
import ./sieve { Sieve }
import ./strips { Strip }

pub type Survey {
  pub readonly patches: PatchList,
  pub readonly totals: [Int; 8],  // the number of pixels for each Verdict
  // Each pixel's verdict, and the pixels that each patch stands for.
  pub readonly rows: ProofOnly<List<List<Verdict>>>,
  regions: ProofOnly<List<Region>>,
}
  claim every verdict: Verdict { @totals[Int(verdict)] == pixels_with(@rows, verdict) }
  // Every intact, damaged or cleared pixel is in exactly one patch, with all that it touches.
  claim is_permutation(@patches.all, @regions.map(region => region.patch))
  claim is_partition(@regions, @rows) and are_whole(@regions, @rows)
  // So no area is lost or counted twice.
  claim every verdict: Verdict {
    area_with(@patches.all, verdict) == if verdict.was_forest() { @totals[Int(verdict)] } else { 0 }
  }

fn Survey.new(take finder: Finder) -> Survey {
  claim result.rows == (old finder).rows

  (totals, rows) = (finder.totals, finder.rows)
  Found { patches, regions } = finder.finish()
  prove every verdict: Verdict {
    area_with(patches.all, verdict)
      == if verdict.was_forest() { pixels_with(rows, verdict) } else { 0 }
  } by {
    areas_add_up(patches.all, regions, rows, verdict)
  }

  Survey { patches, totals, rows, regions }
}

// Writes each pixel's verdict to `map`, if there's one.
pub fn Survey.of(
  before: Capture,
  after: Capture,
  sieve: Sieve,
  cloud_margin: u8,
  map: Draft?,
) -> Survey {
  rows = rows_per_section(before.image.header, cloud_margin, cores.count())
  Survey.in_sections(before, after, sieve, cloud_margin, map, rows)
}

// A section also has to judge the margin's rows above and below it, and to make its buffers,
// so it should be tall, as long as that leaves work for every core.
fn rows_per_section(header: Header, cloud_margin: u8, core_count: Size) -> Size {
  require core_count > 0

  ideal = max((1 << 20).ceil_div(header.width), 32 * Int(cloud_margin))
  least = max(strips.rows_per_strip(header), 2 * Int(cloud_margin))
  max(least, min(ideal, header.height.ceil_div(core_count)))
}

fn Survey.in_sections(
  before: Capture,
  after: Capture,
  sieve: Sieve,
  cloud_margin: u8,
  map: Draft?,
  section_rows: Size,
) -> Survey {
  header = before.image.header
  finder = cores.fold(
    Strip.whole(header).cut(section_rows),
    :in_order,
    Finder.new(header.width, first_row: 0),
    section => survey_section(before, after, sieve, cloud_margin, map, section),
    (edit above, take below) => above.append(below),
  )

  Survey.new(finder)
}

fn survey_section(
  before: Capture,
  after: Capture,
  sieve: Sieve,
  cloud_margin: u8,
  map: Draft?,
  section: Strip,
) -> Finder {
  header = before.image.header
  width = header.width
  var first = Pixels.new(header), second = Pixels.new(after.image.header), scratch = List<u8>()
  var margin = Margin.new(cloud_margin, width), widened = List.filled(width, Verdict.no_data)
  var finder = Finder.new(width, u32(section.first_row))
  var writer = MapWriter.new(at: section.first_row * width)

  judged = section.with_margin(cloud_margin, header)
  var next = section.first_row
  for strip in judged.cut(strips.rows_per_strip(header)) {
    before.read(strip, edit first, edit scratch)
    after.read(strip, edit second, edit scratch)
    verdicts = sieve.compare(first, second)
    for row in strip.first_row..strip.end() {
      margin.add(verdicts.chunk(row - strip.first_row, width))
      ready = if row + 1 == judged.end() { section.end() } else { row + 1 - cloud_margin }
      while next < ready {
        margin.widen(u8(row - next), edit widened)
        finder.add_row(widened)
        if map is some(draft) { writer.add(widened, draft) }
        next += 1
      }
    }
  }

  if map is some(draft) { writer.flush(draft) }
  finder.settle()
  finder
}
