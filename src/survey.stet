// Compares one window of two images, which may be all of them. Each core surveys a tall section,
// and the sections are then joined.
import cores
import ./change { Verdict }
import ./kept_rows { Row, are_kept }
import ./output { Draft }
import ./pair { Pair }
import ./patch_list { PatchList }
import ./patches { Finder, Found }
import ./regions {
  Region, are_whole, area_with, areas_add_up, is_partition, pixels_with, verdicts_add_up,
}
import ./section { Section }
import ./strips

// Its rows and columns count from the window's first.
pub type Survey {
  pub readonly patches: PatchList,
  pub readonly totals: [Int; 8],  // the number of pixels for each Verdict
  pub readonly kept: List<Row>,   // every row, if they were asked for
  // Each pixel's verdict, and the pixels that each patch stands for.
  pub readonly rows: ProofOnly<List<List<Verdict>>>,
  regions: ProofOnly<List<Region>>,
}
  claim every verdict: Verdict { @totals[Int(verdict)] == pixels_with(@rows, verdict) }
  claim @kept.size < @rows.size or are_kept(@kept, @rows)
  // Every intact, damaged or cleared pixel is in exactly one patch, with all that it touches.
  claim is_permutation(@patches.all, @regions.map(region => region.patch))
  claim is_partition(@regions, @rows) and are_whole(@regions, @rows)
  // So no area is lost or counted twice.
  claim every verdict: Verdict {
    area_with(@patches.all, verdict) == if verdict.was_forest() { @totals[Int(verdict)] } else { 0 }
  }

fn Survey.new(take finder: Finder, take kept: List<Row>) -> Survey {
  proved require kept.size < finder.rows.size or are_kept(kept, finder.rows)
  claim result.rows == (old finder).rows and result.kept.size == (old kept).size

  (totals, rows) = (finder.totals, finder.rows)
  Found { patches, regions } = finder.finish()
  prove every verdict: Verdict {
    area_with(patches.all, verdict)
      == if verdict.was_forest() { pixels_with(rows, verdict) } else { 0 }
  } by {
    areas_add_up(patches.all, regions, rows, verdict)
  }

  Survey { patches, totals, kept, rows, regions }
}

// Writes each pixel's verdict to `map`, if there's one.
pub fn Survey.of(pair: Pair, map: Draft?, keeps_rows: Bool = false) -> Survey {
  Survey.in_sections(pair, map, rows_per_section(pair, cores.count()), keeps_rows)
}

// A section also has to judge the margin's rows above and below it, and to make its buffers,
// so it should be tall, as long as that leaves work for every core.
fn rows_per_section(pair: Pair, core_count: Size) -> Size {
  require core_count > 0

  (header, window, cloud_margin) = (pair.before.image.header, pair.window, pair.cloud_margin)
  needed = window.with_margin(cloud_margin, header)
  ideal = max((1 << 20).ceil_div(needed.width), 32 * Int(cloud_margin))
  least = max(strips.rows_per_strip(needed.width, header), 2 * Int(cloud_margin))
  max(least, min(ideal, window.row_count.ceil_div(core_count)))
}

fn Survey.in_sections(
  pair: Pair,
  map: Draft?,
  section_rows: Size,
  keeps_rows: Bool = false,
) -> Survey {
  // The totals count as many rows and columns as the window has, and so each of its pixels once.
  claim if succeeds {
    result.rows.size == pair.window.row_count
      and every row in result.rows { row.size == pair.window.width }
  }

  claim if succeeds {
    result.totals.sum() == pair.window.row_count * pair.window.width
  }

  claim if succeeds and keeps_rows { are_kept(result.kept, result.rows) }

  Pair { before, after, window, sieve, cloud_margin, .. } = pair
  Joined { finder, kept, width } = cores.fold(
    window.cut(section_rows),
    :in_order,
    Joined { finder: Finder.new(window.width, first_row: 0), kept: [], width: window.width },
    part => {
      section =
        Section.survey(before, after, sieve, cloud_margin, map, part, window.first_row, keeps_rows)
      Joined { finder: take section.finder, kept: take section.kept, width: part.width }
    },
    (edit above, take below) => above.append(take below),
  )

  if finder.row != window.row_count or width != window.width {
    panic("the sections cover the window")
  }

  if keeps_rows and kept.size != window.row_count { panic("each section kept its rows") }
  proof verdicts_add_up(finder.rows, width)
  Survey.new(finder, kept)
}

// One section, or several in a row.
type Joined { finder: Finder, kept: List<Row>, width: Size }
  claim every row in @finder.rows { row.size == @width }
  claim @kept.size < @finder.rows.size or are_kept(@kept, @finder.rows)

fn Joined.append(edit self, take below: Joined) {
  require below.width == @width

  @finder.append(take below.finder)
  @kept.append(take below.kept)
}
