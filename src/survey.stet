// Compares one window of two images, which may be all of them. Each core surveys a tall section,
// and the sections are then joined.
import cores
import ./change { Verdict }
import ./kept_rows { Row, are_kept }
import ./output { Draft }
import ./pair { Pair }
import ./patch_list { PatchList }
import ./patches { Finder, Found }
import ./rectangle { Rectangle }
import ./regions {
  Region, are_whole, area_with, areas_add_up, is_partition, pixels_with, verdicts_add_up,
}
import ./section { Section }
import ./strips

// Its rows and columns count from the window's first.
pub type Survey {
  pub readonly patches: PatchList,
  pub readonly totals: [Int; 8],  // the number of pixels for each Verdict
  // Each pixel's verdict, and the pixels that each patch stands for.
  pub readonly rows: ProofOnly<List<List<Verdict>>>,
  regions: ProofOnly<List<Region>>,
}
  claim every verdict: Verdict { @totals[Int(verdict)] == pixels_with(@rows, verdict) }
  // Every intact, damaged or cleared pixel is in exactly one patch, with all that it touches.
  claim is_permutation(@patches.all, @regions.map(region => region.patch))
  claim is_partition(@regions, @rows) and are_whole(@regions, @rows)
  // So no area is lost or counted twice.
  claim every verdict: Verdict {
    area_with(@patches.all, verdict) == if verdict.was_forest() { @totals[Int(verdict)] } else { 0 }
  }

// Whether it has as many rows and columns as the window, and so counts each of its pixels once.
spec fn Survey.covers(self, window: Rectangle) -> Bool {
  @rows.size == window.row_count
    and (every row in @rows { row.size == window.width })
    and @totals.sum() == window.row_count * window.width
}

fn Survey.new(take joined: Joined, window: Rectangle) -> Survey {
  proved require joined.finder.first_row == 0
  claim result.rows == (old joined).finder.rows and result.covers(window)

  Joined { finder, width } = take joined
  if finder.row != window.row_count or width != window.width {
    panic("the sections cover the window")
  }

  proof verdicts_add_up(finder.rows, width)
  (totals, rows) = (finder.totals, finder.rows)
  prove totals.sum() == Verdict.all.sum(verdict => pixels_with(rows, verdict))
  prove rows.size == window.row_count
  prove totals.sum() == window.row_count * window.width
  Found { patches, regions } = finder.finish()
  prove every verdict: Verdict {
    area_with(patches.all, verdict)
      == if verdict.was_forest() { pixels_with(rows, verdict) } else { 0 }
  } by {
    areas_add_up(patches.all, regions, rows, verdict)
  }

  Survey { patches, totals, rows, regions }
}

// Writes each pixel's verdict to `map`, if there's one.
pub fn Survey.of(pair: Pair, map: Draft?) -> Survey {
  Survey.in_sections(pair, rows_per_section(pair, cores.count()), map)
}

// Also returns every row, with each loss pixel's fall, which is what sites are found in.
pub fn Survey.with_rows(pair: Pair) -> (Survey, List<Row>) {
  Survey.in_sections_with_rows(pair, rows_per_section(pair, cores.count()))
}

// A section also has to judge the margin's rows above and below it, and to make its buffers,
// so it should be tall, as long as that leaves work for every core.
fn rows_per_section(pair: Pair, core_count: Size) -> Size {
  require core_count > 0

  (header, window, cloud_margin) = (pair.before.image.header, pair.window, pair.cloud_margin)
  needed = window.with_margin(cloud_margin, header)
  ideal = max((1 << 20).ceil_div(needed.width), 32 * Int(cloud_margin))
  least = max(strips.rows_per_strip(needed.width, header), 2 * Int(cloud_margin))
  max(least, min(ideal, window.row_count.ceil_div(core_count)))
}

fn Survey.in_sections(pair: Pair, section_rows: Size, map: Draft?) -> Survey {
  claim if succeeds { result.covers(pair.window) }

  joined = cores.fold(
    pair.window.cut(section_rows),
    :in_order,
    Joined.empty(pair.window),
    part => {
      section = Section.survey(pair, part, map)
      Joined { finder: take section.finder, width: part.width }
    },
    (edit above, take below) => above.append(take below),
  )

  Survey.new(joined, pair.window)
}

fn Survey.in_sections_with_rows(pair: Pair, section_rows: Size) -> (Survey, List<Row>) {
  claim if succeeds {
    result.0.covers(pair.window) and are_kept(result.1, result.0.rows)
  }

  JoinedWithRows { joined, kept } = cores.fold(
    pair.window.cut(section_rows),
    :in_order,
    JoinedWithRows { joined: Joined.empty(pair.window), kept: [] },
    part => {
      (section, rows) = Section.survey_with_rows(pair, part)
      JoinedWithRows {
        joined: Joined { finder: take section.finder, width: part.width },
        kept: rows,
      }
    },
    (edit above, take below) => above.append(take below),
  )

  (Survey.new(joined, pair.window), kept)
}

// One section, or several in a row.
type Joined { finder: Finder, width: Size }
  claim every row in @finder.rows { row.size == @width }

fn Joined.empty(window: Rectangle) -> Joined {
  Joined { finder: Finder.new(window.width, first_row: 0), width: window.width }
}

fn Joined.append(edit self, take below: Joined) {
  require below.width == @width

  @finder.append(take below.finder)
}

type JoinedWithRows { joined: Joined, kept: List<Row> }
  claim are_kept(@kept, @joined.finder.rows)

fn JoinedWithRows.append(edit self, take below: JoinedWithRows) {
  @joined.append(take below.joined)
  @kept.append(take below.kept)
}
