// Sets aside the pixels around each cloud. A cloud's edge is thin enough to fit well, as forest
// with a little more soil, and would otherwise be reported as a ring of damage.
import cpu/simd512
import ./change { Verdict }

pub spec fn has_cloud(grid: [List<Verdict>], y: Int, x: Int) -> Bool {
  0 <= y < grid.size and 0 <= x < grid[y].size and grid[y][x] == :cloudy
}

// Whether there's a cloud in the square that reaches `pixels` each way from row y and column x.
pub spec fn is_near_cloud(grid: [List<Verdict>], y: Int, x: Int, pixels: Int) -> Bool {
  any column in x - pixels..x + pixels + 1 {
    any row in y - pixels..y + pixels + 1 { has_cloud(grid, row, column) }
  }
}

// Whether `widened` is row y of the grid from column `left` on, with just the pixels that are near
// a cloud made cloudy, unless they have no data.
pub spec fn is_widened(
  grid: [List<Verdict>],
  y: Int,
  left: Int,
  pixels: Int,
  widened: [Verdict],
) -> Bool {
  0 <= y < grid.size and 0 <= left <= grid[y].size - widened.size and every x, verdict in widened {
    judged = grid[y][left + x]
    verdict
      == if judged != :no_data and is_near_cloud(grid, y, left + x, pixels) {
        :cloudy
      } else {
        judged
      }
  }
}

// Takes rows from the top, and keeps each until the rows below it have come.
pub type Margin {
  pub readonly pixels: u8,
  rows: List<List<Verdict>> = [],  // the last `pixels + 1` rows, as a ring
  added: Size = 0,
  clear_rows: List<u16>,  // for each column, how many rows have been added since its last cloud
  // These have a flag for each column, and a border of `pixels` on both sides.
  near: List<Bool>,
  spare: List<Bool>,
  pub readonly seen: ProofOnly<List<List<Verdict>>> = proof_only([]),  // every row that was added
}
  claim @near.size == @clear_rows.size + 2 * @pixels and @spare.size == @near.size
  claim @seen.size == @added and every row in @seen { row.size == @clear_rows.size }
  claim @rows.size == min(@added, @pixels + 1)
  claim every y in @added - @rows.size..@added { @rows[y % (@pixels + 1)] == @seen[y] }
  claim every x, count in @clear_rows { count >= far or has_cloud(@seen, @added - 1 - count, x) }
  claim every x, count in @clear_rows {
    every y in @added - count..@added { not has_cloud(@seen, y, x) }
  }

// A cloud that's this many rows up is beyond any margin.
const far: u16 = 1000

pub fn Margin.new(pixels: u8, width: Size) -> Margin {
  claim result.pixels == pixels and result.seen == []

  flags = List.filled(width + 2 * Int(pixels), false)
  Margin { pixels, clear_rows: List.filled(width, far), near: flags, spare: flags }
}

pub simd fn Margin.add(edit self, row: [Verdict]) {
  require row.size == @clear_rows.size
  claim @seen == old @seen + [copy row] and @pixels == old @pixels

  simd512.enable()

  if @added <= @pixels {
    @rows.push(copy row)
  } else {
    @rows[@added % (Int(@pixels) + 1)].copy_from(row)
  }

  @added += 1
  @seen = proof_only(@seen + [copy row])
  for column, edit count in @clear_rows {
    count = if row[column] == :cloudy { 0 } else { min(count, far) + 1 }
  }
}

// Writes the row that's `rows_up` above the last one, from column `left` on, with its clouds
// widened. `rows_up` has to be the whole margin, unless the last row is the image's last.
pub simd fn Margin.widen(edit self, rows_up: u8, left: Size, edit widened: [Verdict]) {
  require rows_up <= @pixels, rows_up < @added, left + widened.size <= @clear_rows.size
  claim @seen == old @seen and @pixels == old @pixels

  // The margin covers its square, and nothing else.
  claim is_widened(@seen, @seen.size - 1 - rows_up, left, @pixels, widened)

  // It never makes a loss, or uncovers a cloud.
  claim every x, verdict in widened {
    verdict == :cloudy or verdict == @seen[@seen.size - 1 - rows_up][left + x]
  }

  simd512.enable()

  (border, width) = (Int(@pixels), @clear_rows.size)
  @near[..border].fill(false)
  @near[border + width..].fill(false)
  reach = u16(rows_up) + u16(@pixels)
  edit inside = @near[border..border + width]
  for column, count in @clear_rows { inside[column] = count <= reach }

  // Each flag now says whether its column has a cloud within the margin of the row.
  spec y = @added - 1 - rows_up
  prove every x in -border..width + border {
    @near[x + border] == any row in y - border..y + border + 1 { has_cloud(@seen, row, x) }
  }

  spread(edit @near, edit @spare, 2 * border + 1)
  judged = @rows[(@added - 1 - rows_up) % (border + 1)]
  hide(judged[left..left + widened.size], @near[left..left + widened.size], edit widened)
}

spec fn has_flag(flags: [Bool], from: Int, count: Int) -> Bool {
  any i in from..from + count { 0 <= i < flags.size and flags[i] }
}

// Sets each flag if any is set among the `count` that begin with it.
inline fn spread(edit flags: List<Bool>, edit spare: List<Bool>, count: Size) {
  proved require spare.size == flags.size, count > 0
  claim flags.size == old flags.size and spare.size == flags.size
  claim every i in 0..flags.size - count + 1 { flags[i] == has_flag(old flags, i, count) }

  spec single = flags
  var span: Size = 1
  while span < count {
    invariant 1 <= span <= count and flags.size == single.size and spare.size == single.size

    // Each flag stands for `span` columns, and each pass doubles that.
    invariant every i in 0..flags.size - span + 1 { flags[i] == has_flag(single, i, span) }

    step = min(span, count - span)
    either(flags[..flags.size - step], flags[step..], edit spare[..flags.size - step])
    swap(edit flags, edit spare)
    span += step
  }
}

inline fn either(a: [Bool], b: [Bool], edit flags: [Bool]) {
  require a.size == flags.size, b.size == flags.size
  claim every i, flag in flags { flag == (a[i] or b[i]) }

  for i in 0..flags.size { flags[i] = a[i] | b[i] }
}

inline fn hide(row: [Verdict], is_near: [Bool], edit widened: [Verdict]) {
  require row.size == widened.size, is_near.size == widened.size
  claim every x, verdict in row {
    widened[x] == if is_near[x] and verdict != :no_data { :cloudy } else { verdict }
  }

  for column, verdict in row {
    is_hidden = is_near[column] & (verdict != :no_data)
    widened[column] = if is_hidden { :cloudy } else { verdict }
  }
}
