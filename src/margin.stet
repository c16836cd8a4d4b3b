// Sets aside the pixels around each cloud. A cloud's edge is thin enough to fit well, as forest
// with a little more soil, and would otherwise be reported as a ring of damage.
import cpu/simd512
import ./change { Verdict }

// Takes rows from the top, and keeps each until the rows below it have come.
pub type Margin {
  pixels: u8,
  rows: List<List<Verdict>> = [],  // the last `pixels + 1` rows, as a ring
  added: Size = 0,
  clear_rows: List<u16>,  // for each column, how many rows have been added since its last cloud
  // These have a flag for each column, and a border of `pixels` on both sides.
  near: List<Bool>,
  spare: List<Bool>,
}

// A cloud that's this many rows up is beyond any margin.
const far: u16 = 1000

pub fn Margin.new(pixels: u8, width: Size) -> Margin {
  flags = List.filled(width + 2 * Int(pixels), false)
  Margin { pixels, clear_rows: List.filled(width, far), near: flags, spare: flags }
}

pub simd fn Margin.add(edit self, row: [Verdict]) {
  require row.size == @clear_rows.size

  simd512.enable()

  if @added <= @pixels {
    @rows.push(copy row)
  } else {
    @rows[@added % (Int(@pixels) + 1)].copy_from(row)
  }

  @added += 1
  for column, edit count in @clear_rows {
    count = if row[column] == :cloudy { 0 } else { min(count, far) + 1 }
  }
}

// Writes the row that's `rows_up` above the last one, with its clouds widened. That has to be the
// whole margin, unless the last one is the image's last.
pub simd fn Margin.widen(edit self, rows_up: u8, edit widened: [Verdict]) {
  require rows_up <= @pixels, rows_up < @added, widened.size == @clear_rows.size

  simd512.enable()

  (border, width) = (Int(@pixels), widened.size)
  @near[..border].fill(false)
  @near[border + width..].fill(false)
  reach = u16(rows_up) + u16(@pixels)
  edit inside = @near[border..border + width]
  for column, count in @clear_rows { inside[column] = count <= reach }

  // Each flag stands for `span` columns, and each pass doubles that.
  var span: Size = 1
  while span < 2 * border + 1 {
    step = min(span, 2 * border + 1 - span)
    either(@near[..@near.size - step], @near[step..], edit @spare[..@near.size - step])
    swap(edit @near, edit @spare)
    span += step
  }

  hide(@rows[(@added - 1 - rows_up) % (border + 1)], @near[..width], edit widened)
}

inline fn either(a: [Bool], b: [Bool], edit flags: [Bool]) {
  require a.size == flags.size, b.size == flags.size

  for i in 0..flags.size { flags[i] = a[i] | b[i] }
}

inline fn hide(row: [Verdict], is_near_cloud: [Bool], edit widened: [Verdict]) {
  require row.size == widened.size, is_near_cloud.size == widened.size

  // The margin never makes a loss.
  claim every column, verdict in widened { verdict == row[column] or verdict == :cloudy }

  for column, verdict in row {
    is_hidden = is_near_cloud[column] & (verdict != :no_data)
    widened[column] = if is_hidden { :cloudy } else { verdict }
  }
}
