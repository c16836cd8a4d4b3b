// Sets aside the pixels around each cloud. A cloud's edge is thin enough to fit well, as forest
// with a little more soil, and would otherwise be reported as a ring of damage.
import parallel
import ./change { Verdict }

pub type Row = List<Verdict>

// Takes an image's rows from the top, and holds each back until the rows below it have come.
pub type Margin {
  pixels: u8,
  rows: List<Row> = [],
  returned: Size = 0,  // how many of `rows` are only kept for the sake of those below them
}

pub fn Margin.new(pixels: u8) -> Margin { Margin { pixels } }

// Returns the next rows that are finished, which is all the rest if these are the image's last.
pub fn Margin.add(edit self, take rows: List<Row>, is_last: Bool) -> List<Row> {
  @rows.append(rows)
  ready = if is_last { @rows.size } else { max(@returned, @rows.size - @pixels) }
  finished = parallel.filled_by(ready - @returned, i => {
    at = @returned + i
    widen_clouds(@rows[at], @rows[max(0, at - @pixels)..min(@rows.size, at + @pixels + 1)], @pixels)
  })

  unneeded = max(0, ready - @pixels)
  @rows.remove_range(0, unneeded)
  @returned = ready - unneeded
  finished
}

simd fn widen_clouds(row: [Verdict], nearby_rows: [Row], pixels: u8) -> Row {
  require every other in nearby_rows { other.size == row.size }

  // The margin never makes a loss.
  claim result.size == row.size
  claim every column, verdict in result { verdict == row[column] or verdict == :cloudy }

  // Whether each column has a cloud in the nearby rows, with a clear border on both sides.
  var has_cloud = List.filled(row.size + 2 * Int(pixels), false)
  for other in nearby_rows {
    for column in 0..row.size { has_cloud[column + pixels] |= other[column] == :cloudy }
  }

  var widened = copy row
  for shift in 0..=2 * Int(pixels) {
    for column in 0..row.size {
      is_hidden = has_cloud[column + shift] & (row[column] != :no_data)
      widened[column] = if is_hidden { :cloudy } else { widened[column] }
    }
  }

  widened
}
