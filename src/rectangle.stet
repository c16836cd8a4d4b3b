// Some columns of some rows of an image, counted from the image's top left corner. The window is a
// rectangle, and so is each section of it that a core takes, and each strip that's read.
import ./envi { Dimension, Header }

pub data Rectangle { first_row: Size, row_count: Size, first_column: Size, width: Dimension }

pub fn Rectangle.whole(header: Header) -> Rectangle {
  Rectangle { first_row: 0, row_count: header.height, first_column: 0, width: header.width }
}

// The row after its last.
pub fn Rectangle.end(self) -> Size { @first_row + @row_count }

// The column after its last.
pub fn Rectangle.end_column(self) -> Size { @first_column + @width }

pub fn Rectangle.is_within(self, header: Header) -> Bool {
  @end() <= header.height and @end_column() <= header.width
}

// Whether it's `inner` with this many pixels more on every side, as far as the image goes.
pub spec fn Rectangle.surrounds(self, inner: Rectangle, pixels: Int, header: Header) -> Bool {
  @first_row == max(0, inner.first_row - pixels)
    and @first_row + @row_count == min(inner.first_row + inner.row_count + pixels, header.height)
    and @first_column == max(0, inner.first_column - pixels)
    and @first_column + @width == min(inner.first_column + inner.width + pixels, header.width)
}

pub fn Rectangle.with_margin(self, pixels: Size, header: Header) -> Rectangle {
  claim result.surrounds(self, pixels, header)

  (first_row, first_column) = (max(0, @first_row - pixels), max(0, @first_column - pixels))
  Rectangle {
    first_row,
    row_count: min(@end() + pixels, header.height) - first_row,
    first_column,
    width: min(@end_column() + pixels, header.width) - first_column,
  }
}

// Where one of its parts begins, or where it ends if there are no more.
pub spec fn Rectangle.row_at(self, parts: [Rectangle], i: Int) -> Int {
  if 0 <= i < parts.size { parts[i].first_row } else { @first_row + @row_count }
}

pub fn Rectangle.cut(self, rows: Size) -> List<Rectangle> {
  require rows > 0

  // The parts follow one another, and have each row once.
  claim @row_at(result, 0) == @first_row
  claim every i, part in result {
    part.row_count > 0
      and part.first_row >= @first_row
      and part.first_row + part.row_count == @row_at(result, i + 1) <= @first_row + @row_count
  }

  claim every part in result { part.first_column == @first_column and part.width == @width }

  List.filled_by(@row_count.ceil_div(rows), i => {
    Rectangle {
      ..self,
      first_row: @first_row + i * rows,
      row_count: min(rows, @row_count - i * rows),
    }
  })
}
