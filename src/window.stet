// What --window asks for, before it's known to be in the image.
import big { Nat }
import system
import ./envi { Header }
import ./rectangle { Rectangle }

// Its first and last row and column, counted from 0. A number of any size is a valid request, even
// if no image could meet it.
pub data WindowRequest { top: Nat, left: Nat, bottom: Nat, right: Nat }
  where top.compare(bottom) <= 0 and left.compare(right) <= 0

pub WindowRequest is Shown {
  fn text(self) -> Text { "{@top},{@left},{@bottom},{@right}" }
}

pub WindowRequest is FromText {
  misfit = "must be four whole numbers, with TOP at most BOTTOM and LEFT at most RIGHT"

  fn read(text: Str) -> WindowRequest? {
    numbers = text.split(',').map(digits => Nat.parse_decimal(digits, system.no_limit))
    [some(top), some(left), some(bottom), some(right)] = numbers else return none
    if top.compare(bottom) > 0 or left.compare(right) > 0 { return none }
    WindowRequest { top, left, bottom, right }
  }
}

// Whether the rectangle has each of its pixels, and no other.
pub spec fn WindowRequest.is_exactly(self, chosen: Rectangle) -> Bool {
  chosen.first_row == @top.value()
    and chosen.first_column == @left.value()
    and chosen.first_row + chosen.row_count == @bottom.value() + 1
    and chosen.first_column + chosen.width == @right.value() + 1
}

// Returns its pixels, or none if it goes beyond the image.
pub fn WindowRequest.rectangle(self, header: Header) -> Rectangle? {
  claim (result is not none) == (@bottom.value() < header.height and @right.value() < header.width)
  claim if result is some(chosen) { @is_exactly(chosen) }

  (top, left) = (try @top.to_u64(), try @left.to_u64())
  (bottom, right) = (try @bottom.to_u64(), try @right.to_u64())
  if bottom >= u64(header.height) or right >= u64(header.width) { return none }
  Rectangle {
    first_row: Size(top),
    row_count: Size(bottom - top) + 1,
    first_column: Size(left),
    width: Int(right - left) + 1,
  }
}
