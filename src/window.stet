// The part of a scene that --window asks for.
import big { Nat }
import system
import ./envi { Header }
import ./strips { Strip }

// Its first and last row and column, counted from 0. A number of any size is a valid request, even
// if no image could meet it.
pub data Window { top: Nat, left: Nat, bottom: Nat, right: Nat }
  where top.compare(bottom) <= 0 and left.compare(right) <= 0

pub Window is Shown {
  fn text(self) -> Text { "{@top},{@left},{@bottom},{@right}" }
}

pub Window is FromText {
  misfit = "must be four whole numbers, with TOP at most BOTTOM and LEFT at most RIGHT"

  fn read(text: Str) -> Window? {
    numbers = text.split(',').map(digits => Nat.parse_decimal(digits, system.no_limit))
    [some(top), some(left), some(bottom), some(right)] = numbers else return none
    if top.compare(bottom) > 0 or left.compare(right) > 0 { return none }
    Window { top, left, bottom, right }
  }
}

// Whether the strip has each of its pixels, and no other.
pub spec fn Window.is_exactly(self, strip: Strip) -> Bool {
  strip.first_row == @top.value()
    and strip.first_column == @left.value()
    and strip.first_row + strip.row_count == @bottom.value() + 1
    and strip.first_column + strip.width == @right.value() + 1
}

// Returns its pixels, or none if it goes beyond the image.
pub fn Window.strip(self, header: Header) -> Strip? {
  claim (result is not none) == (@bottom.value() < header.height and @right.value() < header.width)
  claim if result is some(strip) { @is_exactly(strip) }

  (top, left) = (try @top.to_u64(), try @left.to_u64())
  (bottom, right) = (try @bottom.to_u64(), try @right.to_u64())
  if bottom >= u64(header.height) or right >= u64(header.width) { return none }
  Strip {
    first_row: Size(top),
    row_count: Size(bottom - top) + 1,
    first_column: Size(left),
    width: Int(right - left) + 1,
  }
}
