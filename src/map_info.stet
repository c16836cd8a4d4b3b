// A header's `map info`, which ties its pixels to a map.
import ./fields { Field }

pub type MapInfo { written: List<Field> }

pub fn MapInfo.parse(text: Str) -> MapInfo { MapInfo { written: fields.split(text) } }

// A `units=Meters` says nothing, wherever it is, so everything but `pixel_size` skips it.
fn MapInfo.significant(self) -> List<Field> { @written.filter(field => not field.says_meters()) }

// What each field means, which goes by its order.
data Layout {
  projection: Field,  // the kind's name
  // The *tie point*: a pixel's column and row, and that pixel's easting and northing.
  column: Field,
  row: Field,
  x: Field,
  y: Field,
  pixel_width: Field,
  pixel_height: Field,
  details: List<Field>,  // such as the zone, the datum, the units and any rotation
}

fn Layout.of(list: [Field]) -> Layout? {
  [projection, column, row, x, y, pixel_width, pixel_height, ..] = list else return none
  Layout { projection, column, row, x, y, pixel_width, pixel_height, details: list[7..] }
}

// Needs all six numbers. If one isn't a number, the rest may have moved.
fn Layout.grid(self) -> MapGrid? {
  grid = MapGrid {
    column: try strict_number(@column),
    row: try strict_number(@row),
    x: try strict_number(@x),
    y: try strict_number(@y),
    pixel_width: try strict_number(@pixel_width),
    pixel_height: try strict_number(@pixel_height),
  }

  if grid.pixel_width > 0.0 and grid.pixel_height > 0.0 { grid } else { none }
}

// This reads the spelling, since a space inside a number may be a lost comma.
fn strict_number(field: Field) -> F64? { field.spelling.trim().to_float() }

fn Layout.without_tie_point(self) -> List<Field> {
  [@projection, @pixel_width, @pixel_height][..] + @details
}

// A pixel's width and height, unless they aren't in meters. A rotation doesn't change them.
//
// Unlike `grid`, this needs the six numbers to come straight after the name, with not even a
// `units=Meters` among them.
pub fn MapInfo.pixel_size(self) -> (F64, F64)? {
  grid = try Layout.of(@written)?.grid()
  projection = (try @significant().first()).plain
  if projection.starts_with("geographic") or projection == "arbitrary" { return none }
  if @written.any(field => field.says_other_units()) { return none }
  (grid.pixel_width, grid.pixel_height)
}

// Returns none if the map is rotated, or lacks a usable number.
pub fn MapInfo.grid(self) -> MapGrid? { @unrotated_layout()?.grid() }

fn MapInfo.unrotated_layout(self) -> Layout? {
  if @rotations().is_empty() { Layout.of(@significant()) } else { none }
}

// The value of each rotation that isn't 0, even if it's no number.
fn MapInfo.rotations(self) -> List<Text> {
  @written
    .filter(field => is_rotation(field))
    .map(field => Text((field.plain.cut('=').1 else "").trim()))
    .filter(value => value.to_float() != 0.0)
}

fn is_rotation(field: Field) -> Bool { field.plain.cut('=').0.trim() == "rotation" }

// The map info of the part of the image that begins at this row and column, which count from 0, if
// it can be worked out. Only the easting and the northing change their spelling.
pub fn MapInfo.moved(self, row: Size, column: Size) -> Text? {
  layout = try @unrotated_layout()
  grid = try layout.grid()
  (x, y) = (grid.x + F64(column) * grid.pixel_width, grid.y - F64(row) * grid.pixel_height)
  if (MapGrid { ..grid, x, y }).center(0, 0) is none { return none }

  var spellings = @written.map(field => copy field.spelling)
  spellings[layout.x.position] = " {x}"
  spellings[layout.y.position] = " {y}"
  spellings.join(",")
}

pub fn MapInfo.is_same_grid(self, other: MapInfo) -> Bool {
  if not are_same_values(@rotations(), other.rotations()) { return false }

  // Unrotated grids may be tied to the map at different points, so their corners stand in for
  // those.
  if (@unrotated_layout(), other.unrotated_layout()) is (some(ours), some(theirs))
      and (ours.grid(), theirs.grid()) is (some(our_grid), some(their_grid)) {
    return our_grid.has_same_corner(their_grid)
      and agree_but_for_rotations(ours.without_tie_point(), theirs.without_tie_point())
  }

  agree_but_for_rotations(@significant(), other.significant())
}

fn agree_but_for_rotations(ours: [Field], theirs: [Field]) -> Bool {
  are_same_values(values_but_rotations(ours), values_but_rotations(theirs))
}

fn values_but_rotations(list: [Field]) -> List<Text> {
  list.filter(field => not is_rotation(field)).map(field => copy field.plain)
}

// Numbers may be spelled differently.
fn are_same_values(ours: [Text], theirs: [Text]) -> Bool {
  if ours.size != theirs.size { return false }
  for i, value in ours {
    is_same_number = value.to_float() is some(number) and theirs[i].to_float() == number
    if value != theirs[i] and not is_same_number { return false }
  }

  true
}

// Ties the pixels to the map, in the map's own units. The point at `column` and `row`, which are 1
// and 1 at the image's top left corner, is at `x` and `y`.
pub type MapGrid { column: F64, row: F64, x: F64, y: F64, pixel_width: F64, pixel_height: F64 }

// The x and y of a pixel's center, unless they overflow. Its row and column count from 0.
pub fn MapGrid.center(self, row: u32, column: u32) -> (F64, F64)? {
  x = @x + (F64(column) + 1.5 - @column) * @pixel_width
  y = @y - (F64(row) + 1.5 - @row) * @pixel_height
  if x.is_finite() and y.is_finite() { (x, y) } else { none }
}

// A thousandth of a pixel, and room for float error in decimals that are exactly that far apart.
const corner_tolerance = 1e-3 + 1e-8

// For two grids whose pixels have one size.
fn MapGrid.has_same_corner(self, other: MapGrid) -> Bool {
  ((@x - other.x) / @pixel_width).is_near(@column - other.column, corner_tolerance)
    and ((other.y - @y) / @pixel_height).is_near(@row - other.row, corner_tolerance)
}
