// What an ENVI header says about where its image is on the ground.

pub data Placement {
  // The kind of projection, a pixel's column and row, that pixel's easting and northing, a pixel's
  // width and height, and then details such as the zone, the datum and the units.
  map_info: Text? = none,
  // Either of these says which projection of that kind it is.
  projection_info: Text? = none,    // numbers, and then names and any units
  coordinate_system: Text? = none,  // well-known text (WKT)
}

// In meters. Nothing on Earth is longer than this limit.
pub type PixelSize = F64 where 0.0 < it <= 40_075_000.0, "has to be a length in meters, above 0"

// Returns the header's key that puts two images in different places, if there's one.
pub fn Placement.conflict(self, other: Placement) -> Text? {
  if (@map_info, other.map_info) is (some(ours), some(theirs)) and not is_same_grid(ours, theirs) {
    return "map info"
  }

  if (@coordinate_system, other.coordinate_system) is (some(ours), some(theirs)) {
    if not is_same_projection(wkt_numbers(ours), wkt_numbers(theirs)) {
      return "coordinate system string"
    }
  } else if (@projection_info, other.projection_info) is (some(ours), some(theirs)) {
    if not is_same_projection(numbers(ours), numbers(theirs)) { return "projection info" }
  }

  none
}

// All that's known of two images that have no conflict.
pub fn Placement.merged(self, other: Placement) -> Placement {
  Placement {
    map_info: @map_info else other.map_info,
    projection_info: @projection_info else other.projection_info,
    coordinate_system: @coordinate_system else other.coordinate_system,
  }
}

// A pixel's area in square meters, or none unless its size is given in meters.
pub fn Placement.pixel_area(self) -> F64? {
  grid = fields(try @map_info)
  [projection, _, _, _, _, width, height, ..] = grid else return none
  if projection.starts_with("geographic") or projection == "arbitrary" { return none }

  details = grid + fields(@projection_info else "")
  if details.any(field => field.starts_with("units=")) { return none }
  if wkt_unit(@coordinate_system else "") is some(unit) and unit != 1.0 { return none }
  (try PixelSize.of(try width.to_float())) * (try PixelSize.of(try height.to_float()))
}

// Ties the pixels to the map, in the map's own units. The point at `column` and `row`, which are 1
// and 1 at the image's top left corner, is at `x` and `y`.
pub type MapGrid { column: F64, row: F64, x: F64, y: F64, pixel_width: F64, pixel_height: F64 }

// Returns none if the map is rotated, or lacks a usable number.
pub fn Placement.grid(self) -> MapGrid? {
  info = fields(try @map_info)
  for field in info {
    (key, value) = field.cut('=')
    if key.trim() == "rotation" and (try value).trim().to_float() != 0.0 { return none }
  }

  [_, column, row, x, y, width, height, ..] = info else return none
  grid = MapGrid {
    column: try column.to_float(),
    row: try row.to_float(),
    x: try x.to_float(),
    y: try y.to_float(),
    pixel_width: try width.to_float(),
    pixel_height: try height.to_float(),
  }

  if grid.pixel_width > 0.0 and grid.pixel_height > 0.0 { grid } else { none }
}

// The x and y of a pixel's center, unless they overflow. Its row and column count from 0.
pub fn MapGrid.center(self, row: u32, column: u32) -> (F64, F64)? {
  x = @x + (F64(column) + 1.5 - @column) * @pixel_width
  y = @y - (F64(row) + 1.5 - @row) * @pixel_height
  if x.is_finite() and y.is_finite() { (x, y) } else { none }
}

// The placement of the part of the image that begins at this row and column, which count from 0. It
// has no map info if that can't be worked out.
pub fn Placement.moved(self, row: Size, column: Size) -> Placement {
  if row == 0 and column == 0 { return self }
  Placement { ..self, map_info: @moved_map_info(row, column) }
}

fn Placement.moved_map_info(self, row: Size, column: Size) -> Text? {
  grid = try @grid()
  (x, y) = (grid.x + F64(column) * grid.pixel_width, grid.y - F64(row) * grid.pixel_height)
  if (MapGrid { ..grid, x, y }).center(0, 0) is none { return none }

  // The other fields keep their spelling. `fields` skips some, so those aren't counted here either.
  var parts = (try @map_info).split(',').map(part => Text(part))
  counted = List.filled_by(parts.size, i => i).filter(i => not fields(parts[i]).is_empty())
  parts[counted[3]] = " {x}"
  parts[counted[4]] = " {y}"
  parts.join(",")
}

// Meters are the default, and only some programs write them.
fn fields(info: Str) -> List<Text> {
  info.lower_ascii()
    .replace(" ", "")
    .split(',')
    .map(field => Text(field.trim()))
    .filter(field => field != "units=meters")
}

fn numbers(info: Str) -> List<F64> { fields(info).filter_map(field => field.to_float()) }

// Numbers may be spelled differently.
fn is_same_grid(first: Str, second: Str) -> Bool {
  (ours, theirs) = (fields(first), fields(second))
  if ours.size != theirs.size { return false }
  for i, field in ours {
    is_same_number = field.to_float() is some(number) and theirs[i].to_float() == number
    if field != theirs[i] and not is_same_number { return false }
  }

  true
}

// Programs name, order and round a projection's numbers differently, and may leave out a 0 or a 1.
// So this only compares the other values, to within about a meter on the ground.
fn is_same_projection(first: [F64], second: [F64]) -> Bool {
  (ours, theirs) = (without_defaults(first).sorted(), without_defaults(second).sorted())
  if ours.size != theirs.size { return false }
  for i, number in ours {
    if not number.is_near(theirs[i], 1e-7 * number.abs()) { return false }
  }

  true
}

fn without_defaults(values: [F64]) -> List<F64> {
  values.filter(value => value != 0.0 and value != 1.0)
}

// The Earth's radius, the projection's parameters, and the unit.
fn wkt_numbers(wkt: Str) -> List<F64> {
  ["spheroid", "ellipsoid", "parameter"].flat_map(keyword => wkt_values(wkt, keyword))
    + [wkt_unit(wkt) else 1.0]
}

// The unit of eastings and northings, in meters or radians. It's the last before any for heights.
fn wkt_unit(wkt: Str) -> F64? {
  var flat = wkt.lower_ascii()
  for heights in ["vertcs[", "vert_cs[", "vertcrs["] {
    flat.truncate(flat.cut_text(heights).0.size)
  }

  wkt_values(flat, "unit").last()
}

// The number in each KEYWORD["name", number, ...].
fn wkt_values(wkt: Str, keyword: Str) -> List<F64> {
  lowered = wkt.lower_ascii()
  lowered.split_text("{keyword}[")[1..].filter_map(node => {
    after_name = try node.split('"').get(2)
    numbers(after_name.cut(']').0).first()
  })
}
