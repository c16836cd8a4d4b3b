// What an ENVI header says about where its image is on the ground.

pub data Placement {
  // The kind of projection, a pixel's column and row, that pixel's easting and northing, a pixel's
  // width and height, and then details such as the zone, the datum and the units.
  map_info: Text? = none,
  // Either of these says which projection of that kind it is.
  projection_info: Text? = none,    // numbers, and then names and any units
  coordinate_system: Text? = none,  // well-known text (WKT)
}

// In meters. Nothing on Earth is longer than this limit.
pub type PixelSize = F64 where 0.0 < it <= 40_075_000.0, "has to be a length in meters, above 0"

// Returns the header's key that puts two images in different places, if there's one.
pub fn Placement.conflict(self, other: Placement) -> Text? {
  if (@map_info, other.map_info) is (some(ours), some(theirs)) and not is_same_grid(ours, theirs) {
    return "map info"
  }

  if (@coordinate_system, other.coordinate_system) is (some(ours), some(theirs)) {
    if not is_same_system(ours, theirs) { return "coordinate system string" }
  }

  if (@projection_info, other.projection_info) is (some(ours), some(theirs)) {
    if not are_same_values(numbers(ours), numbers(theirs)) { return "projection info" }
  }

  none
}

// All that's known of two images that have no conflict.
pub fn Placement.merged(self, other: Placement) -> Placement {
  Placement {
    map_info: @map_info else other.map_info,
    projection_info: @projection_info else other.projection_info,
    coordinate_system: @coordinate_system else other.coordinate_system,
  }
}

// A pixel's area in square meters, or none unless its size is given in meters.
pub fn Placement.pixel_area(self) -> F64? {
  info = try @map_info
  grid = try MapGrid.parse(info.split(',').list())
  projection = try fields(info).first()
  if projection.starts_with("geographic") or projection == "arbitrary" { return none }

  details = fields(info) + fields(@projection_info else "")
  if details.any(field => field.starts_with("units=")) { return none }
  if wkt_unit(@coordinate_system else "") is some(unit) and unit != 1.0 { return none }
  (try PixelSize.of(grid.pixel_width)) * (try PixelSize.of(grid.pixel_height))
}

// Ties the pixels to the map, in the map's own units. The point at `column` and `row`, which are 1
// and 1 at the image's top left corner, is at `x` and `y`.
pub type MapGrid { column: F64, row: F64, x: F64, y: F64, pixel_width: F64, pixel_height: F64 }

// Returns none if the map is rotated, or lacks a usable number.
pub fn Placement.grid(self) -> MapGrid? { unrotated_grid(try @map_info) }

fn unrotated_grid(info: Str) -> MapGrid? {
  if not rotations(info).is_empty() { return none }
  MapGrid.parse(info.split(',').filter(part => not fields(part).is_empty()))
}

// Reads the six numbers after the projection's name. If one isn't a number, the rest may have
// moved.
fn MapGrid.parse(parts: [Str]) -> MapGrid? {
  [_, column, row, x, y, width, height, ..] = parts else return none
  grid = MapGrid {
    column: try column.trim().to_float(),
    row: try row.trim().to_float(),
    x: try x.trim().to_float(),
    y: try y.trim().to_float(),
    pixel_width: try width.trim().to_float(),
    pixel_height: try height.trim().to_float(),
  }

  if grid.pixel_width > 0.0 and grid.pixel_height > 0.0 { grid } else { none }
}

// The x and y of a pixel's center, unless they overflow. Its row and column count from 0.
pub fn MapGrid.center(self, row: u32, column: u32) -> (F64, F64)? {
  x = @x + (F64(column) + 1.5 - @column) * @pixel_width
  y = @y - (F64(row) + 1.5 - @row) * @pixel_height
  if x.is_finite() and y.is_finite() { (x, y) } else { none }
}

// The placement of the part of the image that begins at this row and column, which count from 0. It
// has no map info if that can't be worked out.
pub fn Placement.moved(self, row: Size, column: Size) -> Placement {
  if row == 0 and column == 0 { return self }
  Placement { ..self, map_info: @moved_map_info(row, column) }
}

fn Placement.moved_map_info(self, row: Size, column: Size) -> Text? {
  grid = try @grid()
  (x, y) = (grid.x + F64(column) * grid.pixel_width, grid.y - F64(row) * grid.pixel_height)
  if (MapGrid { ..grid, x, y }).center(0, 0) is none { return none }

  // The other fields keep their spelling. `fields` skips some, so those aren't counted here either.
  var parts = (try @map_info).split(',').map(part => Text(part))
  counted = List.filled_by(parts.size, i => i).filter(i => not fields(parts[i]).is_empty())
  parts[counted[3]] = " {x}"
  parts[counted[4]] = " {y}"
  parts.join(",")
}

// Meters are the default, and only some programs write them.
fn fields(info: Str) -> List<Text> {
  info.lower_ascii()
    .replace(" ", "")
    .split(',')
    .map(field => Text(field.trim()))
    .filter(field => field != "units=meters")
}

fn numbers(info: Str) -> List<F64> { fields(info).filter_map(field => field.to_float()) }

fn is_rotation(field: Str) -> Bool { field.cut('=').0.trim() == "rotation" }

// The value of each rotation that isn't 0, even if it's no number.
fn rotations(info: Str) -> List<Text> {
  fields(info)
    .filter(field => is_rotation(field))
    .map(field => Text((field.cut('=').1 else "").trim()))
    .filter(value => value.to_float() != 0.0)
}

fn is_same_grid(first: Str, second: Str) -> Bool {
  var ours = fields(first), theirs = fields(second)

  // These may be tied to the map at different points, so their corners stand in for those fields.
  if (unrotated_grid(first), unrotated_grid(second)) is (some(our_grid), some(their_grid)) {
    if not our_grid.has_same_corner(their_grid) { return false }
    ours.remove_range(1, 5)
    theirs.remove_range(1, 5)
  }

  ours.retain(field => not is_rotation(field))
  theirs.retain(field => not is_rotation(field))
  are_same_fields(ours, theirs) and are_same_fields(rotations(first), rotations(second))
}

// A thousandth of a pixel, and room for the rounding of decimals that are exactly that far apart.
const corner_tolerance = 1e-3 + 1e-8

// For two grids whose pixels have one size.
fn MapGrid.has_same_corner(self, other: MapGrid) -> Bool {
  ((@x - other.x) / @pixel_width).is_near(@column - other.column, corner_tolerance)
    and ((other.y - @y) / @pixel_height).is_near(@row - other.row, corner_tolerance)
}

// Numbers may be spelled differently.
fn are_same_fields(ours: [Text], theirs: [Text]) -> Bool {
  if ours.size != theirs.size { return false }
  for i, field in ours {
    is_same_number = field.to_float() is some(number) and theirs[i].to_float() == number
    if field != theirs[i] and not is_same_number { return false }
  }

  true
}

// Programs round a projection's numbers differently. This is about a meter on the ground.
fn is_same_value(ours: F64, theirs: F64) -> Bool { ours.is_near(theirs, 1e-7 * ours.abs()) }

fn are_same_values(ours: [F64], theirs: [F64]) -> Bool {
  ours.size == theirs.size and every i, value in ours { is_same_value(value, theirs[i]) }
}

// Programs name and order a projection's parameters differently, and may leave out the defaults. So
// those that both name alike are compared by name, and then all but the defaults in any order.
fn is_same_system(first: Str, second: Str) -> Bool {
  (ours, theirs) = (wkt_nodes(first, "parameter"), wkt_nodes(second, "parameter"))
  their_values = values_by_name(theirs)
  for name, values in values_by_name(ours) {
    if their_values.get(name) is some(others) and not are_same_values(values, others) {
      return false
    }
  }

  are_same_values(wkt_numbers(first).sorted(), wkt_numbers(second).sorted())
}

fn values_by_name(nodes: [Node]) -> Map<Text, List<F64>> {
  var values = Map<Text, List<F64>>()
  for node in nodes { values.get_or_insert(node.name, []).push(node.value) }
  values
}

// The Earth's radius, the projection's parameters, and the unit, except for the defaults.
fn wkt_numbers(wkt: Str) -> List<F64> {
  var nodes = ["spheroid", "ellipsoid", "parameter"].flat_map(keyword => wkt_nodes(wkt, keyword))
  nodes.push(Node { name: "unit", value: wkt_unit(wkt) else 1.0 })
  nodes.filter(node => not node.is_default()).map(node => node.value)
}

// The unit of eastings and northings, in meters or radians. It's the last before any for heights.
fn wkt_unit(wkt: Str) -> F64? {
  var flat = wkt.lower_ascii()
  for heights in ["vertcs[", "vert_cs[", "vertcrs["] {
    flat.truncate(flat.cut_text(heights).0.size)
  }

  wkt_nodes(flat, "unit").last()?.value
}

// A name, in lower case and with spaces for underscores, and its number.
data Node { name: Text, value: F64 }

// A direction of 1 only says that heights are measured upward.
fn Node.is_default(self) -> Bool {
  is_factor = @name.contains("scale factor") or @name is "unit" | "direction"
  @value == 0.0 or (is_factor and is_same_value(1.0, @value))
}

// Each KEYWORD["name", number, ...].
fn wkt_nodes(wkt: Str, keyword: Str) -> List<Node> {
  lowered = wkt.lower_ascii()
  lowered.split_text("{keyword}[")[1..].filter_map(node => {
    (name, rest) = (try node.split('"').get(1), try node.split('"').get(2))
    Node { name: name.replace("_", " "), value: try numbers(rest.cut(']').0).first() }
  })
}
