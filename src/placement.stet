// What an ENVI header says about where its image is on the Earth.
import ./fields
import ./map_info { MapGrid, MapInfo }
import ./projections
import ./wkt

pub data Placement {
  // Each key stays as text, which is how a saved image gets it. This one names a kind of
  // projection.
  map_info: Text? = none,
  // Either of these says which projection of that kind it is.
  projection_info: Text? = none,    // numbers, and then names and any units
  coordinate_system: Text? = none,  // well-known text (WKT)
}

// In meters. Nothing on Earth is longer than this limit.
pub type PixelSize = F64 where 0.0 < it <= 40_075_000.0, "has to be a length in meters, above 0"

// Returns the header's key that puts two images in different places, if there's one.
pub fn Placement.conflict(self, other: Placement) -> Text? {
  if (@parsed_map_info(), other.parsed_map_info()) is (some(ours), some(theirs)) {
    if not ours.is_same_grid(theirs) { return "map info" }
  }

  if (@coordinate_system, other.coordinate_system) is (some(ours), some(theirs)) {
    if not projections.is_same_system(ours, theirs) { return "coordinate system string" }
  }

  if (@projection_info, other.projection_info) is (some(ours), some(theirs)) {
    if not projections.is_same_info(ours, theirs) { return "projection info" }
  }

  none
}

// All that's known of two images that have no conflict.
pub fn Placement.merged(self, other: Placement) -> Placement {
  Placement {
    map_info: @map_info else other.map_info,
    projection_info: @projection_info else other.projection_info,
    coordinate_system: @coordinate_system else other.coordinate_system,
  }
}

// A pixel's area in square meters, or none unless its size is given in meters.
pub fn Placement.pixel_area(self) -> F64? {
  (width, height) = try @parsed_map_info()?.pixel_size()
  if fields.split(@projection_info else "").any(field => field.says_other_units()) { return none }
  if wkt.map_unit(@coordinate_system else "") is some(unit) and unit != 1.0 { return none }
  (try PixelSize.of(width)) * (try PixelSize.of(height))
}

// Returns none if the map is rotated, or lacks a usable number.
pub fn Placement.grid(self) -> MapGrid? { @parsed_map_info()?.grid() }

// The placement of the part of the image that begins at this row and column, which count from 0. It
// has no map info if that can't be worked out.
pub fn Placement.moved(self, row: Size, column: Size) -> Placement {
  if row == 0 and column == 0 { return self }
  Placement { ..self, map_info: @parsed_map_info()?.moved(row, column) }
}

fn Placement.parsed_map_info(self) -> MapInfo? { MapInfo.parse(try @map_info) }
