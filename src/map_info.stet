// An ENVI header's `map info`, which places the image on the ground. Its fields are the projection,
// a pixel's column and row, that pixel's easting and northing, a pixel's width and height, and then
// details such as the zone, the datum and the units.

// In meters. Nothing on Earth is longer than this limit.
pub type PixelSize = F64 where 0.0 < it <= 40_075_000.0, "has to be a length in meters, above 0"

// Meters are the default, and only some programs write them.
fn fields(map_info: Str) -> List<Text> {
  map_info.lower_ascii()
    .replace(" ", "")
    .split(',')
    .map(field => Text(field.trim()))
    .filter(field => field != "units=meters")
}

// Whether two images have their pixels in the same places. Numbers may be spelled differently.
pub fn is_same_grid(first: Str, second: Str) -> Bool {
  (ours, theirs) = (fields(first), fields(second))
  if ours.size != theirs.size { return false }
  for i, field in ours {
    is_same_number = field.to_float() is some(number) and theirs[i].to_float() == number
    if field != theirs[i] and not is_same_number { return false }
  }

  true
}

// A pixel's area in square meters, or none unless its size is given in meters.
pub fn pixel_area(map_info: Str) -> F64? {
  all = fields(map_info)
  [projection, _, _, _, _, width, height, ..] = all else return none
  if projection.starts_with("geographic") or projection == "arbitrary" { return none }
  if all.any(field => field.starts_with("units=")) { return none }
  (try PixelSize.of(try width.to_float())) * (try PixelSize.of(try height.to_float()))
}
