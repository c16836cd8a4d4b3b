// The reference colors: what a pixel would look like if it held just one ingredient.
import csv

pub type Ingredient = leaves | dead_wood | soil | shade

// Four ingredients can't be told apart in fewer bands.
const min_bands = 3

// A value in one band, in the units of the images, which hold up to 16 bits, signed or not.
pub type ColorLevel = F64 where -32_768.0 <= it <= 65_535.0

// A color for each Ingredient, in order. Each has a level for every band.
pub data Colors { levels: [List<ColorLevel>; 4] }
  where levels[0].size >= min_bands and every color in levels { color.size == levels[0].size }

pub fn Colors.band_count(self) -> Size { @levels[0].size }

pub fn Colors.lowest(self) -> F64 { @all_levels().min() else panic("colors have bands") }

pub fn Colors.highest(self) -> F64 { @all_levels().max() else panic("colors have bands") }

fn Colors.all_levels(self) -> List<ColorLevel> { @levels.flat_map(color => copy color) }

pub type Problem =
  | too_few_bands
  | unknown_ingredient(line: Int)
  | bad_level(line: Int)
  | repeated(Ingredient)
  | missing(Ingredient)

pub Problem is Shown {
  fn text(self) -> Text {
    match self {
      :too_few_bands => "expected a column of ingredients, and then at least {min_bands} bands"
      :unknown_ingredient(line) => "line {line}: expected leaves, dead_wood, soil or shade"
      :bad_level(line) => "line {line}: each band needs a number from -32768 to 65535"
      :repeated(ingredient) => "there are two rows for {ingredient.name}"
      :missing(ingredient) => "there's no row for {ingredient.name}"
    }
  }
}

// Reads CSV that has a row of headings, and then a row for each ingredient, in any order.
pub fn Colors.parse(text: Str) -> Colors {
  var reader = csv.reader(text, ',')
  if not reader.next() or reader.row.size < 1 + min_bands { fail Problem.too_few_bands }
  band_count = reader.row.size - 1

  var levels: [List<ColorLevel>; 4] = [[], [], [], []]
  while reader.next() {
    ingredient = Ingredient.from_name(reader.row[0].trim().lower_ascii().replace(" ", "_"))
      else fail Problem.unknown_ingredient(reader.line)
    edit color = levels[Int(ingredient)]
    if not color.is_empty() { fail Problem.repeated(ingredient) }
    if reader.row.size != 1 + band_count { fail Problem.bad_level(reader.line) }

    for cell in reader.row[1..] {
      color.push(parse_level(cell) else fail Problem.bad_level(reader.line))
    }
  }

  for ingredient in Ingredient.all {
    if levels[Int(ingredient)].is_empty() { fail Problem.missing(ingredient) }
  }

  Colors { levels }
}

fn parse_level(cell: Str) -> ColorLevel? { ColorLevel.of(try cell.trim().to_float()) }
