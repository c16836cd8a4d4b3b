// The command line.
import cli
import io
import system
import ./bands
import ./change { Cover, CoverDrop, Method, Thresholds }
import ./change_map
import ./colors { Colors }
import ./envi { Header }
import ./images { Capture, Image, all_line_up, have_same_units }
import ./output
import ./placement { MapGrid, PixelSize, Placement }
import ./rectangle { Rectangle }
import ./report
import ./screening { Limits, MaxShade }
import ./sieve { Sieve }
import ./site_map
import ./sites { Sites }
import ./solver { Solver }
import ./survey { Survey }
import ./unmix
import ./window { WindowRequest }

// Splits satellite pixels into shares of leaves, dead wood, soil and shade, to reveal logging.
data Options {
  colors: cli.File,  // the reference colors, as CSV
  max_error: ErrorLimit?,  // the largest fit error to trust (default: 1/40 of the colors' range)
  cloud_level: F32?,  // a pixel above this in every band is cloudy (default: from the colors)
  max_shade: MaxShade = 850,  // the most shade to trust, in thousandths
  command: Command,
}

type ErrorLimit = F32 where it >= 0.0, "can't be negative"

type Command =
  | unmix(image: cli.File, Unmix)  // save an image of each pixel's shares
  // list patches of intact, damaged and cleared forest
  | compare(before: cli.File, after: cli.File, Compare)
  // list logging sites, with their place and their harm
  | sites(before: cli.File, after: cli.File, Compare, Grouping)

data Unmix {
  out: cli.File,      // where to save shares.img and shares.hdr
  clouds: cli.File?,  // an image that isn't 0 where there's cloud
}

data Compare {
  out: cli.File?,                // where to save a map, as change.img or sites.img, with its header
  clouds_before: cli.File?,      // an image that isn't 0 where there's cloud on the first date
  clouds_after: cli.File?,       // the same for the second date
  cloud_margin: u8 = 2,          // how many pixels around each cloud to count as cloudy
  forest_cover: Cover = 750,     // the least leaf cover that's forest, in thousandths
  damage_drop: CoverDrop = 100,  // the least fall in leaf cover that's loss
  cleared_cover: Cover = 400,    // loss that leaves less cover than this is clearing
  pixel_size: PixelSize?,        // a pixel's side (default: from the images' map info)
  same_units: Bool,              // compare the levels whatever gains and offsets are declared
  window: WindowRequest?,        // look at just these rows and columns, counted from 0
}

data Grouping {
  reach: u8 = 1,           // how many pixels around each loss pixel belong to its site
  min_loss: MinLoss = 10,  // the fewest loss pixels that a listed site has
}

type MinLoss = Int where it >= 1, "has to be at least 1"

Options is cli.Cli {
  command as "COMMAND", max_error as "--max-error LEVEL", cloud_level as "--cloud-level LEVEL"
}

Unmix is cli.Cli { out as "--out FOLDER", clouds as "--clouds MASK" }

Compare is cli.Cli {
  out as "--out FOLDER",
  clouds_before as "--clouds-before MASK",
  clouds_after as "--clouds-after MASK",
  pixel_size as "--pixel-size METERS",
  window as "--window TOP,LEFT,BOTTOM,RIGHT"
}

Grouping is cli.Cli

fn Options.limits(self, colors: Colors) -> Limits {
  Limits {
    cloud_level: bands.level_below(@cloud_level else screening.default_cloud_level(colors)),
    max_error: @max_error else screening.default_max_error(colors),
    max_shade: @max_shade,
  }
}

// What every command start from.
data Setup { colors_path: Path, colors: Colors, solver: Solver, limits: Limits }

fn run(options: Options) {
  // Two dates that declare different gains or offsets are never compared, without --same-units.
  claim before Survey.of(first, second, _, _, _, _, _) {
    (options.command is :compare(_, _, choices) and choices.same_units)
      or (options.command is :sites(_, _, choices, _) and choices.same_units)
      or have_same_units(second.image.header, first.image.header)
  }

  // Just the pixels that were asked for are surveyed.
  claim before Survey.of(first, _, window, _, _, _, _) {
    (options.command is :compare(_, _, choices)
        and is_asked_for(window, choices.window, first.image.header))
      or (options.command is :sites(_, _, choices, _)
        and is_asked_for(window, choices.window, first.image.header))
  }

  colors_path = options.colors.path()
  colors = images.read_colors(colors_path)
  solver = Solver.new(colors) catch problem { fail images.bad_file(colors_path, "{problem}") }
  setup = Setup { colors_path, colors, solver, limits: options.limits(colors) }

  match options.command {
    :unmix(image, choices) => run_unmix(setup, image, choices)
    :compare(before, after, choices) => run_compare(setup, before, after, choices)
    :sites(before, after, choices, grouping) => run_sites(setup, before, after, choices, grouping)
  }
}

fn run_unmix(setup: Setup, image: cli.File, choices: Unmix) {
  capture = Capture.open(image.setting(), choices.clouds?.setting(), setup.colors)
  header = unmix.header_text(capture.image.header)
  size = capture.image.header.pixel_count() * unmix.pixel_bytes
  inputs = capture.paths() + [setup.colors_path]
  output.save_image(choices.out.path(), "shares", header, size, inputs, draft => {
    unmix.write(capture, setup.solver, setup.limits, draft)
  })
}

// Two dates that can be compared.
type Pair {
  before: Capture,
  after: Capture,
  window: Rectangle,  // the pixels to look at
  ground: Header,     // the window's size and place
  grid: MapGrid?,     // the whole image's
  area: F64,          // a pixel's
  sieve: Sieve,
}
  claim all_line_up(@after, @before)

fn Pair.open(setup: Setup, first: cli.File, second: cli.File, choices: Compare) -> Pair {
  claim if succeeds {
    choices.same_units or have_same_units(result.after.image.header, result.before.image.header)
  }

  claim if succeeds {
    is_asked_for(result.window, choices.window, result.before.image.header)
  }

  before = Capture.open(first.setting(), choices.clouds_before?.setting(), setup.colors)
  after = Capture.open(second.setting(), choices.clouds_after?.setting(), setup.colors)
  after.check_lines_up(before)
  if not choices.same_units { after.image.check_same_units(before.image) }
  window = pixels_in(choices.window, before.image)

  // Either date may be the one that says where the images are.
  placement = before.image.header.placement.merged(after.image.header.placement)
  ground = Header {
    ..before.image.header,
    width: window.width,
    height: window.row_count,
    placement: placement.moved(window.first_row, window.first_column),
  }

  placed = if before.image.header.placement.map_info is none { after.image } else { before.image }
  area = pixel_area(choices.pixel_size, placement, placed.header_path)

  Compare { forest_cover, damage_drop, cleared_cover, .. } = choices
  thresholds = Thresholds { forest_cover, damage_drop, cleared_cover }
  sieve = Sieve.new(Method { solver: setup.solver, limits: setup.limits, thresholds })
  Pair { before, after, window, ground, grid: placement.grid(), area, sieve }
}

// Whether the rectangle has just the window's pixels, or the whole image's if there's no window.
spec fn is_asked_for(chosen: Rectangle, given: WindowRequest?, header: Header) -> Bool {
  if given is some(window) { return window.is_exactly(chosen) }
  chosen.first_row == 0
    and chosen.first_column == 0
    and chosen.row_count == header.height
    and chosen.width == header.width
}

fn pixels_in(given: WindowRequest?, image: Image) -> Rectangle {
  claim if succeeds { is_asked_for(result, given, image.header) }

  // A window that's the whole image is the same as none.
  claim if given is some(window) and window.is_exactly(Rectangle.whole(image.header)) {
    succeeds and result == Rectangle.whole(image.header)
  }

  window = given else return Rectangle.whole(image.header)
  window.rectangle(image.header) else {
    Header { width, height, .. } = image.header
    size = "{width} by {height} pixels, so it ends at row {height - 1} and column {width - 1}"
    fail images.bad_file(image.path, "the window {window} goes beyond it. It's {size}")
  }
}

fn Pair.inputs(self, setup: Setup) -> List<Path> {
  @before.paths() + @after.paths() + [setup.colors_path]
}

fn run_compare(setup: Setup, first: cli.File, second: cli.File, choices: Compare) {
  pair = Pair.open(setup, first, second, choices)
  Pair { before, after, window, ground, area, sieve, .. } = pair
  survey = match choices.out {
    none => Survey.of(before, after, window, sieve, choices.cloud_margin, none)
    some(folder) => {
      header = change_map.header_text(ground)
      size = ground.pixel_count()
      output.save_image(folder.path(), "change", header, size, pair.inputs(setup), draft => {
        Survey.of(before, after, window, sieve, choices.cloud_margin, draft)
      })
    }
  }

  io.with_stdout(add => report.write_patches(survey.patches, window, area, add))
  io.print_error(report.summary(survey, area))
}

fn run_sites(
  setup: Setup,
  first: cli.File,
  second: cli.File,
  choices: Compare,
  grouping: Grouping,
) {
  pair = Pair.open(setup, first, second, choices)
  Pair { before, after, window, ground, grid, area, sieve } = pair
  survey = Survey.of(before, after, window, sieve, choices.cloud_margin, none, keeps_rows: true)
  found = Sites.find(survey.kept, ground.width, grouping.reach, grouping.min_loss)
  if choices.out is some(folder) {
    header = site_map.header_text(ground)
    size = ground.pixel_count() * site_map.pixel_bytes
    output.save_image(folder.path(), "sites", header, size, pair.inputs(setup), draft => {
      site_map.write(ground, survey.kept, found.lines, draft)
    })
  }

  io.with_stdout(add => report.write_sites(found.listed, window, area, grid, add))
  io.print_error(report.site_summary(survey, found, area))
}

fn pixel_area(given_size: PixelSize?, placement: Placement, header_path: Path) -> F64 {
  if given_size is some(size) { return size * size }
  placement.pixel_area()
    else fail images.bad_file(header_path, "it gives no pixel size in meters, so pass --pixel-size")
}

fn main() -> u8 {
  options = cli.read<Options>("forest") catch e { return cli.report(e) }
  run(options) catch e {
    message = match e {
      io.Error(error) => "{error.unquoted()}"
      images.BadFile(problem) => "{problem}"
    }

    return io.report(1, "forest: {system.unquoted_line(message)}")
  }

  0
}
