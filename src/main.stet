// The command line.
import cli
import io
import system
import ./bands
import ./change { Cover, CoverDrop, Method, Thresholds }
import ./change_map
import ./colors { Colors }
import ./images { Capture }
import ./output
import ./pair { Pair, PairOptions, is_asked_for }
import ./placement { PixelSize }
import ./report
import ./screening { Limits, MaxShade }
import ./site_map
import ./sites { Sites }
import ./solver { Solver }
import ./survey { Survey }
import ./unmix
import ./window { WindowRequest }

// Splits satellite pixels into shares of leaves, dead wood, soil and shade, to reveal logging.
data Options {
  colors: cli.File,  // the reference colors, as CSV
  max_error: ErrorLimit?,  // the largest fit error to trust (default: 1/40 of the colors' range)
  cloud_level: F32?,  // a pixel above this in every band is cloudy (default: from the colors)
  max_shade: MaxShade = 850,  // the most shade to trust, in thousandths
  command: Command,
}

type ErrorLimit = F32 where it >= 0.0, "can't be negative"

type Command =
  | unmix(image: cli.File, Unmix)  // save an image of each pixel's shares
  // list patches of intact, damaged and cleared forest
  | compare(before: cli.File, after: cli.File, Compare)
  // list logging sites, with their place and their harm
  | sites(before: cli.File, after: cli.File, Compare, Grouping)

data Unmix {
  out: cli.File,      // where to save shares.img and shares.hdr
  clouds: cli.File?,  // an image that isn't 0 where there's cloud
}

data Compare {
  out: cli.File?,                // where to save a map, as change.img or sites.img, with its header
  clouds_before: cli.File?,      // an image that isn't 0 where there's cloud on the first date
  clouds_after: cli.File?,       // the same for the second date
  cloud_margin: u8 = 2,          // how many pixels around each cloud to count as cloudy
  forest_cover: Cover = 750,     // the least leaf cover that's forest, in thousandths
  damage_drop: CoverDrop = 100,  // the least fall in leaf cover that's loss
  cleared_cover: Cover = 400,    // loss that leaves less cover than this is clearing
  pixel_size: PixelSize?,        // a pixel's side (default: from the images' map info)
  same_units: Bool,              // compare the levels whatever gains and offsets are declared
  window: WindowRequest?,        // look at just these rows and columns, counted from 0
}

data Grouping {
  reach: u8 = 1,           // how many pixels around each loss pixel belong to its site
  min_loss: MinLoss = 10,  // the fewest loss pixels that a listed site has
}

type MinLoss = Int where it >= 1, "has to be at least 1"

Options is cli.Cli {
  command as "COMMAND", max_error as "--max-error LEVEL", cloud_level as "--cloud-level LEVEL"
}

Unmix is cli.Cli { out as "--out FOLDER", clouds as "--clouds MASK" }

Compare is cli.Cli {
  out as "--out FOLDER",
  clouds_before as "--clouds-before MASK",
  clouds_after as "--clouds-after MASK",
  pixel_size as "--pixel-size METERS",
  window as "--window TOP,LEFT,BOTTOM,RIGHT"
}

Grouping is cli.Cli

fn Options.limits(self, colors: Colors) -> Limits {
  Limits {
    cloud_level: bands.level_below(@cloud_level else screening.default_cloud_level(colors)),
    max_error: @max_error else screening.default_max_error(colors),
    max_shade: @max_shade,
  }
}

// What every command starts from.
data Setup { colors_path: Path, colors: Colors, solver: Solver, limits: Limits }

// Whether the pair is one that this command line may survey.
spec fn Command.allows(self, pair: Pair) -> Bool {
  choices = match self {
    :compare(_, _, given) | :sites(_, _, given, _) => given
    :unmix(_, _) => return false
  }

  (choices.same_units or pair.has_same_units())
    and is_asked_for(pair.window, choices.window, pair.before.image.header)
}

fn run(options: Options) {
  // Two dates that declare different gains or offsets are never compared, without --same-units, and
  // just the pixels that were asked for are surveyed.
  claim before Survey.of(pair, _) { options.command.allows(pair) }
  claim before Survey.with_rows(pair) { options.command.allows(pair) }

  colors_path = options.colors.path()
  colors = images.read_colors(colors_path)
  solver = Solver.new(colors) catch problem { fail images.bad_file(colors_path, "{problem}") }
  setup = Setup { colors_path, colors, solver, limits: options.limits(colors) }

  match options.command {
    :unmix(image, choices) => run_unmix(setup, image, choices)
    :compare(before, after, choices) => run_compare(setup, before, after, choices)
    :sites(before, after, choices, grouping) => run_sites(setup, before, after, choices, grouping)
  }
}

fn run_unmix(setup: Setup, image: cli.File, choices: Unmix) {
  capture = Capture.open(image.setting(), choices.clouds?.setting(), setup.colors)
  header = unmix.header_text(capture.image.header)
  size = capture.image.header.pixel_count() * unmix.pixel_bytes
  inputs = capture.paths() + [setup.colors_path]
  output.save_image(choices.out.path(), "shares", header, size, inputs, draft => {
    unmix.write(capture, setup.solver, setup.limits, draft)
  })
}

fn open_pair(setup: Setup, first: cli.File, second: cli.File, choices: Compare) -> Pair {
  before = Capture.open(first.setting(), choices.clouds_before?.setting(), setup.colors)
  after = Capture.open(second.setting(), choices.clouds_after?.setting(), setup.colors)

  Compare { forest_cover, damage_drop, cleared_cover, .. } = choices
  thresholds = Thresholds { forest_cover, damage_drop, cleared_cover }
  method = Method { solver: setup.solver, limits: setup.limits, thresholds }

  Compare { cloud_margin, window, pixel_size, same_units, .. } = choices
  Pair.new(before, after, method, PairOptions { cloud_margin, window, pixel_size, same_units })
}

fn run_compare(setup: Setup, first: cli.File, second: cli.File, choices: Compare) {
  pair = open_pair(setup, first, second, choices)
  Pair { window, window_header, pixel_area, .. } = pair
  survey = match choices.out {
    none => Survey.of(pair, none)
    some(folder) => {
      header = change_map.header_text(window_header)
      size = window_header.pixel_count()
      inputs = pair.paths() + [setup.colors_path]
      output.save_image(folder.path(), "change", header, size, inputs, map => Survey.of(pair, map))
    }
  }

  io.with_stdout(add => report.write_patches(survey.patches, window, pixel_area, add))
  io.print_error(report.summary(survey, pixel_area))
}

fn run_sites(
  setup: Setup,
  first: cli.File,
  second: cli.File,
  choices: Compare,
  grouping: Grouping,
) {
  pair = open_pair(setup, first, second, choices)
  Pair { window, window_header, grid, pixel_area, .. } = pair
  (survey, rows) = Survey.with_rows(pair)
  found = Sites.find(rows, window.width, grouping.reach, grouping.min_loss)
  if choices.out is some(folder) {
    header = site_map.header_text(window_header)
    size = window_header.pixel_count() * site_map.pixel_bytes
    inputs = pair.paths() + [setup.colors_path]
    output.save_image(folder.path(), "sites", header, size, inputs, draft => {
      site_map.write(window_header, rows, found.lines, draft)
    })
  }

  io.with_stdout(add => report.write_sites(found.listed, window, pixel_area, grid, add))
  io.print_error(report.site_summary(survey, found, pixel_area))
}

fn main() -> u8 {
  options = cli.read<Options>("forest") catch e { return cli.report(e) }
  run(options) catch e {
    message = match e {
      io.Error(error) => "{error.unquoted()}"
      images.BadFile(problem) => "{problem}"
    }

    return io.report(1, "forest: {system.unquoted_line(message)}")
  }

  0
}
