// The command line.
import cli
import io
import system
import ./colors { Colors }
import ./images { Capture }
import ./output
import ./screening { Limits, MaxShade }
import ./solver { Solver }
import ./unmix

// Splits satellite pixels into shares of leaves, dead wood, soil and shade.
data Options {
  colors: cli.File,  // the reference colors, as CSV
  max_error: ErrorLimit?,  // the largest fit error to trust (default: 1/40 of the colors' range)
  cloud_level: F32?,  // a pixel above this in every band is cloudy (default: from the colors)
  max_shade: MaxShade = 850,  // the most shade to trust, in thousandths
  command: Command,
}

type ErrorLimit = F32 where it >= 0.0, "can't be negative"

type Command =
  | unmix(image: cli.File, Unmix)  // save an image of each pixel's shares

data Unmix {
  out: cli.File,      // where to save shares.img and shares.hdr
  clouds: cli.File?,  // an image that isn't 0 where there's cloud
}

Options is cli.Cli {
  command as "COMMAND", max_error as "--max-error LEVEL", cloud_level as "--cloud-level LEVEL"
}

Unmix is cli.Cli { out as "--out FOLDER", clouds as "--clouds MASK" }

fn Options.limits(self, colors: Colors) -> Limits {
  Limits {
    cloud_level: @cloud_level else screening.default_cloud_level(colors),
    max_error: @max_error else screening.default_max_error(colors),
    max_shade: @max_shade,
  }
}

fn run(options: Options) {
  colors_path = options.colors.path()
  colors = images.read_colors(colors_path)
  solver = Solver.new(colors) catch problem { fail images.bad_file(colors_path, "{problem}") }
  limits = options.limits(colors)

  match options.command {
    :unmix(image, choices) => {
      capture = Capture.open(image.setting(), choices.clouds?.setting(), colors)
      header = unmix.header_text(capture.image.header)
      output.save_image(
        choices.out.path(),
        "shares",
        header,
        capture.paths() + [colors_path],
        add => { unmix.write(capture, solver, limits, add) },
      )
    }
  }
}

fn main() -> u8 {
  options = cli.read<Options>("forest") catch e { return cli.report(e) }
  run(options) catch e {
    message = match e {
      io.Error(error) => "{error.unquoted()}"
      images.BadFile(problem) => "{problem}"
    }

    return io.report(1, "forest: {system.unquoted_line(message)}")
  }

  0
}
