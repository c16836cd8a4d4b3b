// Two dates that can be compared, with the pixels to look at and the way to judge them.
import ./change { Method }
import ./envi { Header }
import ./images { Capture, Image, all_line_up, have_same_units }
import ./map_info { MapGrid }
import ./placement { PixelSize, Placement }
import ./rectangle { Rectangle }
import ./sieve { Sieve }
import ./window { WindowRequest }

pub type Pair {
  pub readonly before: Capture,
  pub readonly after: Capture,
  pub readonly window: Rectangle,
  pub readonly window_header: Header,  // the window's size and place
  pub readonly grid: MapGrid?,         // the whole image's
  pub readonly pixel_area: F64,        // in square meters
  pub readonly sieve: Sieve,
  pub readonly cloud_margin: u8,
}
  claim all_line_up(@after, @before)

// These are the command line's options of the same names.
pub data PairOptions {
  cloud_margin: u8,
  window: WindowRequest? = none,
  pixel_size: PixelSize? = none,
  same_units: Bool = false,
}

pub fn Pair.new(
  take before: Capture,
  take after: Capture,
  method: Method,
  options: PairOptions,
) -> Pair {
  claim if succeeds { options.same_units or result.has_same_units() }
  claim if succeeds {
    is_asked_for(result.window, options.window, result.before.image.header)
  }

  after.check_lines_up(before)
  if not options.same_units { after.image.check_same_units(before.image) }
  window = pixels_in(options.window, before.image)

  // Either date may be the one that says where the images are.
  placement = before.image.header.placement.merged(after.image.header.placement)
  window_header = Header {
    ..before.image.header,
    width: window.width,
    height: window.row_count,
    placement: placement.moved(window.first_row, window.first_column),
  }

  placed = if before.image.header.placement.map_info is none { after.image } else { before.image }
  pixel_area = area_of_pixel(options.pixel_size, placement, placed.header_path)
  Pair {
    before,
    after,
    window,
    window_header,
    grid: placement.grid(),
    pixel_area,
    sieve: Sieve.new(method),
    cloud_margin: options.cloud_margin,
  }
}

pub spec fn Pair.has_same_units(self) -> Bool {
  have_same_units(@after.image.header, @before.image.header)
}

// Every file that it's read from.
pub fn Pair.paths(self) -> List<Path> { @before.paths() + @after.paths() }

// Whether the rectangle has just the window's pixels, or the whole image's if there's no window.
pub spec fn is_asked_for(chosen: Rectangle, given: WindowRequest?, header: Header) -> Bool {
  if given is some(window) { return window.is_exactly(chosen) }
  chosen.first_row == 0
    and chosen.first_column == 0
    and chosen.row_count == header.height
    and chosen.width == header.width
}

fn pixels_in(given: WindowRequest?, image: Image) -> Rectangle {
  claim if succeeds { is_asked_for(result, given, image.header) }

  // A window that's the whole image is the same as none.
  claim if given is some(window) and window.is_exactly(Rectangle.whole(image.header)) {
    succeeds and result == Rectangle.whole(image.header)
  }

  window = given else return Rectangle.whole(image.header)
  window.rectangle(image.header) else {
    Header { width, height, .. } = image.header
    size = "{width} by {height} pixels, so it ends at row {height - 1} and column {width - 1}"
    fail images.bad_file(image.path, "the window {window} goes beyond it. It's {size}")
  }
}

fn area_of_pixel(given_size: PixelSize?, placement: Placement, header_path: Path) -> F64 {
  if given_size is some(size) { return size * size }
  placement.pixel_area()
    else fail images.bad_file(header_path, "it gives no pixel size in meters, so pass --pixel-size")
}
