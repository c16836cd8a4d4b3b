// Writes an image of each pixel's shares.
import cores
import cpu/simd512
import ./envi { Header }
import ./images { Capture }
import ./output { Draft }
import ./pixels { Pixels }
import ./rectangle { Rectangle }
import ./screening { Limits, Quality, Readings }
import ./shares { Shares }
import ./solver { Solver }
import ./strips

const band_names: List<Text> = ["leaves", "dead wood", "soil", "shade", "fit error", "quality"]
pub const pixel_bytes = 12

pub fn header_text(source: Header) -> Text {
  header = source.in_same_place(band_names.size, :unsigned16)
  header.format([("file type", "ENVI Standard"), ("band names", "\{{band_names.join(", ")}}")])
}

// A core takes about this many pixels at a time.
const job_size = 1 << 18

// It unmixes this many at a time, so that the results stay in its cache.
const batch_size = 1 << 11

// It writes up to each multiple of this many, where the system can use its larger pages.
const write_size = 1 << 14

pub fn write(capture: Capture, solver: Solver, limits: Limits, draft: Draft) {
  header = capture.image.header
  jobs = Rectangle.whole(header).cut(job_size.ceil_div(header.width))
  _ = cores.map(jobs, rows => write_rows(capture, rows, solver, limits, draft))
}

fn write_rows(capture: Capture, rows: Rectangle, solver: Solver, limits: Limits, draft: Draft) {
  header = capture.image.header
  var pixels = Pixels.new(header), scratch = List<u8>()
  var done = rows.first_row * header.width
  last = rows.end() * header.width
  var bytes = List.filled(min(write_size, last - done) * pixel_bytes, u8(0)), unwritten: Size = 0
  for strip in rows.cut(strips.rows_per_strip(rows.width, header)) {
    capture.read(strip, edit pixels, edit scratch)
    var start: Size = 0
    while start < pixels.count {
      size = min(batch_size - done % batch_size, pixels.count - start)
      readings = pixels.batch(start, start + size).read(solver, limits)
      encode(readings, edit bytes[unwritten..unwritten + size * pixel_bytes])
      unwritten += size * pixel_bytes
      start += size
      done += size
      if done % write_size == 0 or done == last {
        draft.write_at(done * pixel_bytes - unwritten, bytes[..unwritten])
        unwritten = 0
      }
    }
  }
}

spec fn written_total(bytes: [u8], at: Int) -> Int {
  bytes.load_le16(at) + bytes.load_le16(at + 2) + bytes.load_le16(at + 4) + bytes.load_le16(at + 6)
}

// Whether the shares and the quality are in the bands that the header names for them.
spec fn is_written(bytes: [u8], at: Int, shares: Shares, quality: Quality) -> Bool {
  bytes.le16(at) == shares.leaves
    and bytes.le16(at + 2) == shares.dead_wood
    and bytes.le16(at + 4) == shares.soil
    and bytes.le16(at + 6) == shares.shade
    and bytes.le16(at + 10) == u16(Int(quality))
}

simd fn encode(readings: Readings, edit bytes: [u8]) {
  require bytes.size == readings.shares.size * pixel_bytes
  claim every pixel in 0..readings.shares.size { written_total(bytes, pixel * pixel_bytes) == 1000 }
  claim every pixel, shares in readings.shares {
    is_written(bytes, pixel * pixel_bytes, shares, readings.qualities[pixel])
  }

  simd512.enable()

  for pixel, shares in readings.shares {
    at = pixel * pixel_bytes
    bytes.store_le16(at, shares.leaves)
    bytes.store_le16(at + 2, shares.dead_wood)
    bytes.store_le16(at + 4, shares.soil)
    bytes.store_le16(at + 6, shares.shade)

    // A pixel and the colors lie in the same 16-bit range, so their difference fits.
    bytes.store_le16(at + 8, u16((readings.errors[pixel] + 0.5).to_int_clamped(0, 65_535)))
    bytes.store_le16(at + 10, u16(Int(readings.qualities[pixel])))
  }
}
