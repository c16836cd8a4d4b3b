// Writes an image of each pixel's shares.
import cores
import ./envi { Header }
import ./images { Capture }
import ./output { Draft }
import ./screening { Limits, Readings }
import ./solver { Solver }
import ./strips

const band_names: List<Text> = ["leaves", "dead wood", "soil", "shade", "fit error", "quality"]
pub const pixel_bytes = 12

pub fn header_text(source: Header) -> Text {
  header = source.on_same_ground(band_names.size, :unsigned16)
  header.format([("file type", "ENVI Standard"), ("band names", "\{{band_names.join(", ")}}")])
}

pub fn write(capture: Capture, solver: Solver, limits: Limits, draft: Draft) {
  header = capture.image.header
  _ = cores.map(strips.cut(header), strip => {
    draft.write_at(
      strip.first_row * header.width * pixel_bytes,
      encode(capture.read(strip).read(solver, limits)),
    )
  })
}

spec fn written_total(bytes: [u8], at: Int) -> Int {
  bytes.load_le16(at) + bytes.load_le16(at + 2) + bytes.load_le16(at + 4) + bytes.load_le16(at + 6)
}

fn encode(readings: Readings) -> List<u8> {
  claim result.size == readings.shares.size * pixel_bytes
  claim every pixel in 0..readings.shares.size {
    written_total(result, pixel * pixel_bytes) == 1000
  }

  var bytes = List.filled(readings.shares.size * pixel_bytes, u8(0))
  for pixel, shares in readings.shares {
    at = pixel * pixel_bytes
    bytes.store_le16(at, shares.leaves)
    bytes.store_le16(at + 2, shares.dead_wood)
    bytes.store_le16(at + 4, shares.soil)
    bytes.store_le16(at + 6, shares.shade)

    // A pixel and the colors lie in the same 16-bit range, so their difference fits.
    bytes.store_le16(at + 8, u16((readings.errors[pixel] + 0.5).to_int_clamped(0, 65_535)))
    bytes.store_le16(at + 10, u16(Int(readings.qualities[pixel])))
  }

  bytes
}
