// An ENVI classification image, with a byte for each pixel's Verdict.
import ./change { Verdict }
import ./envi { Header }
import ./output { Draft }

table color(verdict: Verdict) -> Str {
  :no_data    => "0, 0, 0"
  :intact     => "27, 94, 50"
  :damaged    => "255, 193, 7"
  :cleared    => "211, 47, 47"
  :not_forest => "205, 192, 160"
  :cloudy     => "255, 255, 255"
  :bad_fit    => "150, 110, 200"
  :dark       => "40, 70, 120"
}

pub fn header_text(source: Header) -> Text {
  source.on_same_ground(1, :unsigned8).format([
    ("file type", "ENVI Classification"),
    ("classes", "{Verdict.all.size}"),
    ("class names", "\{{Verdict.all.map(verdict => verdict.name).join(", ")}}"),
    ("class lookup", "\{{Verdict.all.map(verdict => color(verdict)).join(", ")}}"),
  ])
}

// Gathers verdicts, and writes them to one part of a map.
pub type MapWriter { at: Size, unwritten: List<u8> = [] }

// It writes up to each multiple of this many, where the system can use its larger pages.
const write_size = 1 << 17

// `at` is the first verdict's position in the map.
pub fn MapWriter.new(at: Size) -> MapWriter { MapWriter { at } }

pub fn MapWriter.add(edit self, verdicts: [Verdict], map: Draft) {
  var done: Size = 0
  while done < verdicts.size {
    room = write_size - @at % write_size - @unwritten.size
    count = min(room, verdicts.size - done)
    encode(verdicts[done..done + count], edit @unwritten)
    done += count
    if count == room { @flush(map) }
  }
}

pub fn MapWriter.flush(edit self, map: Draft) {
  if @unwritten.is_empty() { return }
  map.write_at(@at, @unwritten)
  @at += @unwritten.size
  @unwritten.clear()
}

simd fn encode(verdicts: [Verdict], edit bytes: List<u8>) {
  for verdict in verdicts { bytes.push(u8(Int(verdict))) }
}
