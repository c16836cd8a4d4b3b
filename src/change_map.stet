// An ENVI classification image, with a byte for each pixel's Verdict.
import ./change { Verdict }
import ./envi { Header }
import ./output { Draft }

table color(verdict: Verdict) -> Str {
  :no_data    => "0, 0, 0"
  :intact     => "27, 94, 50"
  :damaged    => "255, 193, 7"
  :cleared    => "211, 47, 47"
  :not_forest => "205, 192, 160"
  :cloudy     => "255, 255, 255"
  :bad_fit    => "150, 110, 200"
  :dark       => "40, 70, 120"
}

pub fn header_text(source: Header) -> Text {
  source.in_same_place(1, :unsigned8).format([
    ("file type", "ENVI Classification"),
    ("classes", "{Verdict.all.size}"),
    ("class names", "\{{Verdict.all.map(verdict => verdict.name).join(", ")}}"),
    ("class lookup", "\{{Verdict.all.map(verdict => color(verdict)).join(", ")}}"),
  ])
}

// Whether bytes that go at `at` in the map are those of `verdicts`, which go at `start`.
pub spec fn is_part_of(at: Int, bytes: [u8], start: Int, verdicts: [Verdict]) -> Bool {
  start <= at
    and at + bytes.size <= start + verdicts.size
    and every i, byte in bytes { byte == Int(verdicts[at - start + i]) }
}

// Whether all that has been written is part of these verdicts, which go at `start`.
pub spec fn wrote_only(start: Int, verdicts: [Verdict]) -> Bool {
  every Draft.write_at(_, at, bytes) returned _ { is_part_of(at, bytes, start, verdicts) }
}

// Whether each position from `start` up to `end` has been written.
pub spec fn wrote_all(start: Int, end: Int) -> Bool {
  every position in start..end {
    any Draft.write_at(_, at, bytes) returned _ { at <= position < at + bytes.size }
  }
}

// Gathers verdicts, and writes them to one part of a map.
pub type MapWriter {
  pub readonly at: Size,
  unwritten: List<u8> = [],
  // Where its part starts, and every verdict that it was given.
  pub readonly start: ProofOnly<Int>,
  pub readonly given: ProofOnly<List<Verdict>> = proof_only([]),
}
  claim is_part_of(@at, @unwritten, @start, @given)
    and @at + @unwritten.size == @start + @given.size

// It writes up to each multiple of this many, where the system can use its larger pages.
const write_size = 1 << 17

// `at` is the first verdict's position in the map.
pub fn MapWriter.new(at: Size) -> MapWriter {
  claim result.at == at and result.start == at and result.given == []

  MapWriter { at, start: proof_only(at) }
}

pub fn MapWriter.add(edit self, verdicts: [Verdict], map: Draft) {
  claim if succeeds { @given == old @given + verdicts and @start == old @start }
  claim if succeeds { wrote_only(@start, @given) and wrote_all(old @at, @at) }

  var done: Size = 0
  while done < verdicts.size {
    room = write_size - @at % write_size - @unwritten.size
    count = min(room, verdicts.size - done)
    encode(verdicts[done..done + count], edit @unwritten)
    @given = proof_only(@given + verdicts[done..done + count])
    done += count
    if count == room { @flush(map) }
  }
}

pub fn MapWriter.flush(edit self, map: Draft) {
  claim @given == old @given and @start == old @start
  claim if succeeds { @at == @start + @given.size }
  claim if succeeds { wrote_only(@start, @given) and wrote_all(old @at, @at) }

  if @unwritten.is_empty() { return }
  map.write_at(@at, @unwritten)
  @at += @unwritten.size
  @unwritten.clear()
}

simd fn encode(verdicts: [Verdict], edit bytes: List<u8>) {
  claim bytes == old bytes + verdicts.map(verdict => u8(Int(verdict)))

  for verdict in verdicts { bytes.push(u8(Int(verdict))) }
}
