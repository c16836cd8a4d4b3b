// An ENVI classification image, with a byte for each pixel's Verdict.
import ./change { Verdict }
import ./envi { Header }

table color(verdict: Verdict) -> Str {
  :no_data    => "0, 0, 0"
  :intact     => "27, 94, 50"
  :damaged    => "255, 193, 7"
  :cleared    => "211, 47, 47"
  :not_forest => "205, 192, 160"
  :cloudy     => "255, 255, 255"
  :bad_fit    => "150, 110, 200"
  :dark       => "40, 70, 120"
}

pub fn header_text(source: Header) -> Text {
  source.on_same_ground(1, :unsigned8).format([
    ("file type", "ENVI Classification"),
    ("classes", "{Verdict.all.size}"),
    ("class names", "\{{Verdict.all.map(verdict => verdict.name).join(", ")}}"),
    ("class lookup", "\{{Verdict.all.map(verdict => color(verdict)).join(", ")}}"),
  ])
}

pub fn encode(verdicts: [Verdict]) -> List<u8> { verdicts.map(verdict => u8(Int(verdict))) }
