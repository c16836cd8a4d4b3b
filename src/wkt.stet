// Reads the numbers in a coordinate system's well-known text (WKT), and nothing else.
import ./fields

// A name, in lower case and with spaces for underscores, and its number.
pub data Node { name: Text, value: F64 }

// Each KEYWORD["name", number, ...].
pub fn nodes(text: Str, keyword: Str) -> List<Node> {
  lowered = text.lower_ascii()
  lowered.split_text("{keyword}[")[1..].filter_map(node => {
    (name, rest) = (try node.split('"').get(1), try node.split('"').get(2))
    Node { name: name.replace("_", " "), value: try fields.numbers(rest.cut(']').0).first() }
  })
}

// The unit of eastings and northings, in meters or radians. It's the last before any for heights.
pub fn map_unit(text: Str) -> F64? {
  var flat = text.lower_ascii()
  for heights in ["vertcs[", "vert_cs[", "vertcrs["] {
    flat.truncate(flat.cut_text(heights).0.size)
  }

  nodes(flat, "unit").last()?.value
}
