// Whether two headers give the same projection, by either of the keys that can.
import ./fields
import ./wkt { Node }

// Each is a `projection info`, whose numbers are compared in order.
pub fn is_same_info(first: Str, second: Str) -> Bool {
  are_same_values(fields.numbers(first), fields.numbers(second))
}

// Each is a `coordinate system string`. Programs name and order a projection's parameters
// differently, and may leave out the defaults. So those that both name alike are compared by name,
// and then all but the defaults in any order.
pub fn is_same_system(first: Str, second: Str) -> Bool {
  (ours, theirs) = (wkt.nodes(first, "parameter"), wkt.nodes(second, "parameter"))
  their_values = values_by_name(theirs)
  for name, values in values_by_name(ours) {
    if their_values.get(name) is some(others) and not are_same_values(values, others) {
      return false
    }
  }

  are_same_values(system_numbers(first).sorted(), system_numbers(second).sorted())
}

fn values_by_name(nodes: [Node]) -> Map<Text, List<F64>> {
  var values = Map<Text, List<F64>>()
  for node in nodes { values.get_or_insert(node.name, []).push(node.value) }
  values
}

// The Earth's radius, the projection's parameters, and the unit, except for the defaults.
fn system_numbers(system: Str) -> List<F64> {
  var nodes = ["spheroid", "ellipsoid", "parameter"].flat_map(keyword => wkt.nodes(system, keyword))
  nodes.push(Node { name: "unit", value: wkt.map_unit(system) else 1.0 })
  nodes.filter(node => not is_default(node)).map(node => node.value)
}

// A direction of 1 only says that heights are measured upward.
fn is_default(node: Node) -> Bool {
  is_factor = node.name.contains("scale factor") or node.name is "unit" | "direction"
  node.value == 0.0 or (is_factor and is_same_value(1.0, node.value))
}

// Programs round a projection's numbers differently. This is about a meter on the Earth.
fn is_same_value(ours: F64, theirs: F64) -> Bool { ours.is_near(theirs, 1e-7 * ours.abs()) }

fn are_same_values(ours: [F64], theirs: [F64]) -> Bool {
  ours.size == theirs.size and every i, value in ours { is_same_value(value, theirs[i]) }
}
