// Describes an adaptation to a person.
import ./adaptation { Adaptation, Wire }

// Returns a line for each binding, each wire that's moved or has conversions, and each unwired
// port.
pub fn lines(adapted: Adaptation) -> List<Text> {
  var found = adapted.bindings.map((name, bound) => "'{name} = {bound}")
  for position, wire in adapted.inputs {
    if is_straight(wire, position) { continue }
    found.push("your input {position} -> {step_names(wire)}its input {wire.port}")
  }

  for position, wire in adapted.outputs {
    if is_straight(wire, position) { continue }
    found.push("its output {wire.port} -> {step_names(wire)}your output {position}")
  }

  for input in adapted.unwired_inputs { found.push("its input {input.port} = {input.default}") }
  for port in adapted.unwired_outputs { found.push("its output {port} is unused") }

  found
}

fn is_straight(wire: Wire, position: Size) -> Bool {
  wire.port == position and wire.steps.is_empty()
}

fn step_names(wire: Wire) -> Text {
  wire.steps.map(step => "{step.conversion.name} -> ").join("")
}
