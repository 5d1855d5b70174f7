// An operation as a catalog keeps it, and what becomes of the ports that a match doesn't wire.
import ./adaptation { Adaptation, UnwiredInput, Wire }
import ./defaults { Defaults }
import ./terms { Template }
import ./types { Signature }

// The template's terms are the inputs and then the outputs.
pub data Operation { name: Text, signature: Signature, defaults: Defaults, template: Template }

// Each input that has no wire has to have a default.
pub fn Operation.unwired_inputs(self, wires: [Wire]) -> List<UnwiredInput> {
  claim is_rising(result.map(input => input.port))
  claim every input in result { @defaults.get(input.port) == input.default }

  unwired(@signature.inputs.size, wires).map(port => UnwiredInput {
    port,
    default: @defaults.get(port) else panic("an input with no default is always wired"),
  })
}

pub fn Operation.unwired_outputs(self, wires: [Wire]) -> List<Size> {
  unwired(@signature.outputs.size, wires)
}

fn unwired(port_count: Size, wires: [Wire]) -> List<Size> {
  claim is_rising(result)

  if wires.size == port_count { return [] }
  var is_wired = List.filled(port_count, false), ports = List<Size>()
  for wire in wires { is_wired[wire.port] = true }
  for port in 0..port_count {
    if not is_wired[port] { ports.push(port) }
  }

  ports
}

// Whether an adaptation lists its unwired ports in order, and gives each input its own default.
pub spec fn Operation.agrees_with(self, adapted: Adaptation) -> Bool {
  is_rising(adapted.unwired_inputs.map(input => input.port))
    and is_rising(adapted.unwired_outputs)
    and every input in adapted.unwired_inputs { @defaults.get(input.port) == input.default }
}

spec fn is_rising(ports: [Size]) -> Bool {
  every j in 0..ports.size {
    every i in 0..j { ports[i] < ports[j] }
  }
}
