// Keeps values in their order wherever types can't tell them apart, as with a width and a height.
import ./adaptation { Adaptation, Wire }
import ./types { Bindings, Signature, Type }

// Rewires an adaptation so that it swaps nothing, using the same ports, conversions and bindings.
pub fn undo_swaps(edit adapted: Adaptation, operation: Signature, wanted: Signature) {
  undo_side(edit adapted.inputs, wanted.inputs, operation.inputs, adapted.bindings)
  undo_side(edit adapted.outputs, wanted.outputs, operation.outputs, adapted.bindings)
}

// Two wires may trade ports if those have one type, and trade places if their values do.
fn undo_side(edit wires: [Wire], values: [Type], ports: [Type], bindings: Bindings) {
  if wires.map(wire => wire.port).is_sorted() { return }
  value_types = numbered(values)
  var port_types = numbered(
    wires.map(wire => ports[wire.port].substitute(bindings) else panic("each variable is bound"))
  )
  if not has_swap(wires, value_types, port_types) { return }

  for at in 0..wires.size {
    (with_steps, with_port) = earliest_trade(wires, value_types, port_types, at)
    (wires[with_steps].port, wires[with_port].port) =
      (wires[with_port].port, wires[with_steps].port)
    wires.swap(at, with_steps)
    port_types.swap(at, with_steps)
  }
}

// Gives each type the position of the first like it, so that large ones are quick to compare.
fn numbered(types: [Type]) -> List<Size> {
  var firsts = Map<Type, Size>()
  List.filled_by(types.size, at => firsts.get_or_insert(types[at], at))
}

fn has_swap(wires: [Wire], value_types: [Size], port_types: [Size]) -> Bool {
  for j in 0..wires.size {
    for i in 0..j {
      are_alike = value_types[i] == value_types[j] or port_types[i] == port_types[j]
      if are_alike and wires[j].port < wires[i].port { return true }
    }
  }

  false
}

// Finds the earliest port that a value could get by trading with later wires. Returns a wire whose
// steps join the value's type to that port's, and the wire that has the port.
fn earliest_trade(
  wires: [Wire],
  value_types: [Size],
  port_types: [Size],
  at: Size,
) -> (Size, Size) {
  var by_port_type = List<Size?>.filled(wires.size, none)
  for other in at..wires.size {
    if value_types[other] == value_types[at] { by_port_type[port_types[other]] = other }
  }

  var best = (at, at)
  for with_port in at..wires.size {
    with_steps = by_port_type[port_types[with_port]] else continue
    if wires[with_port].port < wires[best.1].port { best = (with_steps, with_port) }
  }

  best
}

// Whether the earlier of two values has the earlier port, if they or their ports have one type.
pub spec fn swaps_nothing(adapted: Adaptation, operation: Signature, wanted: Signature) -> Bool {
  keeps_order(adapted.inputs, wanted.inputs, operation.inputs, adapted.bindings)
    and keeps_order(adapted.outputs, wanted.outputs, operation.outputs, adapted.bindings)
}

spec fn keeps_order(wires: [Wire], values: [Type], ports: [Type], bindings: Bindings) -> Bool {
  every j in 0..wires.size {
    every i in 0..j {
      if values.get(i) == values.get(j)
          or bound_type(ports, bindings, wires[i].port)
            == bound_type(ports, bindings, wires[j].port) {
        wires[i].port <= wires[j].port
      }
    }
  }
}

spec fn bound_type(ports: [Type], bindings: Bindings, port: Size) -> Type? {
  (try ports.get(port)).substitute(bindings)
}
