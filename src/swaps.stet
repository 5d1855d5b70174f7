// Keeps values in their order wherever types can't tell them apart, as with a width and a height.
import ./adaptation { Adaptation, Wire, wiring_cost }
import ./types { Bindings, Signature, Type }

// Rewires an adaptation so that it swaps nothing, using the same ports, conversions and bindings.
pub fn undo_swaps(edit adapted: Adaptation, operation: Signature, wanted: Signature) {
  claim swaps_nothing(adapted, operation, wanted)
  claim identical(adapted, Adaptation {
    ..old adapted,
    inputs: adapted.inputs,
    outputs: adapted.outputs,
  })

  claim has_steps_of(adapted.inputs, (old adapted).inputs)
    and has_steps_of(adapted.outputs, (old adapted).outputs)

  undo_side(edit adapted.inputs, wanted.inputs, operation.inputs, adapted.bindings)
  undo_side(edit adapted.outputs, wanted.outputs, operation.outputs, adapted.bindings)
}

// Two wires may trade ports if those have one type, and trade places if their values do.
fn undo_side(edit wires: [Wire], values: [Type], ports: [Type], bindings: Bindings) {
  require values.size == wires.size
  claim keeps_order(wires, values, ports, bindings)
  claim has_steps_of(wires, old wires)

  if wires.map(wire => wire.port).is_sorted() { return }
  value_types = numbered(values)
  var port_types = numbered(
    wires.map(wire => ports[wire.port].substitute(bindings) else panic("each variable is bound"))
  )
  if not has_swap(wires, value_types, port_types) { return }

  for at in 0..wires.size {
    invariant every i in 0..wires.size {
      every j in 0..wires.size {
        (port_types[i] == port_types[j])
          == (bound_type(ports, bindings, wires[i].port)
            == bound_type(ports, bindings, wires[j].port))
      }
    }

    invariant every done in 0..at {
      is_earliest(wires[done].port, wires, value_types, port_types, done)
    }

    (with_steps, with_port) = earliest_trade(wires, value_types, port_types, at)
    (wires[with_steps].port, wires[with_port].port) =
      (wires[with_port].port, wires[with_steps].port)
    wires.swap(at, with_steps)
    port_types.swap(at, with_steps)
  }
}

// Gives each type the position of the first like it, so that large ones are quick to compare.
fn numbered(types: [Type]) -> List<Size> {
  claim result.size == types.size and every i in 0..types.size {
    every j in 0..types.size { (result[i] == result[j]) == (types[i] == types[j]) }
  }

  var firsts = Map<Type, Size>(), numbers = List<Size>()
  for at, tree in types {
    invariant every known, first in firsts { types.get(first) == known }
    invariant numbers.size == at and every i in 0..at { firsts.get(types[i]) == numbers[i] }

    numbers.push(firsts.get_or_insert(tree, at))
  }

  numbers
}

fn has_swap(wires: [Wire], value_types: [Size], port_types: [Size]) -> Bool {
  require value_types.size == wires.size, port_types.size == wires.size
  claim result or every j in 0..wires.size {
    every i in 0..j {
      if value_types[i] == value_types[j] or port_types[i] == port_types[j] {
        wires[i].port <= wires[j].port
      }
    }
  }

  for j in 0..wires.size {
    for i in 0..j {
      are_alike = value_types[i] == value_types[j] or port_types[i] == port_types[j]
      if are_alike and wires[j].port < wires[i].port { return true }
    }
  }

  false
}

// Finds the earliest port that a value could get by trading with later wires. Returns a wire whose
// steps join the value's type to that port's, and the wire that has the port.
fn earliest_trade(
  wires: [Wire],
  value_types: [Size],
  port_types: [Size],
  at: Size,
) -> (Size, Size) {
  require at < wires.size, value_types.size == wires.size, port_types.size == wires.size
  claim at <= result.0 < wires.size and at <= result.1 < wires.size
  claim value_types[result.0] == value_types[at] and port_types[result.0] == port_types[result.1]
  claim is_earliest(wires[result.1].port, wires, value_types, port_types, at)

  var by_port_type = List<Size?>.filled(wires.size, none)
  for other in at..wires.size {
    invariant every port_type, noted in by_port_type {
      if noted is some(j) {
        at <= j < wires.size and value_types[j] == value_types[at] and port_types[j] == port_type
      }
    }

    invariant every j in at..other {
      if value_types[j] == value_types[at] {
        port_types[j] < by_port_type.size and by_port_type[port_types[j]] is not none
      }
    }

    if value_types[other] == value_types[at] { by_port_type[port_types[other]] = other }
  }

  var best = (at, at)
  for with_port in at..wires.size {
    invariant every k in at..with_port {
      port_types[k] < by_port_type.size
        and (by_port_type[port_types[k]] is none or wires[best.1].port <= wires[k].port)
    }

    with_steps = by_port_type[port_types[with_port]] else continue
    if wires[with_port].port < wires[best.1].port { best = (with_steps, with_port) }
  }

  best
}

// Whether the earlier of two values has the earlier port, if they or their ports have one type.
pub spec fn swaps_nothing(adapted: Adaptation, operation: Signature, wanted: Signature) -> Bool {
  keeps_order(adapted.inputs, wanted.inputs, operation.inputs, adapted.bindings)
    and keeps_order(adapted.outputs, wanted.outputs, operation.outputs, adapted.bindings)
}

spec fn keeps_order(wires: [Wire], values: [Type], ports: [Type], bindings: Bindings) -> Bool {
  every j in 0..wires.size {
    every i in 0..j {
      if values.get(i) == values.get(j)
          or bound_type(ports, bindings, wires[i].port)
            == bound_type(ports, bindings, wires[j].port) {
        wires[i].port <= wires[j].port
      }
    }
  }
}

spec fn bound_type(ports: [Type], bindings: Bindings, port: Size) -> Type? {
  (try ports.get(port)).substitute(bindings)
}

// Whether no trade with later wires would give a value an earlier port than this.
spec fn is_earliest(
  port: Size,
  wires: [Wire],
  value_types: [Size],
  port_types: [Size],
  at: Int,
) -> Bool {
  0 <= at and value_types.size == wires.size == port_types.size and every j in at..wires.size {
    every k in at..wires.size {
      if value_types[j] == value_types[at] and port_types[k] == port_types[j] {
        port <= wires[k].port
      }
    }
  }
}

spec fn has_steps_of(wires: [Wire], earlier: [Wire]) -> Bool {
  wiring_cost(wires) == wiring_cost(earlier) and every wire in wires {
    any other in earlier { identical(wire.steps, other.steps) }
  }
}
