// Keeps values in their order wherever types can't tell them apart, as with a width and a height.
import ./adaptation { Adaptation, Wire }
import ./types { Bindings, Signature, Type }

// Whether the earlier of two values has the earlier port, if they or their ports have one type.
pub spec fn swaps_nothing(adapted: Adaptation, operation: Signature, wanted: Signature) -> Bool {
  keeps_order(adapted.inputs, wanted.inputs, operation.inputs, adapted.bindings)
    and keeps_order(adapted.outputs, wanted.outputs, operation.outputs, adapted.bindings)
}

spec fn keeps_order(wires: [Wire], values: [Type], ports: [Type], bindings: Bindings) -> Bool {
  every j in 0..wires.size {
    every i in 0..j {
      if values.get(i) == values.get(j)
          or bound_type(ports, bindings, wires[i].port)
            == bound_type(ports, bindings, wires[j].port) {
        wires[i].port <= wires[j].port
      }
    }
  }
}

spec fn bound_type(ports: [Type], bindings: Bindings, port: Size) -> Type? {
  (try ports.get(port)).substitute(bindings)
}
