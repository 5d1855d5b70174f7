// Which operations could fit a query, going by their numbers of ports and defaults alone.
import ./limits { Limits, is_within }
import ./operation { Operation }
import ./types { Signature }

pub data Shape { inputs: Size, outputs: Size, defaults: Size }

pub fn shape_of(operation: Operation) -> Shape {
  Shape {
    inputs: operation.signature.inputs.size,
    outputs: operation.signature.outputs.size,
    defaults: operation.defaults.size,
  }
}

pub fn Shape.could_fit(self, wanted: Signature, limits: Limits) -> Bool {
  claim every operation: Operation {
    if shape_of(operation) == self { result == has_room(operation, wanted, limits.max_unwired) }
  }

  spare_inputs = @inputs - wanted.inputs.size
  spare_outputs = @outputs - wanted.outputs.size
  if not (0 <= spare_inputs <= @defaults) { return false }
  if not (spare_outputs == 0 or 0 < spare_outputs < @outputs) { return false }
  limit = limits.max_unwired else return true
  spare_inputs + spare_outputs <= limit
}

// There's a port for each of the query's, a value for each input, and a wire for some output if
// there are any.
pub spec fn has_room(operation: Operation, wanted: Signature, max_unwired: Size?) -> Bool {
  (inputs, outputs) = (operation.signature.inputs.size, operation.signature.outputs.size)
  wanted.inputs.size <= inputs <= wanted.inputs.size + operation.defaults.size
    and min(outputs, 1) <= wanted.outputs.size <= outputs
    and is_within(inputs + outputs - wanted.inputs.size - wanted.outputs.size, max_unwired)
}
