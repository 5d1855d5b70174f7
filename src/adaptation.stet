// How to wire an operation so that it has another signature, and what signature that gives.
import ./types { Bindings, Signature, Type, is_instance }

pub type Cost = u32

// A declared way to turn one type into another. It may be generic, as from 'a to List<'a>.
pub data Conversion { name: Text, source: Type, target: Type, cost: Cost }

// One use of a conversion, with a type for each of the conversion's own variables.
pub data Step { conversion: Conversion, bindings: Bindings }

// Connects one of the query's inputs or outputs to the operation's input or output number `port`,
// counted from 0. The steps are in the order that a value goes through them.
pub data Wire { port: Size, steps: List<Step> = [] }

// One of the operation's inputs that has no wire, and the default that it gets instead.
pub data UnwiredInput { port: Size, default: Text }

// Binds the operation's variables, and has a wire for each of the query's inputs and outputs, in
// the query's order. The operation's other ports are unwired, and a search lists them by rising
// number.
pub data Adaptation {
  bindings: Bindings,
  inputs: List<Wire>,
  outputs: List<Wire>,
  unwired_inputs: List<UnwiredInput> = [],
  unwired_outputs: List<Size> = [],
}

pub type Side = input | output

// The type that this step takes, or none if a variable has no binding.
pub fn Step.source(self) -> Type? {
  claim if result is some(tree) { is_instance(@conversion.source, @bindings, tree) }

  @conversion.source.substitute(@bindings)
}

// The type that this step gives, or none if a variable has no binding.
pub fn Step.target(self) -> Type? {
  claim if result is some(tree) { is_instance(@conversion.target, @bindings, tree) }

  @conversion.target.substitute(@bindings)
}

// Returns the signature that an operation has once it's adapted. Returns none if a variable has no
// binding, a wire joins two types that differ, or the wires and the unwired ports together don't
// name each of the operation's ports exactly once.
pub fn Adaptation.apply(self, operation: Signature) -> Signature? {
  claim if result is some(adapted) {
    connects(
      :input,
      operation.inputs,
      @bindings,
      @inputs,
      @unwired_inputs.map(input => input.port),
      adapted.inputs,
    )
      and connects(
        :output, operation.outputs, @bindings, @outputs, @unwired_outputs, adapted.outputs,
      )
  }

  defaulted = @unwired_inputs.map(input => input.port)
  Signature {
    inputs: try outer_types(:input, operation.inputs, @bindings, @inputs, defaulted),
    outputs: try outer_types(:output, operation.outputs, @bindings, @outputs, @unwired_outputs),
  }
}

// Returns the type at the far end of each wire, seen from the operation.
fn outer_types(
  side: Side,
  ports: [Type],
  bindings: Bindings,
  wires: [Wire],
  unwired: [Size],
) -> List<Type>? {
  claim if result is some(outer) { connects(side, ports, bindings, wires, unwired, outer) }

  if not names_each_port_once(wires, unwired, ports.size) { return none }

  var types = List<Type>()
  for at, wire in wires {
    invariant types.size == at

    // Each wire so far joins its port to the type that was pushed for it.
    invariant every i in 0..at {
      joins(side, ports[wires[i].port], bindings, wires[i].steps, types[i])
    }

    inner = try ports[wire.port].substitute(bindings)
    types.push(try match side {
      :input => type_before(wire.steps, inner)
      :output => type_after(wire.steps, inner)
    })
  }

  types
}

fn names_each_port_once(wires: [Wire], unwired: [Size], port_count: Size) -> Bool {
  claim if result { is_one_to_one(wires, unwired, port_count) }

  if wires.size + unwired.size != port_count { return false }
  ports = wires.map(wire => wire.port) + unwired
  var is_named = List.filled(port_count, false)
  for port in ports {
    if port >= port_count or is_named[port] { return false }
    is_named[port] = true
  }

  true
}

fn type_before(steps: [Step], take last: Type) -> Type? {
  claim if result is some(first) { carries(steps, first, old last) }

  var current = last
  for step in reverse steps {
    if (try step.target()) != current { return none }
    current = try step.source()
  }

  current
}

fn type_after(steps: [Step], take first: Type) -> Type? {
  claim if result is some(last) { carries(steps, old first, last) }

  var current = first
  for step in steps {
    if (try step.source()) != current { return none }
    current = try step.target()
  }

  current
}

// The declared costs of all of its conversions, added up.
internal spec fn Adaptation.total_cost(self) -> Int { wiring_cost(@inputs) + wiring_cost(@outputs) }

pub spec fn wiring_cost(wires: [Wire]) -> Int {
  wires.sum(wire => wire.steps.sum(step => Int(step.conversion.cost)))
}

// Whether each port of one side is either unwired or has its own outer type, all under the same
// bindings.
pub spec fn connects(
  side: Side,
  ports: [Type],
  bindings: Bindings,
  wires: [Wire],
  unwired: [Size],
  outer: [Type],
) -> Bool {
  is_one_to_one(wires, unwired, ports.size)
    and outer.size == wires.size
    and every i in 0..wires.size {
      joins(side, ports[wires[i].port], bindings, wires[i].steps, outer[i])
    }
}

spec fn is_one_to_one(wires: [Wire], unwired: [Size], port_count: Int) -> Bool {
  ports = wires.map(wire => wire.port) + unwired
  ports.size == port_count and every j in 0..ports.size {
    ports[j] < port_count and every i in 0..j { ports[i] != ports[j] }
  }
}

// A value goes from the outer type to an input, or from an output to the outer type.
spec fn joins(side: Side, port: Type, bindings: Bindings, steps: [Step], outer: Type) -> Bool {
  port.substitute(bindings) is some(inner)
    and if side == :input { carries(steps, outer, inner) } else { carries(steps, inner, outer) }
}

// Whether each step takes just what the one before it gives, from the first type to the last.
spec fn carries(steps: [Step], first: Type, last: Type) -> Bool {
  if steps.size == 0 { return first == last }
  steps[0].source() == first
    and steps[steps.size - 1].target() == last
    and every i in 1..steps.size {
      steps[i - 1].target() is some(between) and steps[i].source() == between
    }
}
