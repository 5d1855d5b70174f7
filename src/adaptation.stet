// How to wire an operation so that it has another signature, and what signature that gives.
import ./types { Bindings, Signature, Type }

pub type Cost = u32

// A declared way to turn one type into another. It may be generic, as from 'a to List<'a>.
pub data Conversion { name: Text, source: Type, target: Type, cost: Cost }

// One use of a conversion, with a type for each of the conversion's own variables.
pub data Step { conversion: Conversion, bindings: Bindings }

// Connects one of the query's inputs or outputs to the operation's input or output number `port`,
// counted from 0. The steps are in the order that a value goes through them.
pub data Wire { port: Size, steps: List<Step> = [] }

// Binds the operation's variables, and has a wire for each of the query's inputs and outputs, in
// the query's order.
pub data Adaptation { bindings: Bindings, inputs: List<Wire>, outputs: List<Wire> }

pub type Side = input | output

// The type that this step takes, or none if a variable has no binding.
pub fn Step.source(self) -> Type? { @conversion.source.substitute(@bindings) }

// The type that this step gives, or none if a variable has no binding.
pub fn Step.target(self) -> Type? { @conversion.target.substitute(@bindings) }

// Returns the signature that an operation has once it's adapted. Returns none if a variable has no
// binding, a port has no wire or several, or a wire joins two types that differ.
pub fn Adaptation.apply(self, operation: Signature) -> Signature? {
  Signature {
    inputs: try outer_types(:input, operation.inputs, @bindings, @inputs),
    outputs: try outer_types(:output, operation.outputs, @bindings, @outputs),
  }
}

// Returns the type at the far end of each wire, seen from the operation.
fn outer_types(side: Side, ports: [Type], bindings: Bindings, wires: [Wire]) -> List<Type>? {
  if not wires_each_port_once(wires, ports.size) { return none }

  var types = List<Type>()
  for wire in wires {
    inner = try ports[wire.port].substitute(bindings)
    types.push(try match side {
      :input => type_before(wire.steps, inner)
      :output => type_after(wire.steps, inner)
    })
  }

  types
}

fn wires_each_port_once(wires: [Wire], port_count: Size) -> Bool {
  var is_wired = List.filled(port_count, false)
  for wire in wires {
    if wire.port >= port_count or is_wired[wire.port] { return false }
    is_wired[wire.port] = true
  }

  wires.size == port_count
}

fn type_before(steps: [Step], take last: Type) -> Type? {
  var current = last
  for step in reverse steps {
    if (try step.target()) != current { return none }
    current = try step.source()
  }

  current
}

fn type_after(steps: [Step], take first: Type) -> Type? {
  var current = first
  for step in steps {
    if (try step.source()) != current { return none }
    current = try step.target()
  }

  current
}
