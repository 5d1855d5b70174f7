// A slow search that tries every binding, choice of ports and chain of conversions, and so needs no
// unification. Types are endless, so it binds variables only to small ones, and the real search may
// beat it. comparing.tests checks the real search against it.
import sigsearch { Bindings, Type, parse_type }
import ./worlds { World, replaced, replaced_in }

// How far one type is from another, as a cost and a number of conversions.
type Distance = (Int, Int)

// The total distance along some wires, and whether they're out of order.
pub type Fit = (Int, Int, Bool)

// A conversion between two types that have nothing left to bind.
data Edge { start: Type, end: Type, cost: Int }

pub fn small_bindings() -> List<Bindings> {
  leaves = ["A", "B", "'a", "'b"].map(text => parse_type(text))
  types = leaves
    + leaves.map(leaf => Type.named("List", [leaf]))
    + ["List<List<A>>", "Pair<A, A>", "Pair<A, B>", "Pair<B, A>", "Pair<B, B>"].map(
      text => parse_type(text)
    )
  types.flat_map(a => types.map(b => Map.of_pairs([(Text("a"), a), (Text("b"), b)])))
}

// The least distance to each type that's at most `max_chain` edges from the start.
fn distances(start: Type, edges: [Edge], max_chain: Size) -> Map<Type, Distance> {
  var reached: Map<Type, Distance> = Map.of_pairs([(start, (0, 0))])
  for _ in 0..max_chain {
    before = copy reached
    for edge in edges {
      (cost, count) = before.get(edge.start) else continue
      distance = (cost + edge.cost, count + 1)
      if distance < (reached.get(edge.end) else (Int.max_value(), 0)) {
        reached[edge.end] = distance
      }
    }
  }

  reached
}

// Every way to pick that many different ports, one after another.
fn orders(count: Size, port_count: Size) -> List<List<Int>> {
  ports = List.filled_by(port_count, port => Int(port))
  var picks: List<List<Int>> = [[]]
  for _ in 0..count {
    picks =
      picks.flat_map(order => ports.filter(port => not order.has(port)).map(port => order + [port]))
  }

  picks
}

// The best way to wire one side by one of these orders.
fn best_side(ports: [Type], allowed: [List<Int>], reachable: [Map<Type, Distance>]) -> Fit? {
  if not reachable.all(types => ports.any(port => types.has(port))) { return none }
  allowed
    .filter_map(order => {
      var cost = 0, count = 0
      for position, port in order {
        distance = try reachable[position].get(ports[port])
        cost += distance.0
        count += distance.1
      }

      (cost, count, not order.is_sorted())
    })
    .min()
}

// The best way to wire each operation, by its id.
pub fn best_fits(world: World, all_bindings: [Bindings]) -> List<Fit?> {
  forward = Set.of(world.conversions.flat_map(conversion => all_bindings.map(bindings => Edge {
    start: replaced(conversion.source, bindings),
    end: replaced(conversion.target, bindings),
    cost: conversion.cost,
  }))).keys()

  backward = forward.map(edge => Edge { start: edge.end, end: edge.start, cost: edge.cost })
  from_inputs = world.query.inputs.map(tree => distances(tree, forward, world.limits.max_chain))
  to_outputs = world.query.outputs.map(tree => distances(tree, backward, world.limits.max_chain))
  List.filled_by(world.operations.size, id => {
    if not world.is_candidate(id) { return none }
    operation = world.operations[id]
    required = List
      .filled_by(operation.inputs.size, port => Int(port))
      .filter(port => not world.defaults_of(id).has(port))
    input_orders = orders(from_inputs.size, operation.inputs.size)
      .filter(order => required.all(port => order.has(port)))
    output_orders = orders(to_outputs.size, operation.outputs.size)
    all_bindings
      .filter_map(bindings => {
        bound = replaced_in(operation, bindings)
        inputs = try best_side(bound.inputs, input_orders, from_inputs)
        outputs = try best_side(bound.outputs, output_orders, to_outputs)
        cost = inputs.0 + outputs.0
        if cost > (world.limits.max_cost else cost) { return none }
        some((cost, inputs.1 + outputs.1, inputs.2 or outputs.2))
      })
      .min()
  })
}
