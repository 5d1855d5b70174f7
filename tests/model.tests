// Compares the search with two slow ones.
//
// The model here tries every binding, choice of ports and chain of conversions, and so needs no
// unification. Types are endless, so it binds variables only to small ones, and the search may beat
// it. Its test therefore asks that each match is sound, and that none is worse than the model's.
//
// The search in reference.tests has no such limit, so the results have to be just the same.
import random
import sigsearch { Bindings, Kind, Limits, Match, Signature, Type, Wire, parse_type }
import ./batches { Batch, draw, draw_half_starved }
import ./reference
import ./rich_worlds { rich_world }
import ./worlds { World, random_world, replaced, replaced_in, search, wide_world, with_spare_ports }

// A cost and a number of conversions.
type Price = (Int, Int)

// A conversion between two types that have nothing left to bind.
data Edge { start: Type, end: Type, cost: Int }

fn small_bindings() -> List<Bindings> {
  leaves = ["A", "B", "'a", "'b"].map(text => parse_type(text))
  types = leaves
    + leaves.map(leaf => Type.named("List", [leaf]))
    + ["List<List<A>>", "Pair<A, A>", "Pair<A, B>", "Pair<B, A>", "Pair<B, B>"].map(
      text => parse_type(text)
    )
  types.flat_map(a => types.map(b => Map.of_pairs([(Text("a"), a), (Text("b"), b)])))
}

// The least price of each type that's at most `max_chain` edges from the start.
fn prices(start: Type, edges: [Edge], max_chain: Size) -> Map<Type, Price> {
  var reached: Map<Type, Price> = Map.of_pairs([(start, (0, 0))])
  for _ in 0..max_chain {
    before = copy reached
    for edge in edges {
      (cost, count) = before.get(edge.start) else continue
      price = (cost + edge.cost, count + 1)
      if price < (reached.get(edge.end) else (Int.max_value(), 0)) { reached[edge.end] = price }
    }
  }

  reached
}

// Every way to pick that many different ports, one after another.
fn orders(count: Size, port_count: Size) -> List<List<Int>> {
  ports = List.filled_by(port_count, port => Int(port))
  var picks: List<List<Int>> = [[]]
  for _ in 0..count {
    picks =
      picks.flat_map(order => ports.filter(port => not order.has(port)).map(port => order + [port]))
  }

  picks
}

// The least price of wiring one side by one of these orders, and whether that's a reordering.
fn side_price(
  ports: [Type],
  allowed: [List<Int>],
  reachable: [Map<Type, Price>],
) -> (Int, Int, Bool)? {
  if not reachable.all(types => ports.any(port => types.has(port))) { return none }
  allowed
    .filter_map(order => {
      var cost = 0, count = 0
      for position, port in order {
        price = try reachable[position].get(ports[port])
        cost += price.0
        count += price.1
      }

      (cost, count, not order.is_sorted())
    })
    .min()
}

// The least price of each operation, and whether that takes a reordering.
fn best_prices(world: World, all_bindings: [Bindings]) -> List<(Int, Int, Bool)?> {
  forward = Set.of(world.conversions.flat_map(conversion => all_bindings.map(bindings => Edge {
    start: replaced(conversion.source, bindings),
    end: replaced(conversion.target, bindings),
    cost: conversion.cost,
  }))).keys()

  backward = forward.map(edge => Edge { start: edge.end, end: edge.start, cost: edge.cost })
  from_inputs = world.query.inputs.map(tree => prices(tree, forward, world.limits.max_chain))
  to_outputs = world.query.outputs.map(tree => prices(tree, backward, world.limits.max_chain))
  List.filled_by(world.operations.size, id => {
    if not world.is_candidate(id) { return none }
    operation = world.operations[id]
    required = List
      .filled_by(operation.inputs.size, port => Int(port))
      .filter(port => not world.defaults_of(id).has(port))
    input_orders = orders(from_inputs.size, operation.inputs.size)
      .filter(order => required.all(port => order.has(port)))
    output_orders = orders(to_outputs.size, operation.outputs.size)
    all_bindings
      .filter_map(bindings => {
        bound = replaced_in(operation, bindings)
        inputs = try side_price(bound.inputs, input_orders, from_inputs)
        outputs = try side_price(bound.outputs, output_orders, to_outputs)
        cost = inputs.0 + outputs.0
        if cost > (world.limits.max_cost else cost) { return none }
        some((cost, inputs.1 + outputs.1, inputs.2 or outputs.2))
      })
      .min()
  })
}

// Sends a type down a wire, and returns what comes out.
fn carried(world: World, wire: Wire, start: Type) -> Type {
  expect wire.steps.size <= world.limits.max_chain
  var current = start
  for step in wire.steps {
    expect world.conversions.has(step.conversion)
    expect replaced(step.conversion.source, step.bindings) == current
    current = replaced(step.conversion.target, step.bindings)
  }

  current
}

fn expect_no_swap(wires: [Wire], values: [Type], ports: [Type]) {
  for later, second in wires {
    for earlier, first in wires[..later] {
      if values[earlier] == values[later] or ports[first.port] == ports[second.port] {
        expect first.port < second.port
      }
    }
  }
}

// Checks that a match gives the query with nothing swapped, and returns its price.
fn verified_price(world: World, found: Match) -> reference.Price {
  expect found.signature == world.operations[found.id] and found.name == "operation {found.id}"
  expect found.is_favorite == world.favorites.has(found.id)
  bound = replaced_in(found.signature, found.adaptation.bindings)
  (inputs, outputs) = (found.adaptation.inputs, found.adaptation.outputs)
  for position, wire in inputs {
    expect carried(world, wire, world.query.inputs[position]) == bound.inputs[wire.port]
  }

  for position, wire in outputs {
    expect carried(world, wire, bound.outputs[wire.port]) == world.query.outputs[position]
  }

  expect_no_swap(inputs, world.query.inputs, bound.inputs)
  expect_no_swap(outputs, world.query.outputs, bound.outputs)

  input_order = inputs.map(wire => Int(wire.port))
  output_order = outputs.map(wire => Int(wire.port))
  expect inputs.size == world.query.inputs.size and outputs.size == world.query.outputs.size
  for input in found.adaptation.unwired_inputs {
    expect world.defaults_of(found.id).get(input.port) == input.default
  }

  defaulted = found.adaptation.unwired_inputs.map(input => Int(input.port))
  unused = found.adaptation.unwired_outputs.map(port => Int(port))
  expect defaulted.is_sorted() and unused.is_sorted()
  expect (input_order + defaulted).sorted() == List.filled_by(bound.inputs.size, port => Int(port))
  expect (output_order + unused).sorted() == List.filled_by(bound.outputs.size, port => Int(port))
  unwired = defaulted + unused.map(port => bound.inputs.size + port)
  expect unwired.size <= (world.limits.max_unwired else unwired.size)
  expect unused.is_empty() or not outputs.is_empty()

  steps = (inputs + outputs).flat_map(wire => copy wire.steps)
  cost = steps.sum(step => Int(step.conversion.cost))
  expect found.cost() == cost <= (world.limits.max_cost else cost)
  (
    cost,
    steps.size,
    not input_order.is_sorted() or not output_order.is_sorted(),
    unwired.sum(port => reference.unwired_weight(port)),
  )
}

fn is_renaming(operation: Signature, query: Signature) -> Bool {
  swapped = Map.of_pairs([(Text("a"), Type.variable("b")), (Text("b"), Type.variable("a"))])
  operation == query or replaced_in(operation, swapped) == query
}

test "every match is sound, none is missed or dearer than it need be, and the best come first" (
  seed: u64,
) {
  set_time_limit(120s)
  var rng = random.new(seed)
  all_bindings = small_bindings()
  mix = [
    Batch { count: 10, family: :random },
    Batch { count: 3, family: :random, spare_ports: true },
  ]
  for world in draw(edit rng, mix) {
    matches = search(world)
    ranks = matches.map(found => {
      (cost, conversions, is_reordered, _) = verified_price(world, found)
      (
        cost,
        conversions,
        reference.ports(found.signature).size,
        is_reordered,
        not is_renaming(found.signature, world.query),
      )
    })

    expect ranks.is_sorted()
    expect Set.of(matches.map(found => found.id)).size == matches.size
    expect matches.all(
      found => (found.kind() == :exact) == is_renaming(found.signature, world.query)
    )
    for id, best in best_prices(world, all_bindings) {
      price = best else continue
      expect matches.find_where(found => found.id == id) is some(at)
        and (ranks[at].0, ranks[at].1, ranks[at].3) <= price
    }

    world_with_two = World { ..world, limits: Limits { ..world.limits, max_results: 2 } }
    expect search(world_with_two) == matches.first_items(2)
  }
}

fn expect_same_as_reference(world: World) {
  matches = search(world)
  expect matches.map(found => (found.id, verified_price(world, found)))
    == reference.ranked_prices(world)
  for found in matches {
    (_, conversions, is_reordered, unwired) = verified_price(world, found)
    expect found.kind() == kind_of(
      conversions > 0,
      unwired > 0,
      is_reordered,
      reference.is_exact(found.signature, world.query),
    )
    expect found.adaptation.bindings.keys() == reference.variables(reference.ports(found.signature))
  }

  for max_results in 0..matches.size {
    expect search(World { ..world, limits: Limits { ..world.limits, max_results } })
      == matches[..max_results]
  }
}

// With spare ports and longer chains, the reference can take minutes.
fn with_short_chains(take world: World) -> World {
  world.limits.max_chain = min(world.limits.max_chain, 2)
  world
}

table kind_of(is_converted: Bool, is_trimmed: Bool, is_reordered: Bool, is_exact: Bool) -> Kind {
  true | _    | _    | _    => :converted
  _    | true | _    | _    => :trimmed
  _    | _    | true | _    => :reordered
  _    | _    | _    | true => :exact
  _    | _    | _    | _    => :specialized
}

test "the matches, their prices and their order are the reference's, at every max_results" (
  seed: u64,
) {
  set_time_limit(120s)
  var rng = random.new(seed)
  mix = [Batch { count: 5, family: :random }, Batch { count: 5, family: :rich }]
  for world in draw(edit rng, mix) { expect_same_as_reference(world) }
}

test "with spare ports, so are the ports that are wired" (seed: u64) {
  set_time_limit(120s)
  var rng = random.new(seed)
  mix = [
    Batch { count: 5, family: :random, spare_ports: true },
    Batch { count: 5, family: :rich, spare_ports: true },
  ]
  for world in draw(edit rng, mix) { expect_same_as_reference(with_short_chains(world)) }
}

test "and so are they when many ports share a few variables" (seed: u64) {
  set_time_limit(120s)
  var rng = random.new(seed)
  mix = [Batch { count: 10, family: :crowded, spare_ports: true }]
  for world in draw(edit rng, mix) { expect_same_as_reference(world) }
}

test "nothing is swapped when many values of a few types are converted to a few others" (
  seed: u64,
) {
  var rng = random.new(seed)
  for _ in 0..5 {
    world = wide_world(edit rng)
    matches = search(world)
    expect matches.size == world.operations.size
    for found in matches { _ = verified_price(world, found) }
  }
}

test "with favorites, the order is still the reference's" (seed: u64) {
  set_time_limit(120s)
  var rng = random.new(seed)
  mix = [
    Batch { count: 2, family: :random, favorites: true },
    Batch { count: 2, family: :rich, favorites: true },
    Batch { count: 1, family: :random, spare_ports: true, favorites: true },
    Batch { count: 1, family: :rich, spare_ports: true, favorites: true },
  ]
  for world in draw(edit rng, mix) { expect_same_as_reference(with_short_chains(world)) }
}

test "with max_unwired at 0, defaults change nothing, even when steps run out" (seed: u64) {
  var rng = random.new(seed)
  var drawn = draw_half_starved(edit rng, [Batch { count: 20, family: :rich, spare_ports: true }])
  for edit world in drawn {
    world.limits.max_unwired = 0
    expect worlds.outcome(world) == worlds.outcome(World { ..world, defaults: Map() })
  }
}

test "spare ports give plenty of trimmed matches, and of converted and generic ones" {
  var rng = random.new(1)
  plain = List.filled_by(500, _ => rich_world(edit rng))
  matches = plain
    .flat_map(world => search(with_spare_ports(edit rng, world)))
    .filter(
      found => found.adaptation.unwired_inputs.size > 0
        and found.adaptation.unwired_outputs.size > 0
    )
  expect matches.count(found => found.kind() == :trimmed) >= 100
  expect matches.count(found => found.kind() == :converted) >= 100
  expect matches.count(found => found.adaptation.bindings.size > 2) >= 100
}

test "the rich worlds have plenty of misses, of each kind of match, and of hard matches" {
  var rng = random.new(1)
  matches = List.filled_by(500, _ => search(rich_world(edit rng))).join([])
  expect matches.size < 500 * 12 * 3 / 4
  expect Kind.all.all(
    kind => kind == :trimmed or matches.count(found => found.kind() == kind) >= 100
  )
  expect matches.count(found => found.adaptation.bindings.size > 2) >= 100
  expect matches.count(found => found.adaptation.inputs.any(wire => wire.steps.size > 1)) >= 30
}

test "the random worlds have plenty of each kind of match" {
  var rng = random.new(1), counts = Map<Kind, Int>()
  for _ in 0..1000 {
    for found in search(random_world(edit rng)) { counts.increment(found.kind()) }
  }

  expect Kind.all.all(kind => kind == :trimmed or (counts.get(kind) else 0) >= 100)
}
