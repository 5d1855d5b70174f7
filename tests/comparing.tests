// Compares the search with two slow ones, on random worlds.
//
// The one in model.tests knows only small types, so each match has to be sound, and no worse than
// the model's. The one in reference.tests has no such limit, so the results have to be the same.
import random
import sigsearch { Kind, Limits, Match, Signature, Type, Wire }
import ./batches { Batch, draw }
import ./model
import ./reference
import ./worlds { World, replaced, replaced_in, search, wide_world }

// Sends a type down a wire, and returns what comes out.
fn carried(world: World, wire: Wire, start: Type) -> Type {
  expect wire.steps.size <= world.limits.max_chain
  var current = start
  for step in wire.steps {
    expect world.conversions.has(step.conversion)
    expect replaced(step.conversion.source, step.bindings) == current
    current = replaced(step.conversion.target, step.bindings)
  }

  current
}

fn expect_no_swap(wires: [Wire], values: [Type], ports: [Type]) {
  for later, second in wires {
    for earlier, first in wires[..later] {
      if values[earlier] == values[later] or ports[first.port] == ports[second.port] {
        expect first.port < second.port
      }
    }
  }
}

// Checks that a match gives the query with nothing swapped, and returns its price.
fn verified_price(world: World, found: Match) -> reference.Price {
  expect found.signature == world.operations[found.id] and found.name == "operation {found.id}"
  expect found.is_favorite == world.favorites.has(found.id)
  bound = replaced_in(found.signature, found.adaptation.bindings)
  (inputs, outputs) = (found.adaptation.inputs, found.adaptation.outputs)
  for position, wire in inputs {
    expect carried(world, wire, world.query.inputs[position]) == bound.inputs[wire.port]
  }

  for position, wire in outputs {
    expect carried(world, wire, bound.outputs[wire.port]) == world.query.outputs[position]
  }

  expect_no_swap(inputs, world.query.inputs, bound.inputs)
  expect_no_swap(outputs, world.query.outputs, bound.outputs)

  input_order = inputs.map(wire => Int(wire.port))
  output_order = outputs.map(wire => Int(wire.port))
  expect inputs.size == world.query.inputs.size and outputs.size == world.query.outputs.size
  for input in found.adaptation.unwired_inputs {
    expect world.defaults_of(found.id).get(input.port) == input.default
  }

  defaulted = found.adaptation.unwired_inputs.map(input => Int(input.port))
  unused = found.adaptation.unwired_outputs.map(port => Int(port))
  expect defaulted.is_sorted() and unused.is_sorted()
  expect (input_order + defaulted).sorted() == List.filled_by(bound.inputs.size, port => Int(port))
  expect (output_order + unused).sorted() == List.filled_by(bound.outputs.size, port => Int(port))
  unwired = defaulted + unused.map(port => bound.inputs.size + port)
  expect unwired.size <= (world.limits.max_unwired else unwired.size)
  expect unused.is_empty() or not outputs.is_empty()

  steps = (inputs + outputs).flat_map(wire => copy wire.steps)
  cost = steps.sum(step => Int(step.conversion.cost))
  expect found.cost() == cost <= (world.limits.max_cost else cost)
  (
    cost,
    steps.size,
    not input_order.is_sorted() or not output_order.is_sorted(),
    unwired.sum(port => reference.unwired_weight(port)),
  )
}

fn is_renaming(operation: Signature, query: Signature) -> Bool {
  swapped = Map.of_pairs([(Text("a"), Type.variable("b")), (Text("b"), Type.variable("a"))])
  operation == query or replaced_in(operation, swapped) == query
}

test "every match is sound, none is missed or dearer than it need be, and the best come first" (
  seed: u64,
) {
  set_time_limit(120s)
  var rng = random.new(seed)
  all_bindings = model.small_bindings()
  mix = [
    Batch { count: 10, family: :random },
    Batch { count: 3, family: :random, spare_ports: true },
  ]
  for world in draw(edit rng, mix) {
    matches = search(world)
    ranks = matches.map(found => {
      (cost, conversions, is_reordered, _) = verified_price(world, found)
      (
        cost,
        conversions,
        reference.ports(found.signature).size,
        is_reordered,
        not is_renaming(found.signature, world.query),
      )
    })

    expect ranks.is_sorted()
    expect Set.of(matches.map(found => found.id)).size == matches.size
    expect matches.all(
      found => (found.kind() == :exact) == is_renaming(found.signature, world.query)
    )
    for id, best in model.best_fits(world, all_bindings) {
      fit = best else continue
      expect matches.find_where(found => found.id == id) is some(at)
        and (ranks[at].0, ranks[at].1, ranks[at].3) <= fit
    }

    world_with_two = World { ..world, limits: Limits { ..world.limits, max_results: 2 } }
    expect search(world_with_two) == matches.first_items(2)
  }
}

fn expect_same_as_reference(world: World) {
  matches = search(world)
  expect matches.map(found => (found.id, verified_price(world, found)))
    == reference.ranked_prices(world)
  for found in matches {
    (_, conversions, is_reordered, unwired) = verified_price(world, found)
    expect found.kind() == kind_of(
      conversions > 0,
      unwired > 0,
      is_reordered,
      reference.is_exact(found.signature, world.query),
    )
    expect found.adaptation.bindings.keys() == reference.variables(reference.ports(found.signature))
  }

  for max_results in 0..matches.size {
    expect search(World { ..world, limits: Limits { ..world.limits, max_results } })
      == matches[..max_results]
  }
}

// With spare ports and longer chains, the reference can take minutes.
fn with_short_chains(take world: World) -> World {
  world.limits.max_chain = min(world.limits.max_chain, 2)
  world
}

table kind_of(is_converted: Bool, is_trimmed: Bool, is_reordered: Bool, is_exact: Bool) -> Kind {
  true | _    | _    | _    => :converted
  _    | true | _    | _    => :trimmed
  _    | _    | true | _    => :reordered
  _    | _    | _    | true => :exact
  _    | _    | _    | _    => :specialized
}

test "the matches, their prices and their order are the reference's, at every max_results" (
  seed: u64,
) {
  set_time_limit(120s)
  var rng = random.new(seed)
  mix = [Batch { count: 5, family: :random }, Batch { count: 5, family: :rich }]
  for world in draw(edit rng, mix) { expect_same_as_reference(world) }
}

test "with spare ports, the matches and the ports that they wire are the reference's" (seed: u64) {
  set_time_limit(120s)
  var rng = random.new(seed)
  mix = [
    Batch { count: 5, family: :random, spare_ports: true },
    Batch { count: 5, family: :rich, spare_ports: true },
  ]
  for world in draw(edit rng, mix) { expect_same_as_reference(with_short_chains(world)) }
}

test "when many ports share a few variables, the matches and wired ports are the reference's" (
  seed: u64,
) {
  set_time_limit(120s)
  var rng = random.new(seed)
  mix = [Batch { count: 10, family: :crowded, spare_ports: true }]
  for world in draw(edit rng, mix) { expect_same_as_reference(world) }
}

test "nothing is swapped when many values of a few types are converted to a few others" (
  seed: u64,
) {
  var rng = random.new(seed)
  for _ in 0..5 {
    world = wide_world(edit rng)
    matches = search(world)
    expect matches.size == world.operations.size
    for found in matches { _ = verified_price(world, found) }
  }
}

test "with favorites, the order is the reference's" (seed: u64) {
  set_time_limit(120s)
  var rng = random.new(seed)
  mix = [
    Batch { count: 2, family: :random, favorites: true },
    Batch { count: 2, family: :rich, favorites: true },
    Batch { count: 1, family: :random, spare_ports: true, favorites: true },
    Batch { count: 1, family: :rich, spare_ports: true, favorites: true },
  ]
  for world in draw(edit rng, mix) { expect_same_as_reference(with_short_chains(world)) }
}
