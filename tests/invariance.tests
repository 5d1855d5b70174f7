import random
import sigsearch { Bindings, Catalog, Conversion, Limits, Match, Step, Type, Wire }
import ./batches { Batch, draw, draw_half_starved }
import ./rich_worlds { rich_world, variable_names }
import ./worlds { World, outcome, replaced, replaced_in, search, with_favorites }

// Gives the variables new names, which may be each other's or a type's.
fn random_renaming(edit rng: random.Rng) -> Bindings {
  var names: List<Text> = variable_names + ["A", "List", "_", ""]
  rng.shuffle(edit names)
  Map.of_pairs(
    List.filled_by(variable_names.size, i => (variable_names[i], Type.variable(names[i])))
  )
}

// A separate renaming for the query, for each operation, and for each conversion by its name.
data Renamings { query: Bindings, operations: List<Bindings>, conversions: Map<Text, Bindings> }

fn Renamings.conversion(self, conversion: Conversion) -> Conversion {
  renaming = @conversions.get(conversion.name) else panic("each conversion has a renaming")
  Conversion {
    ..conversion,
    source: replaced(conversion.source, renaming),
    target: replaced(conversion.target, renaming),
  }
}

fn Renamings.world(self, world: World) -> World {
  World {
    operations: List.filled_by(
      world.operations.size,
      id => replaced_in(world.operations[id], @operations[id]),
    ),
    conversions: world.conversions.map(conversion => @conversion(conversion)),
    query: replaced_in(world.query, @query),
    defaults: world.defaults,
    favorites: world.favorites,
    limits: world.limits,
  }
}

// The keys are an operation's or a conversion's variables, and the values are in the query's.
fn Renamings.bindings(self, bindings: Bindings, own: Bindings) -> Bindings {
  Map.of_pairs(bindings.map((name, bound) => {
    :variable(new_name) = replaced(:variable(name), own) else panic("a renaming gives a variable")
    (new_name, replaced(bound, @query))
  }))
}

fn Renamings.wire(self, wire: Wire) -> Wire {
  steps = wire.steps.map(step => {
    own = @conversions.get(step.conversion.name) else panic("each conversion has a renaming")
    Step { conversion: @conversion(step.conversion), bindings: @bindings(step.bindings, own) }
  })

  Wire { port: wire.port, steps }
}

fn Renamings.found(self, found: Match) -> Match {
  var renamed = Match { ..found, signature: replaced_in(found.signature, @operations[found.id]) }
  renamed.adaptation.bindings = @bindings(found.adaptation.bindings, @operations[found.id])
  renamed.adaptation.inputs = found.adaptation.inputs.map(wire => @wire(wire))
  renamed.adaptation.outputs = found.adaptation.outputs.map(wire => @wire(wire))
  renamed
}

test "renaming variables changes only their names in the results, even when steps run out" (
  seed: u64,
) {
  var rng = random.new(seed)
  mix = [
    Batch { count: 20, family: :random },
    Batch { count: 20, family: :rich },
    Batch { count: 20, family: :random, spare_ports: true },
    Batch { count: 20, family: :rich, spare_ports: true },
    Batch { count: 10, family: :random, spare_ports: true, favorites: true },
  ]
  for world in draw_half_starved(edit rng, mix) {
    renamings = Renamings {
      query: random_renaming(edit rng),
      operations: world.operations.map(_ => random_renaming(edit rng)),
      conversions: Map.of(
        world.conversions,
        conversion => (conversion.name, random_renaming(edit rng)),
      ),
    }

    (matches, undecided) = outcome(world)
    expect outcome(renamings.world(world))
      == (matches.map(found => renamings.found(found)), undecided)
  }
}

fn expect_no_silent_loss(edit rng: random.Rng, world: World) {
  whole = search(world)
  for max_results in [world.limits.max_results, rng.below(4)] {
    limits = Limits { ..world.limits, max_results, max_steps: rng.below(300) }
    (matches, undecided) = outcome(World { ..world, limits })
    expect matches == whole.filter(found => not undecided.has(found.id)).first_items(max_results)
  }
}

test "running out of steps changes no match, and loses none without saying so" (seed: u64) {
  var rng = random.new(seed)
  mix = [
    Batch { count: 20, family: :random },
    Batch { count: 20, family: :rich },
    Batch { count: 20, family: :random, spare_ports: true },
    Batch { count: 20, family: :rich, spare_ports: true },
  ]
  for world in draw(edit rng, mix) { expect_no_silent_loss(edit rng, world) }
}

test "running out of steps loses no favorite without saying so, even among free conversions" (
  seed: u64,
) {
  var rng = random.new(seed)
  mix = [
    Batch { count: 20, family: :random, favorites: true },
    Batch { count: 20, family: :rich, favorites: true },
  ]
  var drawn = draw(edit rng, mix)
  for edit world in drawn {
    for edit conversion in world.conversions {
      if rng.below(2) == 0 { conversion.cost = 0 }
    }

    expect_no_silent_loss(edit rng, world)
  }
}

test "favorites change neither what fits nor how it's adapted, even when steps run out" (
  seed: u64,
) {
  var rng = random.new(seed)
  mix = [
    Batch { count: 10, family: :random },
    Batch { count: 10, family: :rich },
    Batch { count: 10, family: :random, spare_ports: true },
    Batch { count: 10, family: :rich, spare_ports: true },
  ]
  for world in draw_half_starved(edit rng, mix) {
    (before, undecided_before) = outcome(world)
    (after, undecided_after) = outcome(with_favorites(edit rng, world))
    expect undecided_after == undecided_before
    expect Map.of(after, found => (found.id, found.adaptation))
      == Map.of(before, found => (found.id, found.adaptation))
  }
}

test "with max_unwired at 0, defaults change nothing, even when steps run out" (seed: u64) {
  var rng = random.new(seed)
  var drawn = draw_half_starved(edit rng, [Batch { count: 20, family: :rich, spare_ports: true }])
  for edit world in drawn {
    world.limits.max_unwired = 0
    expect outcome(world) == outcome(World { ..world, defaults: Map() })
  }
}

test "a catalog gives the same matches however its operations and conversions were interleaved" (
  seed: u64,
) {
  var rng = random.new(seed), catalog = Catalog.new()
  world = rich_world(edit rng)
  var so_far = World { ..world, operations: [], conversions: [] }
  for id, signature in world.operations {
    if world.conversions.get(id) is some(conversion) {
      catalog.add_conversion(conversion.name, conversion.source, conversion.target, conversion.cost)
      so_far.conversions.push(conversion)
    }

    expect catalog.add("operation {id}", signature) == id
    so_far.operations.push(signature)
    expect catalog.search(world.query, world.limits) == search(so_far)
  }
}
