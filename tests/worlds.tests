// Small random catalogs and queries. They have few names, so that many operations fit.
import random
import sigsearch { Catalog, Conversion, Defaults, Limits, Match, Signature, Type, Unfinished }

pub data World {
  operations: List<Signature>,
  defaults: Map<Size, Defaults> = Map(),  // By the operation's id.
  favorites: List<Size> = [],
  conversions: List<Conversion>,
  query: Signature,
  limits: Limits,
}

// Everything uses these two names for its variables, so any mix-up between scopes would show.
const variable_names: List<Text> = ["a", "b"]

pub fn random_world(edit rng: random.Rng) -> World {
  inputs = rng.below(4)
  outputs = rng.below(3)
  World {
    operations: List.filled_by(
      8,
      _ => random_signature(edit rng, inputs, outputs, variable_odds: 5),
    ),
    conversions: List.filled_by(rng.below(7), i => Conversion {
      name: "conversion {i}",
      source: random_type(edit rng, depth: 1, variable_odds: 3),
      target: random_type(edit rng, depth: 1, variable_odds: 3),
      cost: u32(rng.below(4)),
    }),
    query: random_signature(edit rng, inputs, outputs, variable_odds: 2),
    limits: Limits {
      max_chain: rng.below(4),
      max_cost: if rng.below(3) == 0 { some(rng.below(6)) } else { none },
    },
  }
}

fn random_signature(
  edit rng: random.Rng,
  inputs: Size,
  outputs: Size,
  variable_odds: Int,
) -> Signature {
  Signature {
    inputs: List.filled_by(inputs, _ => random_type(edit rng, 2, variable_odds)),
    outputs: List.filled_by(outputs, _ => random_type(edit rng, 2, variable_odds)),
  }
}

// A leaf is a variable `variable_odds` times in ten.
fn random_type(edit rng: random.Rng, depth: Int, variable_odds: Int) -> Type {
  if depth > 0 and rng.below(4) == 0 {
    (name, count) = if rng.below(3) == 0 { ("Pair", 2) } else { ("List", 1) }
    return :named(name, List.filled_by(count, _ => random_type(edit rng, depth - 1, variable_odds)))
  }

  if rng.below(10) < variable_odds { return :variable(variable_names[rng.below(2)]) }
  :named(["A", "B"][rng.below(2)], [])
}

// Many ports that share a few variables, among conversions that often tie. The solver has to guess
// at several variables, and compare the guesses.
pub fn crowded_world(edit rng: random.Rng) -> World {
  names = ["A", "B", "C"].map(name => Type.named(name, []))
  leaves = names + ["a", "b", "c", "a", "b", "c"].map(name => Type.variable(name))
  (inputs, outputs) = (2 + rng.below(3), 1 + rng.below(3))
  World {
    operations: List.filled_by(4, _ => Signature {
      inputs: List.filled_by(inputs, _ => leaves[rng.below(leaves.size)]),
      outputs: List.filled_by(outputs, _ => leaves[rng.below(leaves.size)]),
    }),
    conversions: List.filled_by(rng.below(6), i => Conversion {
      name: "conversion {i}",
      source: names[rng.below(3)],
      target: names[rng.below(3)],
      cost: 1,
    }),
    query: Signature {
      inputs: List.filled_by(inputs, _ => names[rng.below(3)]),
      outputs: List.filled_by(outputs, _ => names[rng.below(3)]),
    },
    limits: Limits { max_chain: 1 },
  }
}

// Up to 20 ports a side, of four types that all convert to each other, so every operation fits.
pub fn wide_world(edit rng: random.Rng) -> World {
  names = ["A", "B", "C", "D"].map(name => Type.named(name, []))
  (inputs, outputs) = (rng.below(21), rng.below(21))
  signatures = List.filled_by(4, _ => Signature {
    inputs: List.filled_by(inputs, _ => names[rng.below(4)]),
    outputs: List.filled_by(outputs, _ => names[rng.below(4)]),
  })

  World {
    operations: signatures[1..],
    conversions: List.filled_by(16, i => Conversion {
      name: "conversion {i}",
      source: names[i / 4],
      target: names[i % 4],
      cost: u32(rng.below(3)),
    }),
    query: signatures[0],
    limits: Limits {},
  }
}

// Gives the operations more ports, and defaults for some inputs. The new ports have types that are
// already in use, so they compete with the others.
pub fn with_spare_ports(edit rng: random.Rng, take world: World) -> World {
  for id, edit operation in world.operations {
    pool = operation.inputs
      + operation.outputs
      + world.query.inputs
      + world.query.outputs
      + [random_type(edit rng, 1, 0), random_type(edit rng, 1, 8)]
    insert_some(edit rng, edit operation.inputs, pool.filter(tree => not has_variable(tree)))
    insert_some(edit rng, edit operation.outputs, pool)
    var defaults: Defaults = Map()
    for input, tree in operation.inputs {
      if not has_variable(tree) and rng.below(4) > 0 { defaults[input] = "default {id}.{input}" }
    }

    world.defaults[id] = defaults
  }

  if rng.below(4) == 0 { world.limits.max_unwired = rng.below(4) }
  world
}

fn insert_some(edit rng: random.Rng, edit ports: List<Type>, pool: [Type]) {
  for _ in 0..rng.below(3) {
    ports.insert(rng.below(ports.size + 1), pool[rng.below(pool.size)])
  }
}

fn has_variable(tree: Type) -> Bool {
  :named(_, arguments) = tree else return true
  arguments.any(argument => has_variable(argument))
}

// Marks about a third of the operations, in any order, and some of them twice.
pub fn with_favorites(edit rng: random.Rng, take world: World) -> World {
  count = world.operations.size
  for _ in 0..=rng.below(count) { world.favorites.push(rng.below(count)) }
  world
}

pub fn World.defaults_of(self, id: Size) -> Defaults { @defaults.get(id) else Map() }

// Whether an operation could fit, going by its numbers of ports and defaults.
pub fn World.is_candidate(self, id: Size) -> Bool {
  operation = @operations[id]
  spare_inputs = operation.inputs.size - @query.inputs.size
  spare_outputs = operation.outputs.size - @query.outputs.size
  0 <= spare_inputs <= @defaults_of(id).size
    and spare_outputs >= 0
    and operation.outputs.is_empty() == @query.outputs.is_empty()
    and spare_inputs + spare_outputs <= (@limits.max_unwired else (1 << 56))
}

pub fn search(world: World) -> List<Match> {
  var catalog = Catalog.new()
  for id, signature in world.operations {
    catalog.add_with_defaults("operation {id}", signature, world.defaults_of(id))
  }

  for conversion in world.conversions {
    catalog.add_conversion(conversion.name, conversion.source, conversion.target, conversion.cost)
  }

  for id in world.favorites { catalog.mark_favorite(id) }

  catalog.search(world.query, world.limits)
}

// The matches, and the operations that were given up on.
pub fn outcome(world: World) -> (List<Match>, List<Size>) {
  matches = search(world) catch Unfinished(e) { return (e.found, e.undecided) }
  (matches, [])
}

// Replaces the variables that have a binding, without the package's help.
pub fn replaced(tree: Type, bindings: Map<Text, Type>) -> Type {
  match tree {
    :variable(name) => bindings.get(name) else tree
    :named(name, arguments) => :named(name, arguments.map(argument => replaced(argument, bindings)))
  }
}

pub fn replaced_in(signature: Signature, bindings: Map<Text, Type>) -> Signature {
  Signature {
    inputs: signature.inputs.map(tree => replaced(tree, bindings)),
    outputs: signature.outputs.map(tree => replaced(tree, bindings)),
  }
}
