// Small random catalogs and queries. They have few names, so that many operations fit.
import random
import sigsearch { Catalog, Conversion, Limits, Match, Signature, Type, Unfinished }

pub data World {
  operations: List<Signature>,
  conversions: List<Conversion>,
  query: Signature,
  limits: Limits,
}

// Everything uses these two names for its variables, so any mix-up between scopes would show.
const variable_names: List<Text> = ["a", "b"]

pub fn random_world(edit rng: random.Rng) -> World {
  inputs = rng.below(4)
  outputs = rng.below(3)
  World {
    operations: List.filled_by(
      8,
      _ => random_signature(edit rng, inputs, outputs, variable_odds: 5),
    ),
    conversions: List.filled_by(rng.below(7), i => Conversion {
      name: "conversion {i}",
      source: random_type(edit rng, depth: 1, variable_odds: 3),
      target: random_type(edit rng, depth: 1, variable_odds: 3),
      cost: u32(rng.below(4)),
    }),
    query: random_signature(edit rng, inputs, outputs, variable_odds: 2),
    limits: Limits {
      max_chain: rng.below(4),
      max_cost: if rng.below(3) == 0 { some(rng.below(6)) } else { none },
    },
  }
}

fn random_signature(
  edit rng: random.Rng,
  inputs: Size,
  outputs: Size,
  variable_odds: Int,
) -> Signature {
  Signature {
    inputs: List.filled_by(inputs, _ => random_type(edit rng, 2, variable_odds)),
    outputs: List.filled_by(outputs, _ => random_type(edit rng, 2, variable_odds)),
  }
}

// A leaf is a variable `variable_odds` times in ten.
fn random_type(edit rng: random.Rng, depth: Int, variable_odds: Int) -> Type {
  if depth > 0 and rng.below(4) == 0 {
    (name, count) = if rng.below(3) == 0 { ("Pair", 2) } else { ("List", 1) }
    return :named(name, List.filled_by(count, _ => random_type(edit rng, depth - 1, variable_odds)))
  }

  if rng.below(10) < variable_odds { return :variable(variable_names[rng.below(2)]) }
  :named(["A", "B"][rng.below(2)], [])
}

pub fn search(world: World) -> List<Match> {
  var catalog = Catalog.new()
  for id, signature in world.operations { catalog.add("operation {id}", signature) }
  for conversion in world.conversions {
    catalog.add_conversion(conversion.name, conversion.source, conversion.target, conversion.cost)
  }

  catalog.search(world.query, world.limits)
}

// The matches, and the operations that were given up on.
pub fn outcome(world: World) -> (List<Match>, List<Size>) {
  matches = search(world) catch Unfinished(e) { return (e.found, e.undecided) }
  (matches, [])
}

// Replaces the variables that have a binding, without the package's help.
pub fn replaced(tree: Type, bindings: Map<Text, Type>) -> Type {
  match tree {
    :variable(name) => bindings.get(name) else tree
    :named(name, arguments) => :named(name, arguments.map(argument => replaced(argument, bindings)))
  }
}

pub fn replaced_in(signature: Signature, bindings: Map<Text, Type>) -> Signature {
  Signature {
    inputs: signature.inputs.map(tree => replaced(tree, bindings)),
    outputs: signature.outputs.map(tree => replaced(tree, bindings)),
  }
}
