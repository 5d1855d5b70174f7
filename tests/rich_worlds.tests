// Random worlds with more names and variables, and deeper types, than those in worlds.tests.
//
// Few such types would fit by chance, so the operations and conversions are made from the query.
import random
import sigsearch { Conversion, Limits, Signature, Type }
import ./worlds { World }

pub const variable_names: List<Text> = ["a", "b", "c", "d"]

// One name has several numbers of arguments, and one is also a variable's.
const leaves: List<Text> = ["A", "B", "C", "D", "Tuple", "a"]

const constructors: List<(Text, Size)> = [
  ("List", 1),
  ("Set", 1),
  ("Map", 2),
  ("Tuple", 1),
  ("Tuple", 2),
  ("Tuple", 3),
]

pub fn rich_world(edit rng: random.Rng) -> World {
  pool = List.filled_by(1 + rng.below(4), _ => random_type(edit rng, depth: 3))
  query = Signature {
    inputs: List.filled_by(rng.below(5), _ => pick(edit rng, pool)),
    outputs: List.filled_by(rng.below(3), _ => pick(edit rng, pool)),
  }

  // For each of the query's ports, some types that conversions probably join it to.
  var nearby: List<List<Type>> = (query.inputs + query.outputs).map(tree => List.filled(1, tree))
  var conversions = List<Conversion>()
  for i in 0..min(rng.below(8), 3 * nearby.size) {
    port = rng.below(nearby.size)
    near = blurred(edit rng, pick(edit rng, nearby[port]))
    far = if rng.below(2) == 0 {
      pick(edit rng, pick(edit rng, nearby))
    } else {
      random_type(edit rng, depth: 2)
    }

    nearby[port].push(far)
    (source, target) = if port < query.inputs.size { (near, far) } else { (far, near) }
    conversions.push(Conversion { name: "conversion {i}", source, target, cost: u32(rng.below(4)) })
  }

  rng.shuffle(edit conversions)
  World {
    operations: List.filled_by(12, _ => random_operation(edit rng, nearby, query.inputs.size)),
    conversions,
    query,
    limits: Limits {
      max_chain: rng.below(4),
      max_cost: if rng.below(3) == 0 { some(rng.below(8)) } else { none },

      // Matching can take exponential time, so a rare world may need more than the default.
      max_steps: 1 << 40,
    },
  }
}

// Now and then an operation has an input where the query has an output, or the reverse.
fn random_operation(edit rng: random.Rng, nearby: [List<Type>], input_count: Size) -> Signature {
  var inputs = nearby.map(types => blurred(edit rng, pick(edit rng, types)))
  var outputs =
    inputs.split_off(if rng.below(10) == 0 { rng.below(nearby.size + 1) } else { input_count })
  if rng.below(2) == 0 { rng.shuffle(edit inputs) }
  if rng.below(2) == 0 { rng.shuffle(edit outputs) }
  Signature { inputs, outputs }
}

// Puts variables in place of some parts. Parts that differ may get the same one, and so conflict.
fn blurred(edit rng: random.Rng, tree: Type) -> Type {
  if rng.below(4) == 0 { return :variable(pick(edit rng, variable_names)) }
  :named(name, arguments) = tree else return tree
  :named(name, arguments.map(argument => blurred(edit rng, argument)))
}

fn random_type(edit rng: random.Rng, depth: Int) -> Type {
  if depth > 0 and rng.below(2) == 0 {
    (name, count) = pick(edit rng, constructors)
    return :named(name, List.filled_by(count, _ => random_type(edit rng, depth - 1)))
  }

  if rng.below(4) == 0 { return :variable(pick(edit rng, variable_names)) }
  :named(pick(edit rng, leaves), [])
}

fn pick<T: Copy + Owned>(edit rng: random.Rng, items: [T]) -> T { items[rng.below(items.size)] }
