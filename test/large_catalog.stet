// Searches a catalog of 100,000 operations and 600 conversions, and prints how long that takes.
import random
import sigsearch { Catalog, Signature, Type, parse_signature, parse_type }

const operation_count = 100_000
const type_count = 300
const query_count = 200

// A few types are far commoner than the rest, as in a real catalog.
fn random_name(edit rng: random.Rng) -> Type {
  :named("T{rng.below(1 + rng.below(1 + rng.below(type_count)))}", [])
}

// allow(may-not-terminate): each level ends the type three times in four.
fn random_type(edit rng: random.Rng, is_generic: Bool) -> Type {
  match rng.below(20) {
    0 | 1 | 2 => :named("List", [random_type(edit rng, is_generic)])
    3 => :named("Option", [random_type(edit rng, is_generic)])
    4 => :named("Map", [random_name(edit rng), random_type(edit rng, is_generic)])
    5..=14 if is_generic => :variable("v{rng.below(2)}")
    else => random_name(edit rng)
  }
}

fn random_signature(edit rng: random.Rng, is_generic: Bool) -> Signature {
  inputs = 1 + rng.below(if rng.below(10) == 0 { 12 } else { 3 })
  outputs = if rng.below(10) == 0 { 2 } else { 1 }
  Signature {
    inputs: List.filled_by(inputs, _ => random_type(edit rng, is_generic)),
    outputs: List.filled_by(outputs, _ => random_type(edit rng, is_generic)),
  }
}

fn add_conversions(edit catalog: Catalog, edit rng: random.Rng) {
  for _ in 0..597 {
    catalog.add_conversion(
      "cast",
      random_name(edit rng),
      random_name(edit rng),
      u32(1 + rng.below(5)),
    )
  }

  catalog.add_conversion("single", parse_type("'a"), parse_type("List<'a>"), cost: 3)
  catalog.add_conversion("some", parse_type("'a"), parse_type("Option<'a>"), cost: 1)
  catalog.add_conversion("values", parse_type("Map<'k, 'v>"), parse_type("List<'v>"), cost: 2)
}

fn main() {
  var rng = random.new(1), catalog = Catalog.new()
  signatures =
    List.filled_by(operation_count, id => random_signature(edit rng, is_generic: id % 20 == 19))
  start = Clock.monotonic()
  for id, signature in signatures { catalog.add("operation {id}", signature) }
  add_conversions(edit catalog, edit rng)
  Console.print("added {operation_count} operations in {Clock.monotonic() - start}")

  // Each query is a registered signature with its inputs shuffled, so it needs no conversion.
  var times = List<Duration>()
  for signature in signatures[..query_count] {
    var query = copy signature
    rng.shuffle(edit query.inputs)
    began = Clock.monotonic()
    matches = catalog.search(query)
    times.push(Clock.monotonic() - began)
    if not (matches is [best, ..] and best.kind() != :converted) { panic("missed {query}") }
  }

  times.sort()
  Console.print("searches: median {times[query_count / 2]}, slowest {times[query_count - 1]}")
}
