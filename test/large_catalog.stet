// Searches catalogs of 100,000 operations and 600 conversions, and prints how long that takes.
import random
import sigsearch { Catalog, Defaults, Limits, Signature, Type, parse_signature, parse_type }

const operation_count = 100_000
const type_count = 300
const query_count = 200

// A few types are far commoner than the rest, as in a real catalog.
fn random_name(edit rng: random.Rng) -> Type {
  :named("T{rng.below(1 + rng.below(1 + rng.below(type_count)))}", [])
}

// allow(may-not-terminate): each level ends the type three times in four.
fn random_type(edit rng: random.Rng, is_generic: Bool) -> Type {
  match rng.below(20) {
    0 | 1 | 2 => :named("List", [random_type(edit rng, is_generic)])
    3 => :named("Option", [random_type(edit rng, is_generic)])
    4 => :named("Map", [random_name(edit rng), random_type(edit rng, is_generic)])
    5..=14 if is_generic => :variable("v{rng.below(2)}")
    else => random_name(edit rng)
  }
}

fn random_signature(edit rng: random.Rng, is_generic: Bool) -> Signature {
  inputs = 1 + rng.below(if rng.below(10) == 0 { 12 } else { 3 })
  outputs = if rng.below(10) == 0 { 2 } else { 1 }
  Signature {
    inputs: List.filled_by(inputs, _ => random_type(edit rng, is_generic)),
    outputs: List.filled_by(outputs, _ => random_type(edit rng, is_generic)),
  }
}

fn add_conversions(edit catalog: Catalog, edit rng: random.Rng) {
  for _ in 0..597 {
    catalog.add_conversion(
      "cast",
      random_name(edit rng),
      random_name(edit rng),
      u32(1 + rng.below(5)),
    )
  }

  catalog.add_conversion("single", parse_type("'a"), parse_type("List<'a>"), cost: 3)
  catalog.add_conversion("some", parse_type("'a"), parse_type("Option<'a>"), cost: 1)
  catalog.add_conversion("values", parse_type("Map<'k, 'v>"), parse_type("List<'v>"), cost: 2)
}

// Half of the inputs get a default, unless they're generic.
fn random_defaults(edit rng: random.Rng, signature: Signature) -> Defaults {
  var defaults: Defaults = Map()
  for input, tree in signature.inputs {
    if rng.below(2) == 0 and not tree.text().contains("'") { defaults[input] = "default" }
  }

  defaults
}

// Each query has to have a match that needs no conversion.
fn time_searches(title: Str, catalog: Catalog, queries: [Signature], limits: Limits = Limits {}) {
  var times = List<Duration>()
  for query in queries {
    began = Clock.monotonic()
    matches = catalog.search(query, limits)
    times.push(Clock.monotonic() - began)
    if not (matches is [best, ..] and best.kind() != :converted) { panic("missed {query}") }
  }

  times.sort()
  Console.print("{title}: median {times[times.size / 2]}, slowest {times[times.size - 1]}")
}

fn varied_operations() {
  var rng = random.new(1), defaults_rng = random.new(2), catalog = Catalog.new()
  signatures =
    List.filled_by(operation_count, id => random_signature(edit rng, is_generic: id % 20 == 19))
  defaults = signatures.map(signature => random_defaults(edit defaults_rng, signature))
  start = Clock.monotonic()
  for id, signature in signatures {
    catalog.add_with_defaults("operation {id}", signature, defaults[id])
  }

  add_conversions(edit catalog, edit rng)
  Console.print("added {operation_count} operations in {Clock.monotonic() - start}")

  // Each query is a registered signature with its inputs shuffled, or without its spare ports.
  var whole = copy signatures[..query_count], trimmed = List<Signature>()
  for id, edit query in whole {
    var inputs = List<Type>()
    for input, tree in query.inputs {
      if not defaults[id].has(input) { inputs.push(tree) }
    }

    trimmed.push(Signature { inputs, outputs: query.outputs[..1] })
    rng.shuffle(edit query.inputs)
  }

  time_searches("max_unwired 0", catalog, whole, Limits { max_unwired: 0 })
  time_searches("whole signatures", catalog, whole)
  time_searches("trimmed signatures", catalog, trimmed)

  for id in 0..operation_count by 10 { catalog.mark_favorite(id) }
  time_searches("whole signatures, one in ten a favorite", catalog, whole)
}

// No summary rules out any of these.
fn operations_that_all_fit() {
  var catalog = Catalog.new()
  signature = parse_signature("(Image, Filter, Int, Bool, Int, Int) -> (Float, Image)")
  defaults: Defaults = Map.of_pairs([(1, "bicubic"), (3, "on"), (5, "0")])
  for _ in 0..operation_count {
    catalog.add_with_defaults("resize", copy signature, copy defaults)
  }

  query = parse_signature("(Int, Int, Image) -> Image")
  time_searches("every operation fits", catalog, List.filled(5, query))

  for id in 0..operation_count { catalog.mark_favorite(id) }
  time_searches("every operation fits and is a favorite", catalog, List.filled(5, query))

  start = Clock.monotonic()
  for id in 0..operation_count { catalog.unmark_favorite(id) }
  Console.print("unmarked {operation_count} favorites in {Clock.monotonic() - start}")
}

fn main() {
  varied_operations()
  operations_that_all_fit()
}
