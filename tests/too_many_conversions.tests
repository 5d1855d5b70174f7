// What a search gives when the conversions of one of the query's types can't all be listed, or
// are too many to try for an operation.
import random
import sigsearch { Catalog, Conversion, Limits, Match, Unfinished, parse_signature, parse_type }
import ./batches { Batch, draw }
import ./helpers { at_cost_one, catalog_of, everyday_conversions, only_match, outcome }
import ./rich_worlds { rich_world }
import ./worlds { World, crowded_world, random_world, with_favorites, with_spare_ports }

const money_query = "(Money<C0>, Float) -> Money<C0>"

// Too few to list the conversions among 160 currencies.
const few_steps = Limits { max_steps: 100_000 }

fn currencies(has_fee: Bool) -> Catalog {
  operations = [
    "fee: (Money<C1>, Float) -> Money<C1>",
    "share: (Float, Money<C0>) -> Money<C0>",
    "times: (Money<'c>, Float) -> Money<'c>",
    "scale: (Money<C0>, Float) -> Money<C0>",
  ]

  with_currencies(operations.last_items(if has_fee { 4 } else { 3 }))
}

fn with_currencies(operations: [Str]) -> Catalog {
  var catalog = catalog_of(operations)
  types = List.filled_by(160, i => parse_type("Money<C{i}>"))
  for source in types {
    for target in types {
      if source != target { catalog.add_conversion("exchange", source, target, cost: 1) }
    }
  }

  catalog
}

test "the default steps are enough for 160 currencies" {
  expect outcome(currencies(has_fee: true), money_query) == (["scale", "times", "share", "fee"], [])
}

test "among 160 currencies, the matches that need no conversion are found" {
  _ = currencies(has_fee: true)
      .search(parse_signature(money_query), few_steps) catch Unfinished(partial) {
    expect partial.undecided == [0]
    expect partial.found.map(found => found.name) == ["scale", "times", "share"]
    expect partial.found.map(found => found.kind()) == [:exact, :specialized, :reordered]
    expect partial.found[1].adaptation.bindings.get("c") == parse_type("C0")
    return
  }

  panic("the search should have given up on fee")
}

test "with too few steps, a search succeeds just when matches with no conversion fill the list" {
  max_results = each(2..=4)
  best: List<Text> = ["scale", "times", "share"]
  (found, undecided) =
    outcome(currencies(has_fee: true), money_query, Limits { ..few_steps, max_results })
  expect found == best.first_items(max_results)
  expect undecided == if max_results == 4 { [0] } else { [] }
}

test "with too few steps, a search succeeds if every operation fits with no conversion" {
  expect outcome(currencies(has_fee: false), money_query, few_steps)
    == (["scale", "times", "share"], [])
}

test "with too few steps for the conversions, a trimmed match is still found" {
  catalog = with_currencies([
    "fee: (Money<C1>, Float) -> Money<C1> [1 = 0.02]",
    "round: (Money<C0>, Int) -> Money<C0> [1 = 2]",
    "scale: (Money<C0>, Float) -> Money<C0>",
  ])
  _ = catalog.search(
    parse_signature("Money<C0> -> Money<C0>"),
    few_steps,
  ) catch Unfinished(partial) {
    expect partial.undecided == [0]
    expect partial.found is [found] and found.name == "round" and found.kind() == :trimmed
    return
  }

  panic("the search should have given up on fee")
}

test "a favorite comes first among the matches in an Unfinished" {
  var catalog = with_currencies([
    "fee: Money<C1> -> Money<C1>",
    "round: Money<C0> -> Money<C0>",
    "floor: Money<C0> -> Money<C0>",
  ])
  catalog.mark_favorite(2)
  expect outcome(catalog, "Money<C0> -> Money<C0>", few_steps) == (["floor", "round"], [0])
}

test "an operation that fits without conversions isn't undecided, even if it's cut off" {
  var catalog = with_currencies([
    "round: (Money<C0>, Int) -> Money<C0> [1 = 2]",
    "floor: (Money<C0>, Int) -> Money<C0> [1 = 2]",
    "invert: Image -> Image",
  ])
  catalog.add_conversion("name", parse_type("Path"), parse_type("Text"), cost: 0)
  catalog.mark_favorite(2)
  expect outcome(catalog, "Money<C0> -> Money<C0>", Limits { ..few_steps, max_results: 1 })
    == (["round"], [2])
}

test "the everyday conversions don't lose a wide generic operation that needs none" {
  catalog = catalog_of(
    ["f: ('a, 'b, 'c, 'd, 'c, 'e, 'f, 'f) -> ('a, 'f, 'b, 'd, 'e)"],
    at_cost_one(everyday_conversions),
  )
  query = "(Mask, Vector, Audio, Text, Bool, Color, Audio, Bool) -> (Vector, Mask, Bool)"
  found = only_match(catalog, query)
  expect found.kind() == :trimmed and found.cost() == 0
  expect found.adaptation.unwired_outputs == [3, 4]
}

const variant_query = "(Variant, List<T1>) -> T2"

// Has that many exact matches, and an operation that runs out of steps among the conversions.
fn variants(exact_count: Size, append_id: Size) -> Catalog {
  exact = "exact: {variant_query}"
  var operations = List.filled(exact_count, exact[..])
  operations.insert(append_id, "append: (List<'a>, 'a) -> List<'a>")
  texts = List
      .filled_by(1000, i => "T{i}")
      .flat_map(name => ["Variant -> {name}", "{name} -> Variant"])
    + everyday_conversions
  catalog_of(operations, at_cost_one(texts))
}

test "a search succeeds if exact matches fill the list, whatever the order of adding" {
  count = each(20, 40)
  expect outcome(variants(count, append_id: each(0, count)), variant_query)
    == (List.filled(20, Text("exact")), [])
}

test "with a place left in the list, the operation that ran out of steps is undecided" {
  append_id = each(0, 19)
  expect outcome(variants(19, append_id), variant_query)
    == (List.filled(19, Text("exact")), [append_id])
}

const int_query = "(Int, Text) -> Int"

fn five_operations(conversions: [Text]) -> Catalog {
  catalog_of(
    [
      "a: (Int, Text) -> Int",
      "b: ('a, Text) -> 'a",
      "c: (Text, Int) -> Int",
      "d: (List<Int>, Text) -> Int",
      "e: (Mesh, Mesh) -> Mesh",
    ],
    at_cost_one(conversions),
  )
}

fn four_wrappers() -> Catalog {
  five_operations(["'a -> List<'a>", "'a -> Option<'a>", "'a -> Set<'a>", "'a -> Field<'a>"])
}

test "conversions that multiply leave undecided the operations that don't fit without them" {
  expect outcome(four_wrappers(), int_query, Limits { max_chain: 10, max_steps: 10_000 })
    == (["a", "b", "c"], [3, 4])
}

test "a conversion that grows a type too deep leaves undecided those that don't fit without it" {
  conversion = "'a -> {"List<".repeat(50)}'a{">".repeat(50)}"
  expect outcome(five_operations([conversion]), int_query, Limits { max_chain: 30 })
    == (["a", "b", "c"], [3, 4])
}

test "with no steps at all, every operation is undecided, however few matches are wanted" {
  limits = Limits { max_results: each(0, 20), max_chain: each(0, 10), max_steps: 0 }
  expect outcome(four_wrappers(), int_query, limits) == ([], [0, 1, 2, 3, 4])
}

test "a full list is no whole answer if an operation is too hard even without conversions" {
  var catalog = four_wrappers()
  limits = Limits { max_results: 2, max_chain: 10, max_steps: 1000 }
  expect outcome(catalog, int_query, limits) == (["a", "b"], [])

  catalog.add("wide", parse_signature("(Int<{"A, ".repeat(1000)}A>, Text) -> Int"))
  expect outcome(catalog, int_query, limits) == (["a", "b"], [3, 4, 5])
}

test "a full list is no whole answer if a free conversion might get a favorite into it" {
  var catalog = four_wrappers()
  limits = Limits { max_results: 2, max_chain: 10, max_steps: 1000 }
  catalog.mark_favorite(3)
  expect outcome(catalog, int_query, limits) == (["a", "b"], [])

  catalog.add_conversion("single", parse_type("Int"), parse_type("List<Int>"), cost: 0)
  expect outcome(catalog, int_query, Limits { ..limits, max_chain: 1 }) == (["a", "d"], [])
  expect outcome(catalog, int_query, limits) == (["a", "b"], [3, 4])

  // It couldn't pass an exact match, or a favorite that needs no conversion.
  expect outcome(catalog, int_query, Limits { ..limits, max_results: 1 }) == (["a"], [])
  catalog.mark_favorite(2)
  expect outcome(catalog, int_query, limits) == (["a", "c"], [])

  // Nothing can be displaced once every favorite is in the list.
  catalog.unmark_favorite(3)
  expect outcome(catalog, int_query, Limits { ..limits, max_results: 3 }) == (["a", "c", "b"], [])
}

test "a favorite that runs out of its own steps keeps a full list open, if a conversion is free" {
  texts = List.filled_by(200, i => if i < 100 { "A -> T{i}" } else { "B -> T{i}" })
  var catalog = catalog_of(
    ["hard: ('a, 'a, 'a) -> ()", "easy: ('a, 'b, 'b) -> ()", "other: (C, B, B) -> ()"],
    at_cost_one(texts),
  )
  (query, limits) = ("(A, B, B) -> ()", Limits { max_results: 1, max_steps: 3000 })
  expect outcome(catalog, query, Limits { ..limits, max_chain: 0 }) == (["easy"], [])
  catalog.mark_favorite(0)
  expect outcome(catalog, query, limits) == (["easy"], [])

  catalog.add_conversion("free", parse_type("X"), parse_type("Y"), cost: 0)
  expect outcome(catalog, query, limits) == (["easy"], [0])

  // No conversion can bring in a favorite that's known not to fit.
  catalog.unmark_favorite(0)
  catalog.mark_favorite(2)
  expect outcome(catalog, query, limits) == (["easy"], [])

  // Once one is brought in, the list is no longer full of matches that need no conversion.
  catalog.add_conversion("free", parse_type("A"), parse_type("C"), cost: 0)
  expect outcome(catalog, query, limits) == (["other"], [0])
}

// Wraps the query's inputs, or its outputs, in more levels each time that it's used.
fn endless_conversion(is_for_inputs: Bool, levels: Size) -> Conversion {
  bare = parse_type("'a")
  wrapped = parse_type("{"Wrap<".repeat(levels)}'a{">".repeat(levels)}")
  (source, target) = if is_for_inputs { (bare, wrapped) } else { (wrapped, bare) }
  Conversion { name: "endless", source, target, cost: 0 }
}

// Makes listing the conversions run out of steps or of depth. The query has to have a port.
fn flooded(edit rng: random.Rng, take world: World) -> World {
  port = rng.below(world.query.inputs.size + world.query.outputs.size)
  is_for_inputs = port < world.query.inputs.size
  world.limits.max_chain = 1 << 50
  if rng.below(4) == 0 {
    world.conversions = [endless_conversion(is_for_inputs, levels: 99)]
  } else {
    world.conversions.push(endless_conversion(is_for_inputs, levels: 1))
    world.limits.max_steps = rng.below([30, 300, 3000][rng.below(3)])
  }

  world
}

// Every match that `max_chain: 0` gives, and the operations that it gives up on.
fn without_conversions(world: World) -> (List<Match>, List<Size>) {
  limits = Limits { ..world.limits, max_chain: 0, max_results: world.operations.size }
  worlds.outcome(World { ..world, limits })
}

test "however many conversions there are, a search gives the matches that need none" (seed: u64) {
  var rng = random.new(seed)
  mix = [
    Batch { count: 10, family: :random },
    Batch { count: 10, family: :rich },
    Batch { count: 10, family: :random, spare_ports: true },
    Batch { count: 10, family: :rich, spare_ports: true },
    Batch { count: 10, family: :random, spare_ports: true, favorites: true },
    Batch { count: 10, family: :rich, favorites: true },
  ]
  for drawn in draw(edit rng, mix) {
    shape = (drawn.query.inputs.size, drawn.query.outputs.size)
    if shape == (0, 0) { continue }  // It has no types to convert.
    var world = flooded(edit rng, drawn)
    world.limits.max_results = [0, 1, 2, 3, 20][rng.below(5)]

    (fits, too_hard) = without_conversions(world)
    expected = fits.first_items(world.limits.max_results)
    var others = List<Size>()
    for id in 0..world.operations.size {
      if world.is_candidate(id) and not fits.any(found => found.id == id) { others.push(id) }
    }

    // The endless conversion is free, so a favorite that needs it could pass the last match.
    is_open = expected.last() is some(last)
      and not (last.is_favorite or last.kind() == :exact)
      and others.any(id => world.favorites.has(id))
    is_whole = expected.size == world.limits.max_results and too_hard.is_empty() and not is_open
    (matches, undecided) = worlds.outcome(world)
    expect matches == expected
    expect undecided == if is_whole { [] } else { others }
  }
}

// A world of any sort, with so few steps that they may run out anywhere.
fn starved_world(edit rng: random.Rng) -> World {
  var world = match rng.below(3) {
    0 => random_world(edit rng)
    1 => rich_world(edit rng)
    else => crowded_world(edit rng)
  }

  if rng.below(2) == 0 { world = with_spare_ports(edit rng, world) }
  if rng.below(2) == 0 { world = with_favorites(edit rng, world) }
  world.limits.max_steps = rng.below([300, 1500][rng.below(2)])
  world.limits.max_results = [0, 1, 2, 3, 20][rng.below(5)]
  world
}

test "wherever steps run out, conversions never lose a match that needs none" (seed: u64) {
  var rng = random.new(seed)
  for _ in 0..20 {
    world = starved_world(edit rng)
    (fits, _) = without_conversions(world)
    (matches, undecided) = worlds.outcome(world)
    expect not fits.any(found => undecided.has(found.id))

    kept = matches.filter(found => fits.any(fit => fit.id == found.id))
    expect kept == fits[..kept.size]
    expect kept.size == fits.size or matches.size == world.limits.max_results
  }
}

test "wherever steps run out, conversions don't fail a search whose list is full without them" (
  seed: u64,
) {
  var rng = random.new(seed)
  for _ in 0..20 {
    world = starved_world(edit rng)
    (fits, too_hard) = without_conversions(world)
    best = fits.first_items(world.limits.max_results)
    is_open = world.conversions.any(conversion => conversion.cost == 0)
      and world.favorites.any(id => world.is_candidate(id) and fits.all(found => found.id != id))
      and best.any(found => not found.is_favorite and found.kind() != :exact)
    if best.size == world.limits.max_results and too_hard.is_empty() and not is_open {
      expect worlds.search(world) == best
    }
  }
}
