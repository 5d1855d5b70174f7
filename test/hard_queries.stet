// Runs searches that are very wide or have no end, mostly at the default number of steps.
import sigsearch { Catalog, Limits, Unfinished, parse_signature, parse_type }

// Prints how long the search took, and panics unless it finds those names or gives up as expected.
fn run(title: Str, catalog: Catalog, query: Str, expected: Str, limits: Limits = Limits {}) {
  start = Clock.monotonic()
  outcome = search_outcome(catalog, query, limits)
  Console.print("{title}: {outcome}, in {Clock.monotonic() - start}")
  if outcome != expected { panic("expected {expected}") }
}

fn search_outcome(catalog: Catalog, query: Str, limits: Limits) -> Text {
  matches = catalog.search(parse_signature(query), limits) catch Unfinished(e) {
    return "found {e.found.map(found => found.id)}, gave up on {e.undecided}"
  }

  "found {matches.map(found => found.id)}"
}

fn wide_operation() {
  var catalog = Catalog.new()
  types = List.filled_by(1000, i => "T{i % 100}")
  catalog.add("wide", parse_signature("({types.join(", ")}) -> A"))
  run("1,000 inputs reversed", catalog, "({types.reversed().join(", ")}) -> A", "found [0]")
  catalog.add("wider", parse_signature("({types.join(", ")}) -> (C, B)"))
  run(
    "1,000 inputs reversed, with a spare output",
    catalog,
    "({types.reversed().join(", ")}) -> B",
    "found [1]",
  )
}

fn many_spare_ports() {
  var catalog = Catalog.new()
  defaults = Map.of_pairs(List.filled_by(100_000, input => (Int(input), "{input}")))
  inputs = List.filled_by(100_000, i => "T{i % 100}").join(", ")
  catalog.add_with_defaults("settings", parse_signature("({inputs}) -> A"), defaults)
  catalog.add("route", parse_signature("'a -> ({"'a, ".repeat(300_000)}B)"))
  run("100,000 defaults", catalog, "(T9, T7, T7, T1) -> A", "found [0]")
  run("300,000 spare outputs", catalog, "A -> B", "found [1]")
}

// The solver goes a level deeper for each variable that disagrees.
fn many_variables() {
  var catalog = Catalog.new()
  variables = List.filled_by(210, i => "'v{i}").join(", ")
  types = List.filled_by(210, i => "T{i}")
  catalog.add("pass", parse_signature("({variables}) -> ({variables})"))
  query = "({types.join(", ")}) -> ({types.reversed().join(", ")})"
  run("210 variables", catalog, query, "found [0]", Limits { max_steps: 1 << 40 })
}

// A ring of 13 variables can't be laid over edges that all go between two halves, and the search
// can only learn that by trying every path.
fn odd_ring() {
  var catalog = Catalog.new()
  ring = List.filled_by(13, i => "Edge<'v{i}, 'v{(i + 1) % 13}>")
  spare = List.filled_by(37, i => "'spare{i}")
  edges = List.filled_by(25, i => "Edge<L{i / 5}, R{i % 5}>, Edge<R{i % 5}, L{i / 5}>")
  query = "({edges.join(", ")}) -> ()"
  catalog.add("ring", parse_signature("({(ring + spare).join(", ")}) -> ()"))
  catalog.add("exact", parse_signature(query))
  run("an odd ring", catalog, query, "found [1], gave up on [0]")
}

// Each conversion leaves variables open, and so does each type that's guessed for an input.
fn open_conversions() {
  var catalog = Catalog.new()
  inputs = "T<T<Set<'a>, 'b>>, T<'a>, T<T<'d, T<'b, 'c, A>>>, T<'b>"
  catalog.add("f", parse_signature("({inputs}) -> ()"))
  open = "T<T<Set<'a>, T<'d, 'c, A>>>"
  for source in ["T<'d>", "T<T<Set<'a>, T<'b, 'c, A>>>", "'c", "'b"] {
    catalog.add_conversion("open", parse_type(source), parse_type(open), cost: 2)
  }

  query = "({open}, {open}, {open}, {open}) -> ()"
  run("open conversions", catalog, query, "found []", Limits { max_chain: 3 })
}

fn endless_conversions(targets: [Str]) {
  var catalog = Catalog.new()
  catalog.add("f", parse_signature("A -> B"))
  catalog.add("g", parse_signature("C -> B"))
  for target in targets {
    catalog.add_conversion("wrap", parse_type("'a"), parse_type(target), cost: 0)
  }

  run("wrapping in {targets}", catalog, "A -> B", "found [0], gave up on [1]", Limits {
    max_chain: 1 << 50,
  })
}

// Half of the operations need no conversion. With too few steps to list the conversions, the other
// half have to be listed as undecided.
fn many_currencies() {
  var catalog = Catalog.new()
  types = List.filled_by(500, i => parse_type("Money<C{i}>"))
  for source in types {
    for target in types { catalog.add_conversion("exchange", source, target, cost: 1) }
  }

  for id in 0..100_000 {
    catalog.add("spend", parse_signature("Money<C{id % 2}> -> ()"))
  }

  evens = List.filled_by(50_000, i => 2 * i)
  odds = evens.map(id => id + 1)
  for (max_steps, expected) in [
    (1_000_000, "found {evens}, gave up on {odds}"),
    (10_000_000, "found {evens + odds}"),
  ] {
    start = Clock.monotonic()
    outcome = search_outcome(catalog, "Money<C0> -> ()", Limits { max_results: 100_000, max_steps })
    Console.print(
      "500 currencies and 100,000 operations, with {max_steps} steps, in {Clock.monotonic() - start}"
    )
    if outcome != expected { panic("expected the even ids, and then the odd ones") }
  }
}

fn many_upcasts() {
  var catalog = Catalog.new()
  for i in 0..100_000 {
    catalog.add_conversion("upcast", parse_type("Ref<C{i}>"), parse_type("Ref<Object>"), cost: 1)
  }

  catalog.add("load", parse_signature("Text -> Ref<C0>"))
  run("100,000 upcasts", catalog, "Text -> Ref<Object>", "found [0]")
}

fn main() {
  wide_operation()
  many_spare_ports()
  many_variables()
  odd_ring()
  open_conversions()
  endless_conversions(["List<'a>"])
  endless_conversions(["Pair<'a, 'a>"])
  endless_conversions(["List<'a>", "Option<'a>", "Set<'a>"])
  many_currencies()
  many_upcasts()
}
