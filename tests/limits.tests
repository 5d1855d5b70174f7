import sigsearch { Catalog, Limits, Type, parse_signature, parse_type }
import ./helpers { catalog_of, names, only_match, outcome }

fn wrapped(inner: Str, times: Size) -> Text { "L<".repeat(times) + inner + ">".repeat(times) }

fn row(columns: Size) -> Text { "Row<{List.filled(columns, "Int"[..]).join(", ")}>" }

test "the default limits are those in the README" {
  expect Limits {} == Limits {
    max_results: 20,
    max_cost: none,
    max_chain: 2,
    max_steps: 10_000_000,
    max_unwired: none,
  }
}

test "a search with no limits given returns 20 matches" {
  catalog = catalog_of(List.filled(21, "f: A -> B"[..]))
  expect catalog.search(parse_signature("A -> B")).size == 20
}

test "a search with no limits given chains two conversions, and not three" {
  catalog =
    catalog_of(["two: C -> Z", "three: D -> Z"], [("A -> B", 1), ("B -> C", 1), ("C -> D", 1)])
  expect catalog.search(parse_signature("A -> Z")).map(found => found.name) == ["two"]
}

test "the largest limits are as good as none" {
  most: Size = 1 << 56
  catalog = catalog_of(["f: B -> Z", "g: A -> Z"], [("A -> B", 1)])
  limits = Limits {
    max_results: most,
    max_cost: most,
    max_chain: most,
    max_steps: most,
    max_unwired: most,
  }

  expect names(catalog, "A -> Z", limits) == ["g", "f"]
}

test "a max_cost of 0 allows a free conversion, and a max_chain of 0 doesn't" {
  catalog =
    catalog_of(["paid: C -> Z", "free: B -> Z", "plain: A -> Z"], [("A -> B", 0), ("A -> C", 1)])
  expect names(catalog, "A -> Z", Limits { max_cost: 0 }) == ["plain", "free"]
  expect names(catalog, "A -> Z", Limits { max_chain: 0 }) == ["plain"]
}

test "if a query's conversions run out of steps, just the operations of its shape are undecided" {
  operations =
    List.filled_by(600, id => if id % 2 == 0 { "f{id}: A -> B" } else { "g{id}: (A, A) -> B" })
  catalog =
    catalog_of(operations.map(line => line[..]), [(each("'a -> List<'a>", "List<'a> -> 'a"), 0)])
  limits = Limits { max_chain: 100, max_steps: 500 }
  expect outcome(catalog, "C -> B", limits) == ([], List.filled_by(300, i => 2 * i))
  expect outcome(catalog, "A -> B", limits) == (List.filled_by(20, i => "f{2 * i}"), [])
}

test "only an operation with the right numbers of ports and defaults is ever undecided" {
  catalog = catalog_of([
    "two spare: (A, A) -> (B, B) [1 = a]",
    "same: A -> B",
    "no default: (A, A) -> B",
    "spare output: A -> (B, B)",
    "too few defaults: (A, A, A) -> B [1 = a]",
    "no input: () -> (B, B)",
    "no output: (A, A) -> () [0 = a, 1 = a]",
    "spare input: (A, A) -> B [0 = a]",
    "same again: A -> B",
  ])
  limits = Limits { max_steps: 0 }
  expect outcome(catalog, "A -> B", limits) == ([], [0, 1, 3, 7, 8])
  expect outcome(catalog, "A -> B", Limits { ..limits, max_unwired: 1 }) == ([], [1, 3, 7, 8])
  expect outcome(catalog, "A -> B", Limits { ..limits, max_unwired: 0 }) == ([], [1, 8])
  expect outcome(catalog, "A -> ()", limits) == ([], [6])
  expect outcome(catalog, "A -> ()", Limits { ..limits, max_unwired: 0 }) == ([], [])
}

test "every operation that runs out of steps is undecided, however few matches are wanted" {
  wide = "wide: {row(200)} -> B"
  catalog = catalog_of(List.filled(50, wide[..]) + ["f: 'a -> B", "g: 'a -> B"])
  expect outcome(catalog, "Row<Int> -> B", Limits { max_results: 1, max_steps: 100 })
    == (["f"], List.filled_by(50, id => id))
}

test "each operation has its own steps" {
  catalog = catalog_of(List.filled(200, "f: 'a -> B"[..]))
  expect names(catalog, "A -> B", Limits { max_results: 200, max_steps: 100 }).size == 200
}

test "each of the query's types has its own steps" {
  // Each input spends over half of its steps on finding that the conversion doesn't apply.
  conversion = "Row<'a, {row(600)}> -> Z"
  catalog = catalog_of(["f: ('a, 'a) -> B", "g: (Z, Z) -> B"], [(conversion, 1)])
  expect outcome(catalog, "(Row<Int>, Row<Int>) -> B", Limits { max_steps: 1000 }) == (["f"], [])
  expect outcome(catalog, "(Row<Int>, Row<Int>) -> B", Limits { max_steps: 500 }) == (["f"], [1])
}

test "a type of 100 levels is matched, bound, reordered and converted" {
  deep = wrapped("A", 99)
  (exact, swapped, conversion) =
    ("exact: ({deep}, B) -> ()", "swapped: (B, {deep}) -> ()", "{deep} -> C")
  catalog = catalog_of(
    ["converted: (C, B) -> ()", swapped, "bound: ('a, B) -> ()", exact],
    [(conversion, 1)],
  )
  expect names(catalog, "({deep}, B) -> ()") == ["exact", "bound", "swapped", "converted"]
}

// An operation that fits 11 inputs of type Unit, with its last variable bound that many levels
// deep. Each input makes one variable equal to a wrapping of the one before it.
fn tower(levels: Size) -> Catalog {
  links = List.filled_by(10, i => "Same<'v{i + 1}, {wrapped("'v{i}", 95)}>")
  operation = "tower: (Same<'v0, {wrapped("A", levels - 951)}>, {links.join(", ")}) -> ()"
  catalog_of([operation], [("Unit -> Same<'a, 'a>", 1)])
}

test "a binding may grow to 1,000 levels, and one more leaves its operation undecided" {
  query = "({List.filled(11, "Unit"[..]).join(", ")}) -> ()"
  expect only_match(tower(1000), query).adaptation.bindings.get("v10")?.text() == wrapped("A", 999)
  expect outcome(tower(1001), query) == ([], [0])
}

test "a conversion that's too deep is refused, and later ones still work" {
  deep = Type.named("L", [parse_type(wrapped("A", 99))])
  var catalog = catalog_of(["f: B -> C"])
  expect catalog.add_conversion("from", deep, parse_type("B"), cost: 0) fails TooDeep {}
  expect catalog.add_conversion("to", parse_type("A"), deep, cost: 0) fails TooDeep {}
  catalog.add_conversion("in", parse_type("A"), parse_type("B"), cost: 1)
  catalog.add_conversion("out", parse_type("C"), parse_type("D"), cost: 2)
  expect only_match(catalog, "A -> D").cost() == 3
}
