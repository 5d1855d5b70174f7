import sigsearch { Catalog, Limits, Signature, Type, Unfinished, parse_signature, parse_type }
import ./helpers { catalog_of, names, only_match }

test "an exact match comes first, and then the least general" {
  catalog = catalog_of([
    "cast: 'a -> 'b",
    "first: List<'a> -> 'a",
    "length: List<'a> -> Int",
    "join: List<Text> -> Text",
    "sum: List<Int> -> Int",
    "product: List<Int> -> Int",
  ])
  expect names(catalog, "List<Int> -> Int") == ["sum", "product", "length", "first", "cast"]
  expect names(catalog, "List<Int> -> Int", Limits { max_results: 1 }) == ["sum"]
  expect names(catalog, "List<Int> -> Int", Limits { max_results: 0 }) == []
}

test "a variable stands for one type" {
  catalog = catalog_of(["max: ('a, 'a) -> 'a"])
  expect only_match(catalog, "(Int, Int) -> Int").adaptation.bindings.get("a") == parse_type("Int")
  expect names(catalog, each("(Int, Text) -> Int", "(Int, Int) -> Text", "('x, 'y) -> 'x")) == []
}

test "a query's variable asks for an operation that works for every type" {
  catalog = catalog_of(["sum: List<Int> -> Int", "first: List<'a> -> 'a"])
  expect names(catalog, "List<'t> -> 't") == ["first"]
}

test "a query's variables are apart from an operation's" {
  catalog = catalog_of(["same: 'a -> 'a"])
  expect only_match(catalog, "List<'a> -> List<'a>").kind() == :specialized
}

test "a match is exact only if its variables are just renamed" {
  catalog = catalog_of(["first: ('a, 'b) -> 'a"])
  expect only_match(catalog, "('b, 'a) -> 'b").kind() == :exact
  expect only_match(catalog, "('x, 'x) -> 'x").kind() == :specialized
}

test "an operation needs a port for each of the query's, and a wire on some output if it has any" {
  catalog =
    catalog_of(["tick: () -> ()", "drop: 'a -> ()", "make: () -> 'a", "two: () -> ('a, 'a)"])
  expect names(catalog, "() -> ()") == ["tick"] and names(catalog, "() -> Int") == ["make", "two"]
  expect names(catalog, "Int -> Int") == []
}

test "a type that's too deep is refused, and the catalog is unchanged" {
  var deep = Type.variable("a"), catalog = Catalog.new()
  for _ in 0..100 { deep = :named("List", [deep]) }
  signature = Signature { inputs: [deep], outputs: [] }
  expect catalog.add("deep", signature) fails TooDeep {}
  expect catalog.add("drop", parse_signature("'a -> ()")) == 0
  expect catalog.search(signature) fails TooDeep {}
}

test "an operation that runs out of steps is reported, and doesn't hide the others" {
  columns = List.filled_by(500, i => "'column{i}").join(", ")
  catalog = catalog_of(["count: Row<{columns}> -> Int", "cast: 'a -> 'b"])
  query = "Row<Int> -> Int"
  _ = catalog.search(parse_signature(query), Limits { max_steps: 100 }) catch Unfinished(e) {
    expect e == Unfinished { max_steps: 100, undecided: [0], found: [only_match(catalog, query)] }
    expect e.text() == "the search gave up on 1 operation, with max_steps at 100"
    return
  }

  panic("the search should have given up")
}

test "a tree may have a name that text may not" {
  signature = Signature { inputs: [Type.named("’a", [])], outputs: [] }
  var catalog = Catalog.new()
  catalog.add("drop", signature)
  expect catalog.search(signature).map(found => found.kind()) == [:exact]
}

test "an invisible letter or mark after a name makes another name" {
  invisible = each("\u{34f}", "\u{3164}", "\u{e0100}")
  expect names(catalog_of(["neg: Int -> Int"]), "Int{invisible} -> Int") == []
}

test "a name with another number of arguments is another type" {
  catalog =
    catalog_of(["first: Tuple<A> -> A", "head: Tuple<'a> -> 'a", "left: Tuple<'a, 'b> -> 'a"])
  found = only_match(catalog, "Tuple<A, B> -> A")
  expect found.name == "left" and found.kind() == :specialized
}
