import sigsearch { Limits, Match, Unfinished, Wire, parse_type }
import ./helpers { at_cost_one, catalog_of, names, only_match, wiring }

fn step_names(wire: Wire) -> List<Text> { wire.steps.map(step => step.conversion.name) }

test "steps are listed in the order that a value takes them" {
  catalog = catalog_of(["f: C -> D"], [("A -> B", 1), ("B -> C", 2), ("D -> E", 3), ("E -> F", 4)])
  found = only_match(catalog, "A -> F")
  expect found.kind() == :converted and found.cost() == 10
  expect step_names(found.adaptation.inputs[0]) == ["A -> B", "B -> C"]
  expect step_names(found.adaptation.outputs[0]) == ["D -> E", "E -> F"]
  expect names(catalog, "A -> F", Limits { max_cost: 10 }) == ["f"]
  expect names(catalog, "A -> F", each(Limits { max_cost: 9 }, Limits { max_chain: 1 })) == []
}

test "a conversion goes one way, and doesn't reach inside a type" {
  catalog = catalog_of(["next: Int -> Int", "mean: List<Float> -> Float"], [("Int -> Float", 1)])
  expect names(catalog, each("Float -> Int", "List<Int> -> Float")) == []
}

test "even a free conversion ranks after a reordering, and a cheap one before a dear one" {
  catalog = catalog_of(
    ["dear: (X, B) -> C", "cheap: (B, Y) -> C", "free: (Z, B) -> C", "swapped: (B, A) -> C"],
    [("A -> X", 5), ("A -> Y", 4), ("A -> Z", 0)],
  )
  expect names(catalog, "(A, B) -> C") == ["swapped", "free", "cheap", "dear"]
}

test "ports are reordered if that saves a conversion" {
  catalog = catalog_of(["scale: (Float, Int) -> Float"], [("Int -> Float", 0), ("Float -> Int", 0)])
  expect only_match(catalog, "(Int, Float) -> Float").kind() == :reordered
}

test "a variable may stand for a type that the query never names" {
  catalog = catalog_of(
    ["equal: ('a, 'a) -> Bool"],
    [("Int -> Json", 2), ("Date -> Json", 2), ("Int -> Text", 1), ("Date -> Text", 4)],
  )
  found = only_match(catalog, "(Int, Date) -> Bool")
  expect found.adaptation.bindings.get("a") == parse_type("Json") and found.cost() == 4
}

test "each use of a generic conversion has its own bindings" {
  catalog = catalog_of(["rows: List<List<'a>> -> Int"], [("'a -> List<'a>", 1)])
  steps = only_match(catalog, "Text -> Int").adaptation.inputs[0].steps
  expect steps.map(step => step.source()) == [parse_type("Text"), parse_type("List<Text>")]
}

test "a type that a conversion leaves open is bound by another port" {
  catalog = catalog_of(["check: (Result<'a, 'e>, 'e) -> 'a"], [("'v -> Result<'v, 'x>", 1)])
  step = only_match(catalog, "(Int, Text) -> Int").adaptation.inputs[0].steps[0]
  expect step.target() == parse_type("Result<Int, Text>")
}

test "a variable that any type would suit is bound to _" {
  catalog = catalog_of(["empty: () -> List<'a>"], [("List<'b> -> Int", 1)])
  expect only_match(catalog, "() -> Int").adaptation.bindings.get("a") == :named("_", [])
}

test "two variables that are bound to _ may still have to agree" {
  catalog = catalog_of(["pair: () -> Pair<'a, 'b>"], [("Pair<'x, 'x> -> Int", 1)])
  var found = only_match(catalog, "() -> Int")
  expect found.adaptation.bindings.values() == [:named("_", []), :named("_", [])]

  text = parse_type("Text")
  found.adaptation.bindings["a"] = text
  found.adaptation.outputs[0].steps[0].bindings["x"] = text
  expect found.adaptation.apply(found.signature) is none
  found.adaptation.bindings["b"] = text
  expect found.adaptation.apply(found.signature)?.text() == "() -> Int"
}

test "the largest costs add up" {
  catalog = catalog_of(["f: C -> C"], [("A -> B", 0xffff_ffff), ("B -> C", 0xffff_ffff)])
  expect only_match(catalog, "A -> C").cost() == 2 * 0xffff_ffff
}

test "conversions that grow a type without end make the search give up" {
  growing = each("'a -> List<'a>", "'a -> Pair<'a, 'a>")
  catalog = catalog_of(["f: A -> B", "g: C -> B"], [(growing, 0)])
  expect names(catalog, "A -> B", Limits {
    max_chain: 1 << 50,
    max_steps: 50_000,
  }) fails Unfinished { undecided: [1], found: [Match { id: 0, .. }], .. }
}

test "a wide generic operation is decided among many conversions" {
  types = List.filled_by(20, i => "T{i}")
  texts = types.flat_map(source => types.map(target => "{source} -> {target}"))
  catalog = catalog_of(["merge: ('a, 'b, 'a, 'b, 'a, 'b, 'a, 'b) -> 'a"], at_cost_one(texts))
  expect only_match(catalog, "({types[..8].join(", ")}) -> T0").cost() == 6
}

test "a known type finds its route without trying the others" {
  types = List.filled_by(400, i => "List<T{i}>")
  texts = types.map(target => "A -> {target}") + types.map(target => "B -> {target}")
  catalog = catalog_of(["f: ('a, 'a) -> 'a"], at_cost_one(texts + ["List<T399> -> C"]))
  expect only_match(catalog, "(A, B) -> C", Limits { max_steps: 50_000 }).cost() == 3
}

test "an operation is found among 5,000 upcasts, or as many downcasts" {
  upcasts = List.filled_by(5000, i => "Ref<C{i}> -> Ref<Object>")
  up = catalog_of(["load: Text -> Ref<C0>"], at_cost_one(upcasts))
  expect wiring(only_match(up, "Text -> Ref<Object>")) == "converted 1 [0] [0]"

  downcasts = List.filled_by(5000, i => "Ref<Object> -> Ref<C{i}>")
  down = catalog_of(["name: Ref<C4999> -> Text"], at_cost_one(downcasts))
  expect wiring(only_match(down, "Ref<Object> -> Text")) == "converted 1 [0] [0]"
}

test "a cheap match gets in after many dear ones, and a tie goes to the less general" {
  dear = List.filled(50, "dear: Y -> C"[..])
  catalog = catalog_of(dear + ["generic: X -> 'a", "generic: X -> 'a", "plain: X -> C"], [
    ("A -> X", 1),
    ("A -> Y", 2),
  ])
  expect names(catalog, "A -> C", Limits { max_results: 1 }) == ["plain"]
}

test "an operation that its summary rules out takes no steps" {
  columns = List.filled(500, "Int"[..]).join(", ")
  catalog = catalog_of(
    ["unreachable: Row<{columns}> -> Int", "dear: Table<{columns}> -> Int"],
    [("Text -> Table<Int>", 2)],
  )
  expect names(catalog, "Text -> Int", Limits { max_steps: 100, max_cost: 1 }) == []
}

test "a match prints its bindings, and the wires that aren't straight" {
  catalog = catalog_of(["f: ('a, B, C) -> ('a, D)"], [("X -> B", 1), ("D -> E", 2), ("E -> Y", 3)])
  expect only_match(catalog, "(A, C, X) -> (A, Y)").text() == """
    f: ('a, B, C) -> ('a, D)  [converted, cost 6]
      'a = A
      your input 1 -> its input 2
      your input 2 -> X -> B -> its input 1
      its output 1 -> D -> E -> E -> Y -> your output 1
    """
}

test "outputs are reordered and converted together" {
  var catalog = catalog_of(["measure: Image -> (Mask, Int, Int)"])
  catalog.add_conversion("to_float", parse_type("Int"), parse_type("Float"), cost: 1)
  expect only_match(catalog, "Image -> (Float, Int, Mask)").text() == """
    measure: Image -> (Mask, Int, Int)  [converted, cost 1]
      its output 1 -> to_float -> your output 0
      its output 2 -> your output 1
      its output 0 -> your output 2
    """
}

test "a type that a conversion leaves open is bound by the next conversion" {
  (ok, report, plot) =
    ("'a -> Result<'a, 'e>", "Result<Int, Error> -> Text", "Result<Float, Error> -> Image")
  catalog =
    catalog_of(["print: Text -> ()", "view: Image -> ()"], [(ok, 1), (report, 1), (plot, 1)])
  printed = only_match(catalog, "Int -> ()")
  expect printed.name == "print" and printed.cost() == 2
  expect step_names(printed.adaptation.inputs[0]) == [ok, report]
  expect printed.adaptation.inputs[0].steps[0].bindings.get("e") == parse_type("Error")

  viewed = only_match(catalog, "Float -> ()")
  expect viewed.name == "view" and viewed.cost() == 2
  expect names(catalog, "Bool -> ()") == []
}

test "the cheapest conversion that applies is used, whether or not it's generic" {
  var catalog = catalog_of(["use: Ref<B> -> ()"])
  catalog.add_conversion("dear", parse_type("Ref<A>"), parse_type("Ref<B>"), cost: 3)
  catalog.add_conversion("cheap", parse_type("Ref<A>"), parse_type("Ref<B>"), cost: 1)
  catalog.add_conversion("any", parse_type("Ref<'a>"), parse_type("Ref<B>"), cost: 2)
  (query, conversion, cost) = each(("Ref<A> -> ()", "cheap", 1), ("Ref<C> -> ()", "any", 2))
  found = only_match(catalog, query)
  expect step_names(found.adaptation.inputs[0]) == [conversion] and found.cost() == cost
}
