import sigsearch { Catalog, Limits, UnwiredInput, parse_signature, parse_type }
import ./helpers { catalog_of, names, only_match, wiring }

fn with_to_float(operations: [Str]) -> Catalog { catalog_of(operations, [("Int -> Float", 1)]) }

const resize = "resize: (Image, Filter, Int, Int) -> (Image, Float) [1 = bicubic]"

test "an input with a default can be wired like any other" {
  found = only_match(catalog_of([resize]), "(Image, Filter, Int, Int) -> (Image, Float)")
  expect found.kind() == :exact
  expect found.adaptation.unwired_inputs == [] and found.adaptation.unwired_outputs == []
}

test "each of the query's ports, each input with no default and some output have to be wired" {
  query = each(
    "(Image, Int) -> Image",
    "(Image, Filter, Int) -> Image",
    "(Image, Int, Int, Text) -> Image",
    "(Image, Int, Int) -> ()",
  )
  expect names(catalog_of([resize]), query) == []
}

test "a trimmed match prints its defaults and its unused outputs" {
  expect only_match(catalog_of([resize]), "(Image, Int, Int) -> Image").text() == """
    resize: (Image, Filter, Int, Int) -> (Image, Float)  [trimmed]
      your input 1 -> its input 2
      your input 2 -> its input 3
      its input 1 = bicubic
      its output 1 is unused
    """
}

test "a default is printed as it was given, even with a line break" {
  catalog = catalog_of(["label: (Image, Text) -> Image [1 = two\nlines]"])
  expect only_match(catalog, "Image -> Image").text() == """
    label: (Image, Text) -> Image  [trimmed]
      its input 1 = two
    lines
    """
}

test "trimmed matches come between reordered and converted ones, and go by their unwired ports" {
  catalog = with_to_float([
    "a: (Image, Float, Bool) -> Image [2 = on]",
    "b: (Float, Image) -> Image",
    "c: (Image, Int, Bool) -> (Image, Mask) [2 = on]",
    "d: (Int, Image) -> (Image, Mask)",
    "e: (Image, Bool, Int) -> Image [1 = on]",
    "f: (Int, Image) -> Image",
  ])
  query = "(Image, Int) -> Image"
  matches = catalog.search(parse_signature(query))
  expect matches.map(found => "{found.name} {found.kind().name} {found.cost()}") == [
    "f reordered 0", "e trimmed 0", "d trimmed 0", "c trimmed 0", "b converted 1", "a converted 1",
  ]
  expect names(catalog, query, Limits { max_unwired: 1 }) == ["f", "e", "d", "b", "a"]
  expect names(catalog, query, Limits { max_unwired: 0 }) == ["f", "b"]
}

test "an input with no default is wired, even if that takes a conversion" {
  catalog = with_to_float(["noise: (Int, Float) -> Image [0 = 42]"])
  found = only_match(catalog, "Int -> Image")
  expect wiring(found) == "converted 1 [1] [0]"
  expect found.adaptation.unwired_inputs == [UnwiredInput { port: 0, default: "42" }]
  expect names(catalog, "Int -> Image", Limits { max_cost: 0 }) == []
}

test "every input may be left to its default" {
  catalog =
    with_to_float(["noise: (Int, Float) -> Image [{each("0 = 42, 1 = 0.5", "1 = 0.5, 0 = 42")}]"])
  expect wiring(only_match(catalog, "Int -> Image")) == "trimmed 0 [0] [0]"
  expect only_match(catalog, "() -> Image").adaptation.unwired_inputs
    == [UnwiredInput { port: 0, default: "42" }, UnwiredInput { port: 1, default: "0.5" }]
}

test "of equally good adaptations, the one with the earliest ports is given" {
  catalog =
    with_to_float(["glow: (Image, Float, Float, Int) -> (Image, Image) [1 = a, 2 = b, 3 = c]"])
  expect wiring(only_match(catalog, "(Image, Float) -> Image")) == "trimmed 0 [0, 1] [0]"
  expect wiring(only_match(catalog, "(Float, Image) -> Image")) == "trimmed 0 [1, 0] [0]"
  expect wiring(only_match(catalog, "(Image, Int) -> Image")) == "trimmed 0 [0, 3] [0]"
}

test "later ports are wired if that keeps them in order" {
  catalog = with_to_float(["fade: (Float, Image, Float) -> Image [0 = a, 2 = b]"])
  expect wiring(only_match(catalog, "(Image, Float) -> Image")) == "trimmed 0 [1, 2] [0]"
}

test "ports are kept in order even if an earlier guess at a variable was as cheap" {
  catalog = catalog_of(["f: ('c, A, 'b, 'b, C) -> ('a, 'b, 'a) [1 = a, 4 = c]"], [("C -> A", 1)])
  expect wiring(only_match(catalog, "(C, C, A) -> (A, B)")) == "converted 1 [0, 2, 3] [1, 2]"
}

test "an earlier input counts for more than an earlier output" {
  catalog = catalog_of(["f: (A, B, 'a, C) -> ('a, A, B) [0 = a, 1 = b]"])
  expect wiring(only_match(catalog, "(C, A, B) -> A")) == "trimmed 0 [3, 0, 2] [1]"
}

test "a variable that only unwired outputs have is left open" {
  found = only_match(catalog_of(["pop: List<'a> -> ('a, List<'a>, 'e)"]), "List<Int> -> List<Int>")
  expect found.kind() == :trimmed and found.adaptation.unwired_outputs == [0, 2]
  expect found.adaptation.bindings.get("a") == parse_type("Int")
  expect found.adaptation.bindings.get("e") == :named("_", [])
}

test "a variable stands for one type, even if its output is unwired" {
  expect names(catalog_of(["larger: ('a, 'a) -> ('a, Bool)"]), "(Int, Text) -> Bool") == []
}

test "an empty default is a default" {
  catalog = catalog_of(["take: (List<'a>, Int) -> List<'a> [1 = ]"])
  expect only_match(catalog, "List<Text> -> List<Text>").adaptation.unwired_inputs
    == [UnwiredInput { port: 1, default: "" }]
}

test "a shader with 40 inputs, or with 10,000, is found within the default steps" {
  size = each(40, 10_000)
  inputs = List.filled(size / 4, "Color, Float, Float, Vector"[..]).join(", ")
  defaults = List.filled_by(size, input => "{input} = value {input}").join(", ")
  catalog = with_to_float(["shader: ({inputs}) -> ({"Float, ".repeat(8)}Shader) [{defaults}]"])
  found = only_match(catalog, "(Vector, Int, Color, Float, Float, Int) -> (Float, Shader)")
  expect wiring(found) == "converted 2 [3, 5, 8, 9, 10, 13] [0, 8]"
}

test "an output is found after 2,000 others that disagree with the input" {
  catalog = catalog_of(["route: 'a -> ({"'a, ".repeat(2000)}B)"])
  expect wiring(only_match(catalog, "A -> B")) == "trimmed 0 [0] [2000]"
}
