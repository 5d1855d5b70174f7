import sigsearch { UnwiredInput, parse_type }
import ./helpers { catalog_of, names, only_match, wiring }

test "each wire names the port that it goes to" {
  catalog = catalog_of(["split: (A, B, C) -> (D, E)"])
  found = only_match(catalog, "(B, C, A) -> (E, D)")
  expect found.kind() == :reordered
  expect found.adaptation.inputs.map(wire => wire.port) == [1, 2, 0]
  expect found.adaptation.outputs.map(wire => wire.port) == [1, 0]
}

test "a reordered match ranks after those that need no adapting" {
  catalog = catalog_of([
    "times: (Int, Text) -> Text",
    "first: ('a, 'b) -> 'a",
    "repeat: (Text, Int) -> Text",
  ])
  expect names(catalog, "(Text, Int) -> Text") == ["repeat", "first", "times"]
}

test "an input never stands in for an output, and no port is used twice" {
  catalog = catalog_of(["print: Int -> Text", "pad: (Int, Int, Text) -> Text"])
  expect names(catalog, each("Text -> Int", "(Int, Text, Text) -> Text")) == []
}

test "ports of one type stay where they are" {
  catalog = catalog_of(["mix: (Float, Color, Float, Mode, Float) -> Color"])
  found = only_match(catalog, "(Float, Mode, Float, Color, Float) -> Color")
  expect found.adaptation.inputs.map(wire => wire.port) == [0, 3, 2, 1, 4]
}

test "the output can decide the order of the inputs" {
  catalog = catalog_of(["zip: (List<'a>, List<'b>) -> List<Pair<'a, 'b>>"])
  found = only_match(catalog, "(List<Int>, List<Text>) -> List<Pair<Text, Int>>")
  expect found.adaptation.inputs.map(wire => wire.port) == [1, 0]
  expect found.adaptation.bindings.get("a") == parse_type("Text")
}

test "a node with 200 inputs is matched, or ruled out, within the default limits" {
  types = List.filled_by(200, i => "T{i % 7}")
  catalog = catalog_of(["shader: ('a, {types.join(", ")}) -> 'a"])
  expect only_match(catalog, "({types.reversed().join(", ")}, Mesh) -> Mesh").kind() == :reordered
  expect names(catalog, "({types.reversed().join(", ")}, Mesh) -> T0") == []
}

test "a width and a height keep their order, as inputs and as outputs" {
  catalog = catalog_of(["resize: (Image, Int, Int) -> Image", "open: Path -> (Image, Int, Int)"])
  expect wiring(only_match(catalog, "(Int, Int, Image) -> Image")) == "reordered 0 [1, 2, 0] [0]"
  expect wiring(only_match(catalog, "Path -> (Int, Int, Image)")) == "reordered 0 [0] [1, 2, 0]"
}

test "values of one type keep their order among unwired ports" {
  catalog = catalog_of(["range: (Int, Int, Int) -> (List<Int>, Int) [0 = 0, 2 = 1]"])
  found = only_match(catalog, "(Int, Int) -> (Int, List<Int>)")
  expect wiring(found) == "trimmed 0 [0, 1] [1, 0]"
  expect found.adaptation.unwired_inputs == [UnwiredInput { port: 2, default: "1" }]
}

test "converted values keep their order, if they or their ports have one type" {
  (operation, query) = each(
    ("scale: (Image, Float, Float) -> Image", "(Int, Float, Image) -> Image"),
    ("blur: (Image, Float, Int) -> Image", "(Int, Int, Image) -> Image"),
    ("clamp: (Image, 'a, Float) -> List<'a>", "(Int, Float, Image) -> List<Float>"),
  )
  found = only_match(catalog_of([operation], [("Int -> Float", 1)]), query)
  expect wiring(found) == "converted 1 [1, 2, 0] [0]"
  expect found.adaptation.inputs.map(wire => wire.steps.size) == [1, 0, 0]
}
