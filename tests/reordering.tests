import sigsearch { parse_type }
import ./helpers { catalog_of, names, only_match }

test "each wire names the port that it goes to" {
  catalog = catalog_of(["split: (A, B, C) -> (D, E)"])
  found = only_match(catalog, "(B, C, A) -> (E, D)")
  expect found.kind() == :reordered
  expect found.adaptation.inputs.map(wire => wire.port) == [1, 2, 0]
  expect found.adaptation.outputs.map(wire => wire.port) == [1, 0]
}

test "a reordered match ranks after those that need no adapting" {
  catalog = catalog_of([
    "times: (Int, Text) -> Text",
    "first: ('a, 'b) -> 'a",
    "repeat: (Text, Int) -> Text",
  ])
  expect names(catalog, "(Text, Int) -> Text") == ["repeat", "first", "times"]
}

test "an input never stands in for an output, and no port is used twice" {
  catalog = catalog_of(["print: Int -> Text", "pad: (Int, Int, Text) -> Text"])
  expect names(catalog, each("Text -> Int", "(Int, Text, Text) -> Text")) == []
}

test "ports of one type stay where they are" {
  catalog = catalog_of(["mix: (Float, Color, Float, Mode, Float) -> Color"])
  found = only_match(catalog, "(Float, Mode, Float, Color, Float) -> Color")
  expect found.adaptation.inputs.map(wire => wire.port) == [0, 3, 2, 1, 4]
}

test "the output can decide the order of the inputs" {
  catalog = catalog_of(["zip: (List<'a>, List<'b>) -> List<Pair<'a, 'b>>"])
  found = only_match(catalog, "(List<Int>, List<Text>) -> List<Pair<Text, Int>>")
  expect found.adaptation.inputs.map(wire => wire.port) == [1, 0]
  expect found.adaptation.bindings.get("a") == parse_type("Text")
}

test "a node with 200 inputs is matched, or ruled out, within the default limits" {
  types = List.filled_by(200, i => "T{i % 7}")
  catalog = catalog_of(["shader: ('a, {types.join(", ")}) -> 'a"])
  expect only_match(catalog, "({types.reversed().join(", ")}, Mesh) -> Mesh").kind() == :reordered
  expect names(catalog, "({types.reversed().join(", ")}, Mesh) -> T0") == []
}
