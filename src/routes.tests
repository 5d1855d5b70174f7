import ./syntax { parse_signature }

// Lists each route's end and cost, for conversions that are given as signatures.
fn ends(declared: [(Str, u32)], side: Side, start: Str, limits: Limits = Limits {}) -> Text {
  var symbols = Symbols.new(), conversions = Conversions.new(), unifier = Unifier.new()
  for (text, cost) in declared {
    signature = parse_signature(text)
    conversion = Conversion {
      name: text,
      source: signature.inputs[0],
      target: signature.outputs[0],
      cost,
    }

    conversions.add(edit symbols, conversion)
  }

  query = symbols.query(parse_signature("{start} -> ()"))
  unifier.allow(limits.max_steps)
  routes = conversions.routes(edit unifier, side, query.ports[0], limits)
  routes.map(route => "{query.vocabulary.type_of(route.end.terms[0])} {route.cost}").join(", ")
}

test "a dear shortcut is taken only when the cheap way is too long" {
  declared: List<(Str, u32)> = [("A -> B", 1), ("B -> C", 1), ("A -> C", 5), ("C -> D", 1)]
  expect ends(declared, :input, "A", Limits { max_chain: 0 }) == "A 0"
  expect ends(declared, :input, "A", Limits { max_chain: 2 }) == "A 0, B 1, C 2, D 6"
  expect ends(declared, :input, "A", Limits { max_chain: 3 }) == "A 0, B 1, C 2, D 3"
  expect ends(declared, :input, "A", Limits { max_cost: 2 }) == "A 0, B 1, C 2"
}

test "an output's routes go backward, and may end in an unknown" {
  declared: List<(Str, u32)> = [("List<'a> -> Int", 2), ("Int -> Text", 1)]
  expect ends(declared, :output, "Text") == "Text 0, Int 1, List<_> 3"
}

test "a conversion from any type applies whether it was declared early or late" {
  declared: List<(Str, u32)> = [("'a -> Early", 1), ("A -> B", 2), ("'a -> Late", 3)]
  expect ends(declared, :input, "A", Limits { max_chain: 1 }) == "A 0, Early 1, B 2, Late 3"
  expect ends(declared, :input, "Z", Limits { max_chain: 1 }) == "Z 0, Early 1, Late 3"
}

test "a cycle that costs nothing ends" {
  declared: List<(Str, u32)> = [("A -> B", 0), ("B -> A", 0), ("'a -> 'a", 0)]
  expect ends(declared, :input, "A", Limits { max_chain: 1 << 50 }) == "A 0, B 0"
}
