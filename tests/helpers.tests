import sigsearch { Catalog, Cost, Defaults, Limits, Match, Unfinished, parse_signature }

pub const everyday_conversions: List<Text> = [
  "Int -> Float",
  "Float -> Int",
  "Bool -> Int",
  "Float -> Color",
  "Float -> Vector",
  "Vector -> Color",
  "Color -> Image",
  "Image -> Mask",
  "Mask -> Image",
  "Text -> Int",
  "Text -> Path",
  "Path -> Image",
  "'a -> List<'a>",
  "'a -> Option<'a>",
  "'a -> Result<'a, 'e>",
  "'b -> Fn<'a, 'b>",
  "'a -> Text",
  "List<'a> -> Int",
  "List<'a> -> 'a",
  "Option<'a> -> 'a",
  "Result<'a, 'e> -> Option<'a>",
]

// Each line is a name, a colon, a signature and any defaults, as in
// "f: (A, B) -> C [0 = a, 1 = b]". A conversion is named by its own text.
pub fn catalog_of(operations: [Str], conversions: [(Str, Cost)] = []) -> Catalog {
  var catalog = Catalog.new()
  for line in operations {
    (name, rest) = line.cut(':')
    (signature, defaults) = (rest else panic("a line needs a colon")).cut('[')
    if defaults is some(text) {
      catalog.add_with_defaults(name, parse_signature(signature), parse_defaults(text))
    } else {
      catalog.add(name, parse_signature(signature))
    }
  }

  for (text, cost) in conversions {
    signature = parse_signature(text)
    catalog.add_conversion(text, signature.inputs[0], signature.outputs[0], cost)
  }

  catalog
}

pub fn at_cost_one(conversions: [Text]) -> List<(Str, Cost)> {
  conversions.map(text => (text[..], Cost(1)))
}

fn parse_defaults(text: Str) -> Defaults {
  Map.of_pairs(text.trim_suffix("]").split(',').map(item => {
    (input, value) = item.cut('=')
    number = input.trim().to_int() else panic("a default needs its input's number")
    (number, Text((value else panic("a default needs a value")).trim()))
  }))
}

pub fn names(catalog: Catalog, query: Str, limits: Limits = Limits {}) -> List<Text> {
  catalog.search(parse_signature(query), limits).map(found => found.name)
}

// The names of the matches, and the ids of the operations that were given up on.
pub fn outcome(
  catalog: Catalog,
  query: Str,
  limits: Limits = Limits {},
) -> (List<Text>, List<Size>) {
  found = names(catalog, query, limits) catch Unfinished(partial) {
    expect partial.max_steps == limits.max_steps and not partial.undecided.is_empty()
    return (partial.found.map(kept => kept.name), partial.undecided)
  }

  (found, [])
}

pub fn only_match(catalog: Catalog, query: Str, limits: Limits = Limits {}) -> Match {
  [found] = catalog.search(parse_signature(query), limits) else panic("expected one match")
  found
}

// The kind and cost, and the operation's ports for the query's inputs and outputs.
pub fn wiring(found: Match) -> Text {
  inputs = found.adaptation.inputs.map(wire => wire.port)
  outputs = found.adaptation.outputs.map(wire => wire.port)
  "{found.kind().name} {found.cost()} {inputs} {outputs}"
}
