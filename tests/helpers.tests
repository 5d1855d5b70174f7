import sigsearch { Catalog, Cost, Limits, Match, parse_signature }

// Each line is a name, a colon and a signature. A conversion is named by its own text.
pub fn catalog_of(operations: [Str], conversions: [(Str, Cost)] = []) -> Catalog {
  var catalog = Catalog.new()
  for line in operations {
    (name, signature) = line.cut(':')
    catalog.add(name, parse_signature(signature else panic("a line needs a colon")))
  }

  for (text, cost) in conversions {
    signature = parse_signature(text)
    catalog.add_conversion(text, signature.inputs[0], signature.outputs[0], cost)
  }

  catalog
}

pub fn names(catalog: Catalog, query: Str, limits: Limits = Limits {}) -> List<Text> {
  catalog.search(parse_signature(query), limits).map(found => found.name)
}

pub fn only_match(catalog: Catalog, query: Str, limits: Limits = Limits {}) -> Match {
  [found] = catalog.search(parse_signature(query), limits) else panic("expected one match")
  found
}
