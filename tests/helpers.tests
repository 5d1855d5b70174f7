import sigsearch { Catalog, Limits, Match, parse_signature }

// Each line is a name, a colon and a signature.
pub fn catalog_of(operations: [Str]) -> Catalog {
  var catalog = Catalog.new()
  for line in operations {
    (name, signature) = line.cut(':')
    catalog.add(name, parse_signature(signature else panic("a line needs a colon")))
  }

  catalog
}

pub fn names(catalog: Catalog, query: Str, limits: Limits = Limits {}) -> List<Text> {
  catalog.search(parse_signature(query), limits).map(found => found.name)
}

pub fn only_match(catalog: Catalog, query: Str, limits: Limits = Limits {}) -> Match {
  [found] = catalog.search(parse_signature(query), limits) else panic("expected one match")
  found
}
