import ./syntax { parse_type }

test "templates that differ only in their variables' names have the same pattern" {
  var symbols = Symbols.new()
  first = symbols.template([parse_type("Map<'k, 'v>"), parse_type("'v")])
  second = symbols.template([parse_type("Map<'v, 'k>"), parse_type("'k")])
  expect first.pattern == second.pattern and second.variables == ["v", "k"]
}

test "a query's type comes back as it was, whether or not the catalog knows its names" {
  var symbols = Symbols.new()
  _ = symbols.template([parse_type("List<a>")])
  var vocabulary = Vocabulary.new(symbols)
  tree = parse_type("Row<List<a>, 'a, b, 'b>")
  term = vocabulary.fixed_term(tree)
  expect vocabulary.type_of(term) == tree
}
