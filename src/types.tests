import ./syntax { parse_type }

test "variables are replaced all at once" {
  bindings: Bindings = Map.of_pairs([("a", parse_type("List<'b>")), ("b", parse_type("'a"))])
  expect parse_type("Map<'a, 'b>").substitute(bindings) == parse_type("Map<List<'b>, 'a>")
}

test "a variable needs a binding" { expect parse_type("List<'a>").substitute(Map()) is none }
