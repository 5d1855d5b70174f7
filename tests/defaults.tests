import sigsearch { Catalog, InvalidDefault, OperationId, Signature, Type, parse_signature }

fn add_take(edit catalog: Catalog, defaults: [(Int, Text)]) -> OperationId {
  signature = parse_signature("(List<'a>, Int) -> List<'a>")
  catalog.add_with_defaults("take", signature, Map.of_pairs(defaults))
}

test "a default for a generic or missing input is refused, and nothing is added" {
  var catalog = Catalog.new()
  expect add_take(edit catalog, [(0, "[]")]) fails InvalidDefault.generic_input(0)
  expect add_take(edit catalog, [(2, "1")]) fails InvalidDefault.no_such_input(2)
  expect add_take(edit catalog, [(-1, "1")]) fails InvalidDefault.no_such_input(-1)
  expect add_take(edit catalog, [(1, "1"), (3, "1"), (0, "[]")]) fails InvalidDefault.no_such_input(
    3
  )
  expect add_take(edit catalog, [(1, "")]) == 0
}

test "a variable anywhere in an input's type rules out a default" {
  var catalog = Catalog.new()
  signature = parse_signature("(A, {each("'a", "Map<A, List<'a>>", "Map<'a, A>")}) -> B")
  expect catalog.add_with_defaults("f", signature, Map.of_pairs([
    (1, "x"),
  ])) fails InvalidDefault.generic_input(1)
}

test "an InvalidDefault names the input" {
  expect InvalidDefault.no_such_input(2).text()
    == "input 2 can't have a default, since there's no such input"
  expect InvalidDefault.generic_input(0).text()
    == "input 0 can't have a default, since its type has a variable"
}

test "an input with a default may be as deep as any other, and no deeper" {
  var deep = Type.named("A", []), catalog = Catalog.new()
  for _ in 0..99 { deep = :named("List", [deep]) }
  too_deep = Signature { inputs: [:named("List", [deep])], outputs: [] }
  expect catalog.add_with_defaults("f", too_deep, Map.of_pairs([(0, "")])) fails TooDeep {}
  deepest = Signature { inputs: [deep], outputs: [] }
  expect catalog.add_with_defaults("f", deepest, Map.of_pairs([(0, "")])) == 0
}

// This wouldn't compile if `add` could fail in a new way.
fn add_plainly(edit catalog: Catalog, signature: Signature) -> OperationId fails TooDeep {
  catalog.add("plain", signature)
}

test "operations with and without defaults are numbered together" {
  var catalog = Catalog.new()
  expect add_take(edit catalog, [(1, "1")]) == 0
  expect add_plainly(edit catalog, parse_signature("A -> B")) == 1
  expect add_take(edit catalog, []) == 2
}
