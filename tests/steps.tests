// Each kind of work that can grow has to be paid for in steps, or `max_steps` wouldn't bound it.
import sigsearch { Catalog, Limits, Unfinished }
import ./helpers { at_cost_one, catalog_of, names, only_match }

fn numbered(prefix: Str, count: Size) -> List<Text> { List.filled_by(count, i => "{prefix}{i}") }

fn repeated(text: Str, count: Size) -> Text { List.filled(count, text).join(", ") }

fn expect_steps_between(low: Size, high: Size, catalog: Catalog, query: Str) {
  limits = Limits { max_chain: 1000, max_steps: low }
  expect names(catalog, query, limits) fails Unfinished { undecided: [0], .. }
  expect names(catalog, query, Limits { ..limits, max_steps: high }) succeeds
}

test "an operation pays for each name in its types, once to load it and once to hash it" {
  catalog = catalog_of(["f: Row<{repeated("Int", 600)}> -> B"])
  expect_steps_between(1150, 1250, catalog, "Row<Int> -> B")
}

test "the table of all pairs of ports is paid for, even if the first port fits nowhere" {
  catalog = catalog_of(["f: ({repeated("List<A>", 200)}) -> ()"])
  expect_steps_between(20_000, 80_000, catalog, "({repeated("List<B>", 200)}) -> ()")
}

test "a pairing that keeps changing its mind is paid for" {
  texts = List.filled_by(900, i => "T{i / 30} -> U{i % 30}")
  catalog = catalog_of(
    ["f: ({numbered("U", 30).join(", ")}) -> ()"],
    List.filled_by(900, i => (texts[i][..], u32((i / 30) * (i % 30)))),
  )
  expect_steps_between(8000, 40_000, catalog, "({numbered("T", 30).join(", ")}) -> ()")
}

test "the types that are listed for a variable are paid for, even if the first one fits" {
  texts = numbered("A -> T", 2000)
  catalog = catalog_of(["f: ('a, 'a, {numbered("'v", 38).join(", ")}) -> ()"], at_cost_one(texts))
  expect_steps_between(50_000, 200_000, catalog, "(B, {repeated("A", 39)}) -> ()")
}

test "a chain is paid for by its length each time that it grows" {
  texts = List.filled_by(200, i => "T{i} -> T{i + 1}")
  catalog = catalog_of(["f: T200 -> ()"], at_cost_one(texts))
  expect_steps_between(10_000, 40_000, catalog, "T0 -> ()")
}

test "40 variables that each disagree at first are settled within the default steps" {
  (variables, types) = (numbered("'v", 40).join(", "), numbered("T", 40))
  catalog = catalog_of(["f: ({variables}) -> ({variables})"])
  expect only_match(catalog, "({types.join(", ")}) -> ({types.reversed().join(", ")})").kind()
    == :reordered
}

test "ten variables that are passed through need more than the default steps to be ruled out" {
  (variables, types) = (numbered("'v", 10).join(", "), numbered("T", 11))
  catalog = catalog_of(["pass: ({variables}) -> ({variables})"])
  query = "({types[..10].join(", ")}) -> ({types[1..].join(", ")})"
  expect names(catalog, query) fails Unfinished { undecided: [0], found: [], .. }
  expect names(catalog, query, Limits { max_steps: 100_000_000 }) == []
}

test "ten inputs that share a variable are decided, when any type can be cast to any other" {
  catalog =
    catalog_of(["list: ({repeated("'a", 10)}) -> List<'a>"], [("'a -> Any", 1), ("Any -> 'a", 1)])
  expect only_match(catalog, "({numbered("T", 10).join(", ")}) -> Image").cost() == 12
}

test "six variables that have nothing to do with each other are decided" {
  (variables, inputs) = (numbered("'v", 6).join(", "), numbered("T", 6).join(", "))
  catalog = catalog_of(
    ["pass: ({variables}) -> ({variables})"],
    [("'a -> List<'a>", 1), ("List<'a> -> 'a", 1), ("'a -> Text", 1), ("List<'a> -> Int", 1)],
  )
  expect names(catalog, "({inputs}) -> (Int, Text, Int, Text, Int, Mesh)") == []
  expect only_match(catalog, "({inputs}) -> (Int, Text, Int, Text, Int, Text)").cost() == 9
}

// Each is a way to write a class's type, with its name in place of the #.
const spellings: List<Text> = ["#", "Ref<#>", "Ref<Ref<#>>", "Pair<#, Error>", "Pair<Key, List<#>>"]

// With these, some chains end in types that are partly open.
const generic_conversions: List<Text> = [
  "'a -> Pair<'a, 'e>", "Pair<'k, 'a> -> 'a", "Ref<'a> -> 'a",
]

test "steps grow with the number of casts and not its square, however their types are spelled" {
  spelling = spellings[each(0..spellings.size)]
  root = spelling.replace("#", "Object")
  classes = numbered("C", 1000).map(name => spelling.replace("#", name))
  casts = classes.flat_map(class => ["{class} -> {root}", "{root} -> {class}"])
  texts = if each(false, true) { casts + generic_conversions } else { casts }
  operation = "f: {classes[1]} -> {classes[2]}"
  catalog = catalog_of([operation], at_cost_one(texts))
  limits = Limits { max_chain: 3, max_steps: 500 * casts.size }
  expect only_match(catalog, "{root} -> {root}", limits).cost() == 2
}
