import random
import sigsearch { Limits }
import ./helpers { catalog_of, names }

// Each is ahead of the next by the rule in its name, and where it can be, behind it by a later
// rule.
const ladder: List<Text> = [
  "exact: (List<A>, B) -> A",
  "more names: (List<'a>, 'b) -> A",
  "fewer variables: ('a, 'b) -> A",
  "not reordered: (List<'a>, 'b) -> 'c",
  "more names, reordered: (B, List<A>) -> A",
  "fewer variables, reordered: (B, List<'a>) -> 'a",
  "not converted: (B, List<'a>) -> 'b",
  "cheaper: (Free2, List<'a>) -> 'b",
  "ports in order: ('a, Paid) -> 'b",
  "fewer conversions: (Paid, List<'a>) -> A",
  "last: (List<A>, Paid2) -> A",
]

test "each rule of the ranking decides only what those before it leave tied" (seed: u64) {
  var rng = random.new(seed), lines = ladder.map(line => line[..])
  expected = ladder.map(line => Text(line.cut(':').0))
  rng.shuffle(edit lines)
  catalog = catalog_of(lines, [
    ("B -> Free", 0),
    ("Free -> Free2", 0),
    ("B -> Paid", 1),
    ("Paid -> Paid2", 0),
  ])
  for max_results in 0..=ladder.size {
    expect names(catalog, "(List<A>, B) -> A", Limits { max_results }) == expected[..max_results]
  }
}

test "a tie goes to fewer variables, and then to the operation that was added first" {
  catalog = catalog_of(["two: 'a -> 'b", "z: 'b -> 'b", "a: 'a -> 'a"])
  expect names(catalog, "Int -> Int") == ["z", "a", "two"]
}

test "a favorite passes every match but the exact and the cheaper ones" {
  query = "(A, B) -> A"
  var catalog = catalog_of(
    [
      "exact: (A, B) -> A",
      "exact too: (A, B) -> A",
      "specialized: (A, 'b) -> A",
      "more general: ('a, 'b) -> 'a",
      "reordered: (B, A) -> A",
      "trimmed: (A, B) -> (A, B)",
      "free: (A, Free) -> A",
      "cheap: (A, Cheap) -> A",
      "cheap and reordered: (Cheap, A) -> A",
      "dear: (A, Dear) -> A",
    ],
    [("B -> Free", 0), ("B -> Cheap", 1), ("B -> Dear", 2)],
  )

  id = each(0..10)
  place = [0, 0, 2, 2, 2, 2, 2, 7, 7, 9][id]
  var expected = names(catalog, query)
  favorite = expected.remove(id)
  expected.insert(place, favorite)

  catalog.mark_favorite(id)
  for max_results in 0..=expected.size {
    expect names(catalog, query, Limits { max_results }) == expected[..max_results]
  }
}
