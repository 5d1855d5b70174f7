import sigsearch { Catalog, Limits, NoSuchOperation, OperationId, parse_signature }
import ./helpers { catalog_of, names, only_match }

// The id of each match for Image -> Image, and whether it's a favorite.
fn marks(catalog: Catalog) -> List<(OperationId, Bool)> {
  catalog.search(parse_signature("Image -> Image")).map(found => (found.id, found.is_favorite))
}

test "favorites come first in their usual order, and max_results cuts the list after that" {
  query = "Image -> Image"
  var catalog = catalog_of(["invert: {query}", "sharpen: {query}", "grayscale: {query}"])
  catalog.mark_favorite(2)
  expect names(catalog, query) == ["grayscale", "invert", "sharpen"]
  expect names(catalog, query, Limits { max_results: 1 }) == ["grayscale"]

  catalog.mark_favorite(1)
  expect names(catalog, query) == ["sharpen", "grayscale", "invert"]

  catalog.unmark_favorite(2)
  catalog.unmark_favorite(1)
  expect marks(catalog) == [(0, false), (1, false), (2, false)]
}

test "a favorite passes a match that has fewer unwired ports" {
  var catalog = catalog_of([
    "flip: (Image, Bool) -> Image [1 = on]",
    "blur: (Image, Float, Int) -> Image [1 = 2.0, 2 = 1]",
  ])
  catalog.mark_favorite(1)
  matches = catalog.search(parse_signature("Image -> Image"))
  expect matches.map(found => found.text()).join("\n") == """
    blur: (Image, Float, Int) -> Image  [trimmed, favorite]
      its input 1 = 2.0
      its input 2 = 1
    flip: (Image, Bool) -> Image  [trimmed]
      its input 1 = on
    """
}

test "a trimmed favorite passes a reordered match" {
  query = "(Image, Int) -> Image"
  var catalog = catalog_of([
    "pixelate: (Int, Image) -> Image",
    "posterize: (Image, Int, Bool) -> Image [2 = off]",
  ])
  expect names(catalog, query) == ["pixelate", "posterize"]
  catalog.mark_favorite(1)
  expect names(catalog, query) == ["posterize", "pixelate"]
}

test "a favorite passes a match of the same cost, but still has to fit within the limits" {
  query = "(Image, Int) -> Image"
  var catalog = catalog_of(
    ["rotate: (Image, Float) -> Image", "fade: (Float, Image) -> Image"],
    [("Int -> Float", 1)],
  )
  catalog.mark_favorite(1)
  expect catalog.search(parse_signature(query)).map(found => Text(found.text().lines()[0])) == [
    "fade: (Float, Image) -> Image  [converted, cost 1, favorite]",
    "rotate: (Image, Float) -> Image  [converted, cost 1]",
  ]
  expect names(catalog, query, Limits { max_cost: 0 }) == []
  expect names(catalog, "Text -> Image") == []
}

test "marking twice is marking once, and unmarking what isn't marked does nothing" {
  var catalog = catalog_of(["invert: Image -> Image", "invert: Image -> Image"])
  catalog.unmark_favorite(0)
  catalog.mark_favorite(1)
  catalog.mark_favorite(1)
  expect marks(catalog) == [(1, true), (0, false)]
  catalog.unmark_favorite(1)
  expect marks(catalog) == [(0, false), (1, false)]
}

test "the last of 100,000 operations comes first once it's a favorite" {
  var catalog = Catalog.new()
  signature = parse_signature("Image -> Image")
  for _ in 0..100_000 { catalog.add("invert", copy signature) }
  catalog.mark_favorite(99_999)
  found = marks(catalog)
  expect found[0] == (99_999, true) and found[1..] == List.filled_by(19, id => (Size(id), false))
}

test "an id that no operation has is refused, and nothing changes" {
  var catalog = catalog_of(["invert: Image -> Image", "invert: Image -> Image"])
  catalog.mark_favorite(0)
  id = each(2, -1, Int.min_value(), Int.max_value())
  expect catalog.mark_favorite(id) fails NoSuchOperation(refusal) and refusal.id == id
  expect catalog.unmark_favorite(id) fails NoSuchOperation(refusal) and refusal.id == id

  // The operation that gets id 2 isn't a favorite either.
  catalog.add("invert", parse_signature("Image -> Image"))
  expect marks(catalog) == [(0, true), (1, false), (2, false)]
}

test "a NoSuchOperation names the id" {
  expect NoSuchOperation { id: 2 }.text() == "no operation has the id 2"
}

test "a favorite says so last in its brackets, until it's unmarked" {
  var catalog = catalog_of(["half: Float -> Float"], [("Int -> Float", 1)])
  catalog.mark_favorite(0)
  expect only_match(catalog, "Float -> Float").text() == "half: Float -> Float  [exact, favorite]"
  expect only_match(catalog, "Int -> Float").text().lines()[0]
    == "half: Float -> Float  [converted, cost 1, favorite]"

  catalog.unmark_favorite(0)
  expect only_match(catalog, "Float -> Float").text() == "half: Float -> Float  [exact]"
}
