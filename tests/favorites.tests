import sigsearch { Catalog, NoSuchOperation, OperationId, parse_signature }
import ./helpers { catalog_of, only_match }

// The id of each match for Image -> Image, and whether it's a favorite.
fn marks(catalog: Catalog) -> List<(OperationId, Bool)> {
  catalog.search(parse_signature("Image -> Image")).map(found => (found.id, found.is_favorite))
}

test "an id that no operation has is refused, and nothing changes" {
  var catalog = catalog_of(["invert: Image -> Image", "invert: Image -> Image"])
  catalog.mark_favorite(0)
  id = each(2, -1, Int.min_value(), Int.max_value())
  expect catalog.mark_favorite(id) fails NoSuchOperation(refusal) and refusal.id == id
  expect catalog.unmark_favorite(id) fails NoSuchOperation(refusal) and refusal.id == id

  // The operation that gets id 2 isn't a favorite either.
  catalog.add("invert", parse_signature("Image -> Image"))
  expect marks(catalog) == [(0, true), (1, false), (2, false)]
}

test "the error names the id" {
  expect NoSuchOperation { id: 2 }.text() == "no operation has the id 2"
}

test "a favorite says so last in its brackets, until it's unmarked" {
  var catalog = catalog_of(["half: Float -> Float"], [("Int -> Float", 1)])
  catalog.mark_favorite(0)
  expect only_match(catalog, "Float -> Float").text() == "half: Float -> Float  [exact, favorite]"
  expect only_match(catalog, "Int -> Float").text().lines()[0]
    == "half: Float -> Float  [converted, cost 1, favorite]"

  catalog.unmark_favorite(0)
  expect only_match(catalog, "Float -> Float").text() == "half: Float -> Float  [exact]"
}
