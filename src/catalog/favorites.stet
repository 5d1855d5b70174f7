// Marks operations as favorites. What that does to their rank is in ranking.stet.
part of catalog

pub data NoSuchOperation { id: Int }

NoSuchOperation is Shown {
  fn text(self) -> Text { "no operation has the id {@id}" }
}

// Makes an operation a favorite, if it isn't one already.
pub fn Catalog.mark_favorite(edit self, id: Int) fails NoSuchOperation {
  claim fails == (@operations.get(id) is none)
  claim if fails NoSuchOperation(refusal) { refusal.id == id and identical(self, old self) }
  claim if succeeds {
    every other: OperationId {
      @favorites.has(other) == (other == id or (old @favorites).has(other))
    }
  }

  @favorites.add(@known_id(id))
}

// Stops an operation being a favorite, if it is one.
pub fn Catalog.unmark_favorite(edit self, id: Int) fails NoSuchOperation {
  claim fails == (@operations.get(id) is none)
  claim if fails NoSuchOperation(refusal) { refusal.id == id and identical(self, old self) }
  claim if succeeds {
    every other: OperationId {
      @favorites.has(other) == (other != id and (old @favorites).has(other))
    }
  }

  @favorites.swap_remove(@known_id(id))
}

fn Catalog.known_id(self, id: Int) -> OperationId {
  if not (0 <= id < @operations.size) { fail NoSuchOperation { id } }
  id
}
