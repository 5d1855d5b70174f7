// The cheapest way to pair two sets of ports, without trying every order.
//
// This is the Hungarian method, by shortest augmenting paths. graph.min_cost_assignment would need
// an Effort to fit in 32 bits, and has no way to forbid a pair or to stop early.

// What it takes to pair two ports, or the sum of that over several pairs. Efforts are compared by
// these fields in turn, so `tie_break` only chooses among pairings that are otherwise as good.
// Whoever fills a table gives a higher one to the pairs that it would rather avoid.
pub data Effort { cost: Int = 0, conversions: Int = 0, tie_break: Int = 0 }

pub Effort is Ordered

pub fn Effort.plus(self, other: Effort) -> Effort {
  Effort {
    cost: @cost + other.cost,
    conversions: @conversions + other.conversions,
    tie_break: @tie_break + other.tie_break,
  }
}

pub fn Effort.minus(self, other: Effort) -> Effort {
  Effort {
    cost: @cost - other.cost,
    conversions: @conversions - other.conversions,
    tie_break: @tie_break - other.tie_break,
  }
}

// A pair's effort is never less than the sum of its row's and its column's potentials, and is equal
// to that if the two are paired.
type Column {
  row: Size? = none,
  potential: Effort = Effort {},

  // These belong to the search for the current row's path.
  distance: Effort? = none,
  previous: Size? = none,
  is_settled: Bool = false,
}

// Gives each row a column of its own, for the least total effort, and returns each column's row if
// it has one. Returns none if the rows can't all be paired. The table is in row order, with none
// for a pair that's forbidden. `spend` is told of the work as it's done, and may fail to stop it.
pub fn cheapest<E>(
  height: Size,
  width: Size,
  efforts: [Effort?],
  spend: fn(Size) fails E,
) -> List<Size?>? fails E {
  require efforts.size == height * width

  var columns = List.filled(width, Column {}), row_potentials = List.filled(height, Effort {})
  for start in 0..height {
    for edit column in columns {
      column = Column { row: column.row, potential: column.potential }
    }

    // Settle the nearest column, and go on from its row, until one is free.
    var row = start, last: Size? = none, reached = Effort {}
    loop {
      spend(width)
      relax(
        edit columns,
        efforts[row * width..(row + 1) * width],
        reached.minus(row_potentials[row]),
        last,
      )
      (nearest, distance) = try nearest_unsettled(columns)
      columns[nearest].is_settled = true
      (last, reached) = (nearest, distance)
      row = columns[nearest].row else break
    }

    row_potentials[start] = reached
    for edit column in columns {
      if column.is_settled and column.row is some(owner) and column.distance is some(distance) {
        gap = reached.minus(distance)
        column.potential = column.potential.minus(gap)
        row_potentials[owner] = row_potentials[owner].plus(gap)
      }
    }

    // Each row on the path moves on by one column, which makes room for the new row.
    while last is some(at) {
      previous = columns[at].previous
      columns[at].row = if previous is some(before) { columns[before].row } else { start }
      last = previous
    }
  }

  columns.map(column => column.row)
}

// Shortens the path to each column that's nearer through this row.
fn relax(edit columns: [Column], row: [Effort?], offset: Effort, previous: Size?) {
  for at, edit column in columns {
    if column.is_settled { continue }
    effort = row[at] else continue
    distance = offset.plus(effort).minus(column.potential)
    if column.distance is some(known) and known <= distance { continue }
    column.distance = distance
    column.previous = previous
  }
}

// A free column wins a tie, since it ends the path. That keeps many ports of one type quadratic.
fn nearest_unsettled(columns: [Column]) -> (Size, Effort)? {
  var nearest: (Size, Effort)? = none
  for at, column in columns {
    if column.is_settled { continue }
    distance = column.distance else continue
    if nearest is some((_, least))
        and (least < distance or (least == distance and column.row is not none)) {
      continue
    }

    nearest = (at, distance)
  }

  nearest
}
