import random

// Tries every way to give the rows from `row` on a column that's still free.
fn least_total(size: Size, efforts: [Effort?], row: Size, free: [Size]) -> Effort? {
  if row == size { return Effort {} }
  free
    .filter_map(column => {
      rest = try least_total(size, efforts, row + 1, free.filter(other => other != column))
      (try efforts[row * size + column]).plus(rest)
    })
    .min()
}

test "the assignment is as cheap as the best of every order" (seed: u64) {
  var rng = random.new(seed)
  for size in 0..=6 {
    efforts: List<Effort?> = List.filled_by(size * size, _ => {
      if rng.below(3) == 0 { return none }
      some(Effort { cost: rng.below(4), conversions: rng.below(3), tie_break: rng.below(2) })
    })

    all: List<Size> = List.filled_by(size, i => i)
    least = least_total(size, efforts, 0, all)
    takers = cheapest(size, size, efforts, _ => {}) else {
      expect least is none
      continue
    }

    rows = takers.filter_map(row => row)
    var total = Effort {}
    for column, row in rows { total = total.plus(try efforts[row * size + column]) }
    expect rows.sorted() == all and total == least
  }
}
