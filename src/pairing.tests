import random

// Every way to give each column a port of its own.
fn all_pairings(width: Size, height: Size) -> List<List<Size>> {
  ports: List<Size> = List.filled_by(height, port => port)
  var pairings: List<List<Size>> = [[]]
  for _ in 0..width {
    pairings = pairings.flat_map(
      taken => ports.filter(port => not taken.has(port)).map(port => taken + [port])
    )
  }

  pairings
}

// The smaller is better: the least effort, then ports in order, then the earliest ports wired. It's
// none if the pairing isn't allowed.
fn standing(grid: Table, ports: [Size]) -> (Effort, Bool, List<Bool>)? {
  is_unwired = List.filled_by(grid.height(), port => not ports.has(port))
  for port, is_optional in grid.is_optional {
    if is_unwired[port] and not is_optional { return none }
  }

  var total = Effort {}
  for column, port in ports { total = total.plus(try grid.row(port)[column]) }
  (total, not ports.is_sorted(), is_unwired)
}

test "with spare ports, the pairing is as good as the best of them all" (seed: u64) {
  var rng = random.new(seed)
  for _ in 0..40 {
    width = rng.below(5)
    height = width + 1 + rng.below(3)
    spread = 1 + rng.below(3)
    efforts: List<Effort?> = List.filled_by(width * height, _ => {
      if rng.below(3) == 0 { return none }
      some(Effort { cost: rng.below(spread), conversions: rng.below(spread) })
    })

    grid = Table { width, efforts, is_optional: List.filled_by(height, _ => rng.below(4) > 0) }
    best = all_pairings(width, height).filter_map(ports => standing(grid, ports)).min()
    found = grid.best_pairing(_ => {})
    expect (found is none) == (best is none)
    if found is some(ports) { expect standing(grid, ports) == best }
  }
}
