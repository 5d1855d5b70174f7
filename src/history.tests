import ./syntax { parse_signature }
import ./terms { Symbols }
import ./unifier { OutOfSteps }

// One side's ports after some guesses. Each port may take any of the query's ports at no effort,
// but for the first, which has this row. A longer one goes on to the next ports. The query has one
// port fewer if any is optional.
data Outcome {
  types: Str,
  settled: List<Size> = [0],
  row: List<Effort?> = [],
  optional: List<Size> = [],
}

// Whether each outcome in turn is worth going on with.
fn verdicts(outcomes: [Outcome], steps: Size = 10_000) -> List<Bool> {
  var symbols = Symbols.new(), unifier = Unifier.new(), history = History.new()
  unifier.allow(steps)
  outcomes.map(outcome => {
    types = parse_signature("({outcome.types}) -> ()").inputs
    instance = unifier.load(symbols.template(types).pattern)
    var efforts = copy outcome.row
    width = if outcome.optional.is_empty() { types.size } else { types.size - 1 }
    efforts.grow_to(types.size * width, Effort {})
    is_optional = List.filled_by(types.size, port => outcome.optional.has(port))
    history.record(
      edit unifier,
      List.filled_by(types.size, port => instance.term(port)),
      List.filled_by(types.size, port => outcome.settled.has(port)),
      Table { width, efforts, is_optional },
    )
  })
}

fn costing(costs: [Int?]) -> Outcome {
  Outcome { types: "A, 'a, 'a", row: costs.map(cost => cost.map(known => Effort { cost: known })) }
}

test "guesses count only if they take some port for less than all before them" {
  outcomes = [
    costing([1, 5, none]),
    costing([5, 1, none]),
    costing([1, 1, none]),
    costing([9, 9, 9]),
    costing([2, 0, 9]),
  ]
  expect verdicts(outcomes) == [true, true, false, true, true]
}

test "leaving a port in place counts as less" {
  moved = Outcome { types: "A, 'a, 'a", row: [Effort { tie_break: 1 }] }
  expect verdicts([moved, Outcome { types: "A, 'a, 'a" }, moved]) == [true, true, false]
}

fn is_new_after(first: Str, second: Str) -> Bool {
  verdicts([Outcome { types: first }, Outcome { types: second }])[1]
}

test is_new_after {
  "A, 'a, 'a, B", "C, 'b, 'b, List<'c>"     => false
  "A, 'a, 'a, B", "'a, 'a, 'a, B"           => false
  "A, 'a, 'a, B", "A, 'a, 'a, Pair<'b, 'b>" => false
  "A, 'a, 'a, B", "A, List<'a>, 'a, B"      => true
  "A, 'a, 'a, B", "A, 'a, List<'a>, B"      => true
  "A, 'a, 'a, B", "A, 'a, B, 'a"            => true
  "A, 'a, 'a, 'b, 'b", "A, 'a, 'b, 'a, 'b"  => true
}

test "listing the sets is paid for" {
  outcome = Outcome { types: "A, A, A, A, A, A, A, A, 'a, 'a" }
  expect verdicts([outcome], steps: 5000) fails OutOfSteps {}
  expect verdicts([outcome], steps: 20_000) == [true]
}

test "once there are too many sets, every guess counts and no more are listed" {
  outcome = Outcome { types: "A, A, A, A, A, A, A, A, A, A, A, A, A, A, 'a, 'a" }
  expect verdicts(List.filled(20, outcome), steps: 20_000) == List.filled(20, true)
}

// Ports 0 and 1 are optional. One of them can take the query's port number `taken`, and the other
// can take none.
fn wiring(port: Size, taken: Size, cost: Int = 0) -> Outcome {
  var row = List<Effort?>.filled(6, none)
  row[port * 3 + taken] = Effort { cost }
  Outcome { types: "A, A, 'a, 'a", row, optional: [0, 1] }
}

test "wiring an earlier port counts as less, but not if it costs more" {
  taken = each(0..3)
  outcomes = [wiring(1, taken), wiring(0, taken, cost: 1), wiring(0, taken), wiring(1, taken)]
  expect verdicts(outcomes) == [true, false, true, false]
}

test "wiring a later port counts if it lets the linked ports be in order" {
  // The query's last port is taken by the port before the linked ones, or the one after them.
  free: List<Effort?> = List.filled(6, some(Effort {}))
  last: List<Effort?> = [none, none, Effort {}]
  unwired = List<Effort?>.filled(3, none)
  before = Outcome { types: "A, 'a, 'a, A", row: last + free + unwired, optional: [0, 3] }
  after = Outcome { ..before, row: unwired + free + last }
  expect verdicts([before, after, before, after]) == [true, true, false, false]
}
