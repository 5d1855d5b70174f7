import ./adaptation { Conversion }
import ./syntax { parse_signature, parse_type }
import ./terms { Symbols }

test "a row that's remembered is the row that would be worked out" {
  var symbols = Symbols.new(), conversions = Conversions.new()
  cast = Conversion { name: "cast", source: parse_type("A"), target: parse_type("'a"), cost: 1 }
  conversions.add(edit symbols, cast)
  template = symbols.template([parse_type("'a"), parse_type("'a")])
  var solver = Solver.new(symbols.query(parse_signature("A -> B")), conversions, Limits {})
  operation = solver.unifier.load(template.pattern)
  solver.unifier.allow(solver.limits.max_steps - few_steps)

  var guesses = Guesses { settled: [] }
  for is_settled in [false, true, false, true] {
    guesses.settled = [is_settled, is_settled]
    for port in 0..2 {
      expect solver.remembered_row(operation, port, edit guesses)
        == solver.row(operation, port, is_settled)
    }
  }

  expect guesses.rows.size == 4
}
