import ./adaptation { Conversion }
import ./shape { shape_of }
import ./summary { Shelf }
import ./syntax { parse_signature, parse_type }
import ./terms { Symbols }

test "a row that's remembered is the row that would be worked out" {
  var symbols = Symbols.new(), conversions = Conversions.new()
  cast = Conversion { name: "cast", source: parse_type("A"), target: parse_type("'a"), cost: 1 }
  conversions.add(edit symbols, cast)
  template = symbols.template([parse_type("'a"), parse_type("'a")])
  var solver = Solver.new(symbols.query(parse_signature("A -> B")), conversions, Limits {})
  operation = Loaded {
    instance: solver.unifier.load(template.pattern),
    input_count: 1,
    port_count: 2,
  }

  solver.unifier.allow(solver.limits.max_steps - few_steps)

  var guesses = Guesses { settled: [], roles: [] }
  for is_settled in [false, true, false, true] {
    guesses.settled = [is_settled, is_settled]
    for port in 0..2 {
      expect solver.remembered_row(operation, port, edit guesses)
        == solver.row(operation, port, is_settled)
    }
  }

  expect guesses.rows.size == 4
}

// Each input of type D has a default.
fn operation_of(edit symbols: Symbols, text: Str) -> Operation {
  signature = parse_signature(text)
  var defaults = Map<Int, Text>()
  for input, tree in signature.inputs {
    if tree == parse_type("D") { defaults[input] = "" }
  }

  template = symbols.template(signature.inputs + signature.outputs)
  Operation { name: "f", signature, defaults, template }
}

// The operation's ports for the query's inputs and outputs.
fn wired_ports(registered: Str, query: Str) -> Text {
  var symbols = Symbols.new()
  operation = operation_of(edit symbols, registered)
  if not shape_of(operation).could_fit(parse_signature(query), Limits {}) { return "none" }
  conversions = Conversions.new()
  var solver = Solver.new(symbols.query(parse_signature(query)), conversions, Limits {})
  found = solver.adapt(operation) else return "none"
  "{found.inputs.map(wire => wire.port)} {found.outputs.map(wire => wire.port)}"
}

test wired_ports {
  "(A, D) -> (B, B)", "A -> B"                => "[0] [0]"
  "(D, A) -> (C, B)", "A -> B"                => "[1] [1]"
  "(D, A) -> B", "D -> B"                     => "none"
  "(D, 'a) -> B", "D -> B"                    => "[1] [0]"
  "(D, A, D) -> B", "(A, D) -> B"             => "[1, 2] [0]"

  // Once the outputs are out of order, nothing is gained by keeping the inputs in theirs.
  "(D, A, D) -> (B, C)", "(A, D) -> (C, B)"   => "[1, 0] [1, 0]"

  // An output that disagrees with the inputs is left unwired.
  "('a, 'b) -> ('a, 'b)", "(A, B) -> B"       => "[0, 1] [1]"
  "('a, 'b) -> ('a, 'b)", "(A, B) -> C"       => "none"
  "(C, 'a, 'b) -> ('a, 'b)", "(A, B, C) -> B" => "[2, 1, 0] [0]"
}

// There's enough to spend on one conversion from X to D, and not on two.
fn passes_filter(registered: Str, query: Str) -> Bool {
  var symbols = Symbols.new(), conversions = Conversions.new()
  cast = Conversion { name: "cast", source: parse_type("X"), target: parse_type("D"), cost: 1 }
  conversions.add(edit symbols, cast)
  operation = operation_of(edit symbols, registered)
  var shelf = Shelf.new(shape_of(operation))
  shelf.add(0, operation)
  solver = Solver.new(symbols.query(parse_signature(query)), conversions, Limits { max_cost: 1 })
  solver.might_fit(shelf.summary(0))
}

test passes_filter {
  "(A, D) -> (C, B)", "A -> B"      => true
  "(A, D) -> (C, 'a)", "A -> B"     => true
  "(A, D) -> (C, C)", "A -> B"      => false
  "(A, D) -> (C, B)", "(A, A) -> B" => false
  "(A, D) -> B", "D -> B"           => false
  "(A, D, D) -> B", "(A, C) -> B"   => false
  "(D, D, D) -> B", "(X, D) -> B"   => true
  "(D, D, D) -> B", "(X, X) -> B"   => false
}
