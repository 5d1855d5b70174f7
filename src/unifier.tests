import ./syntax { parse_type }
import ./terms { Symbols, Vocabulary }

// Returns the type that both become, where the two share their variables.
fn unified(left: Str, right: Str, steps: Size = 1000) -> Text? {
  var symbols = Symbols.new(), unifier = Unifier.new()
  unifier.allow(steps)
  both = unifier.load(symbols.template([parse_type(left), parse_type(right)]).pattern)
  if not unifier.unify(both.term(0), both.term(1)) { return none }
  Vocabulary.new(symbols).type_of(unifier.extract(both.term(0)).terms[0]).text()
}

test unified {
  "Map<'a, Int>", "Map<Text, 'b>"            => "Map<Text, Int>"
  "P<'a, 'b, 'b>", "P<'b, 'c, Int>"          => "P<Int, Int, Int>"
  "List<'a>", "List<'a>"                     => "List<_>"
  "Pair<'a, 'a>", "Pair<Int, Text>"          => none
  "Tuple<Int>", "Tuple<Int, Int>"            => none
  "'a", "List<'a>"                           => none
  "Pair<'a, 'b>", "Pair<List<'b>, List<'a>>" => none
}

fn is_covered(general: Str, term: Str) -> Bool {
  var symbols = Symbols.new(), unifier = Unifier.new()
  unifier.allow(1000)
  earlier = unifier.load(symbols.template([parse_type(general)]).pattern)
  between = unifier.mark()
  later = unifier.load(symbols.template([parse_type(term)]).pattern)
  unifier.covers(earlier.term(0), later.term(0), between)
}

test is_covered {
  "'a", "'x"                     => true
  "'a", "List<'x>"               => true
  "List<'a>", "'x"               => false
  "List<Int>", "List<'x>"        => false
  "List<'a>", "Set<'x>"          => false
  "Pair<'a, 'b>", "Pair<'x, 'x>" => true
  "Pair<'a, 'a>", "Pair<'x, 'x>" => true
  "Pair<'a, 'a>", "Pair<'x, 'y>" => false
}

test "undoing frees an unknown again" {
  var symbols = Symbols.new(), unifier = Unifier.new()
  unifier.allow(100)
  all = unifier.load(symbols.template(["'a", "Int", "Text"].map(text => parse_type(text))).pattern)
  mark = unifier.mark()
  expect unifier.unify(all.unknown(0), all.term(1))
  expect not unifier.unify(all.unknown(0), all.term(2))
  unifier.undo(mark)
  expect unifier.unify(all.unknown(0), all.term(2))
}

test "a binding that doubles in size 60 times runs out of steps" {
  left = List.filled_by(60, i => "'v{i + 1}").join(", ")
  right = List.filled_by(60, i => "P<'v{i}, 'v{i}>").join(", ")
  expect unified("T<{left}>", "T<{right}>", steps: 10_000) fails OutOfSteps {}
}
