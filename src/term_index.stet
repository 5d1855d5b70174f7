// Narrows a list of terms to those that could unify with another, even if they all have one head.
//
// A term is open if it has unknowns, and otherwise closed.
import ./head_index { HeadIndex }
import ./terms { Symbol, Term }

// Each list holds positions in rising order.
pub type TermIndex {
  closed: List<Size> = [],
  by_term: Map<Term, List<Size>> = Map(),
  by_symbol: Map<Symbol, List<Size>> = Map(),  // The closed terms that have it anywhere.
  open: List<Size> = [],
  open_index: HeadIndex = HeadIndex.new(),  // Gives positions in `open`.
}

pub fn TermIndex.new() -> TermIndex { TermIndex {} }

// Notes the next term in the list.
pub fn TermIndex.push(edit self, term: Term) {
  position = @closed.size + @open.size
  if not is_closed(term) {
    @open.push(position)
    @open_index.push(term.head())
    return
  }

  @closed.push(position)
  @by_term.get_or_insert(term, []).push(position)
  for symbol in symbols_in(term) { @by_symbol.get_or_insert(symbol, []).push(position) }
}

// Returns positions in rising order.
pub fn TermIndex.candidates(self, term: Term) -> List<Size> {
  var positions = @open_index.candidates(term.head()).map(at => @open[at])
  positions.extend(@closed_candidates(term))
  positions.sort()
  positions
}

fn TermIndex.closed_candidates(self, term: Term) -> [Size] {
  from self

  if is_closed(term) { return @by_term.get(term) else [] }

  // Whatever fits an open term has all of its symbols, even the rarest.
  var fewest: [Size] = @closed
  for symbol in symbols_in(term) {
    positions = @by_symbol.get(symbol) else return []
    if positions.size < fewest.size { fewest = positions }
  }

  fewest
}

fn is_closed(term: Term) -> Bool {
  term is :node(_, arguments) and arguments.all(argument => is_closed(argument))
}

fn symbols_in(term: Term) -> Set<Symbol> {
  var symbols = Set<Symbol>()
  add_symbols(edit symbols, term)
  symbols
}

fn add_symbols(edit symbols: Set<Symbol>, term: Term) {
  :node(symbol, arguments) = term else return
  symbols.add(symbol)
  for argument in arguments { add_symbols(edit symbols, argument) }
}
