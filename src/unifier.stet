// Binds unknowns so that terms become equal, and undoes that when the search backtracks.
//
// Terms are laid out in one list of cells, and a binding is a link to another cell, so binding
// copies nothing. Every visit to a cell is paid for from an allowance of steps.
import ./terms { Pattern, Symbol, Term }

// Bindings nest types inside each other, so they can be deeper than any type that was given.
const max_bound_depth = 1000

// The position of a cell.
pub type Ref = Size

// A node's arguments are side by side, and it holds the first one's position and their count.
type Cell = unbound | link(Ref) | node(Symbol, Ref, Size)

pub type Unifier { cells: List<Cell> = [], bound: List<Ref> = [], pub readonly steps_left: Int = 0 }

// Where a pattern was loaded.
pub type Instance { first_unknown: Ref, first_term: Ref }

// A state that the unifier can go back to.
pub type Mark { cell_count: Size, bound_count: Size }

pub data OutOfSteps {}

pub fn Instance.unknown(self, number: Size) -> Ref { @first_unknown + number }
pub fn Instance.term(self, position: Size) -> Ref { @first_term + position }

pub fn Unifier.new() -> Unifier { Unifier {} }

// Starts a new allowance.
pub fn Unifier.allow(edit self, steps: Size) { @steps_left = steps }

pub fn Unifier.spend(edit self, steps: Size) {
  if steps > @steps_left { fail OutOfSteps {} }
  @steps_left -= steps
}

pub fn Unifier.mark(self) -> Mark { Mark { cell_count: @cells.size, bound_count: @bound.size } }

// Forgets all that was loaded or bound since the mark.
pub fn Unifier.undo(edit self, mark: Mark) {
  for ref in @bound[mark.bound_count..] { @cells[ref] = :unbound }
  @bound.truncate(mark.bound_count)
  @cells.truncate(mark.cell_count)
}

// Lays out a pattern, with unknowns that no other instance shares.
pub fn Unifier.load(edit self, pattern: Pattern) -> Instance {
  first_unknown = @allocate(pattern.unknown_count)
  Instance { first_unknown, first_term: @load_terms(pattern.terms, first_unknown) }
}

fn Unifier.load_terms(edit self, terms: [Term], first_unknown: Ref) -> Ref {
  first = @allocate(terms.size)
  for position, term in terms {
    cell: Cell = match term {
      :unknown(number) => :link(first_unknown + number)
      :node(symbol, arguments) =>
        :node(symbol, @load_terms(arguments, first_unknown), arguments.size)
    }

    @cells[first + position] = cell
  }

  first
}

fn Unifier.allocate(edit self, count: Size) -> Ref {
  @spend(count)
  first = @cells.size
  @cells.grow_by(count, :unbound)
  first
}

// Follows links to a cell that's a node or is unbound.
fn Unifier.resolve(edit self, start: Ref) -> Ref {
  var ref = start
  loop {
    @spend(1)
    :link(next) = @cells[ref] else return ref
    ref = next
  }
}

// The symbol at the top of a term, or none while that's unbound.
pub fn Unifier.head(edit self, ref: Ref) -> Symbol? {
  at = @resolve(ref)
  if @cells[at] is :node(symbol, _, _) { symbol } else { none }
}

// A hash of a term with its bindings filled in, or none while any part of it is unbound.
pub fn Unifier.fingerprint(edit self, ref: Ref) -> u64? {
  max_depth max_bound_depth

  at = @resolve(ref)
  :node(symbol, first, count) = @cells[at] else return none
  var hash = u64(symbol)
  for i in 0..count {
    hash = ((hash +% 1) *% 0x9e37_79b9_7f4a_7c15).rotate_left(23) ^ (try @fingerprint(first + i))
  }

  hash
}

// Makes two terms equal, binding no more than it must. If it returns false they can't be equal,
// and the caller has to undo what was bound on the way. Of two unknowns, it binds the left one.
pub fn Unifier.unify(edit self, left: Ref, right: Ref) -> Bool {
  max_depth max_bound_depth

  a = @resolve(left)
  b = @resolve(right)
  if a == b { return true }
  :node(a_symbol, a_first, a_count) = @cells[a] else return @bind(a, b)
  :node(b_symbol, b_first, b_count) = @cells[b] else return @bind(b, a)
  if a_symbol != b_symbol or a_count != b_count { return false }
  for i in 0..a_count {
    if not @unify(a_first + i, b_first + i) { return false }
  }

  true
}

// Whether a term is an instance of a general one, so that they fit however its unknowns are bound
// later. The general one's unknowns have to be from before the mark, and the term's from after it.
pub fn Unifier.covers(edit self, general: Ref, term: Ref, between: Mark) -> Bool {
  before = @mark()
  is_instance =
    @unify(general, term) and @bound[before.bound_count..].all(ref => ref < between.cell_count)
  @undo(before)
  is_instance
}

// No type contains itself, so 'a can't be bound to List<'a>.
fn Unifier.bind(edit self, unknown: Ref, value: Ref) -> Bool {
  if @occurs(unknown, value) { return false }
  @cells[unknown] = :link(value)
  @bound.push(unknown)
  true
}

fn Unifier.occurs(edit self, unknown: Ref, within: Ref) -> Bool {
  max_depth max_bound_depth

  at = @resolve(within)
  :node(_, first, count) = @cells[at] else return at == unknown
  for i in 0..count {
    if @occurs(unknown, first + i) { return true }
  }

  false
}

// Copies a term out, with its bindings filled in. Its unknowns are numbered as they appear, so two
// terms that allow the same types come out equal.
pub fn Unifier.extract(edit self, ref: Ref) -> Pattern { @extract_all([ref]) }

// The same for several terms, which may share unknowns.
pub fn Unifier.extract_all(edit self, refs: [Ref]) -> Pattern {
  var numbers = Map<Ref, Size>()
  terms = refs.map(ref => @extract_term(ref, edit numbers))
  Pattern { terms, unknown_count: numbers.size }
}

fn Unifier.extract_term(edit self, ref: Ref, edit numbers: Map<Ref, Size>) -> Term {
  max_depth max_bound_depth

  at = @resolve(ref)
  :node(symbol, first, count) = @cells[at] else {
    next = numbers.size
    return :unknown(numbers.get_or_insert(at, next))
  }

  :node(symbol, List.filled_by(count, i => @extract_term(first + i, edit numbers)))
}
