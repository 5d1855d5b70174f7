// Spots guesses that leave the solver no better off than earlier ones did.
//
// A port is linked while it isn't settled and shares an unknown with another such port. Only linked
// ports can disagree, and all that the others do to them is take some of the query's ports. So
// guesses that leave the same linked ports, with the same types, are worth going on with only if
// they let the others take some set of the query's ports for less. Without this, each type for one
// variable would be tried with each type for every other.
import ./assignment { Effort }
import ./terms { Pattern, Term }
import ./unifier { Ref, Unifier }

// A bit for each of the query's ports.
type PortSet = u64

// Past these the solver goes on without a history. Listing the sets would be no quicker.
const max_ports = 64
const max_sets = 1000

// The linked ports, and their types.
type Remainder { ports: List<Size>, types: Pattern }

// For each remainder, the least effort so far at which the other ports took each set.
pub type History { least: Map<Remainder, Map<PortSet, Effort>> = Map(), is_abandoned: Bool = false }

pub fn History.new() -> History { History {} }

// Notes where the guesses have led, and returns false if earlier ones did as well in every way.
// `efforts` has a row for each of the operation's ports, as for `assignment.cheapest`.
pub fn History.record(
  edit self,
  edit unifier: Unifier,
  terms: [Ref],
  settled: [Bool],
  efforts: [Effort?],
) -> Bool {
  size = terms.size
  if size > max_ports or @is_abandoned { return true }
  linked = linked_ports(unifier.extract_all(terms), settled)

  var sets = Map.of_pairs([(PortSet(0), Effort {})])
  for port in 0..size {
    if linked.has(port) { continue }
    unifier.spend(sets.size * size)
    sets = with_port(sets, efforts[port * size..(port + 1) * size])
    if sets.size > max_sets {
      @is_abandoned = true
      return true
    }
  }

  types = unifier.extract_all(linked.map(port => terms[port]))
  edit least = @least.get_or_insert(Remainder { ports: linked, types }, Map())
  var is_better = false
  for taken, effort in sets {
    if improve(edit least, taken, effort) { is_better = true }
  }

  is_better
}

fn linked_ports(types: Pattern, settled: [Bool]) -> List<Size> {
  var first_user = List<Size?>.filled(types.unknown_count, none)
  var is_linked = List.filled(settled.size, false)
  for port, term in types.terms {
    if settled[port] { continue }
    for unknown in unknowns(term) {
      first = first_user[unknown] else port
      first_user[unknown] = first
      if first != port { (is_linked[first], is_linked[port]) = (true, true) }
    }
  }

  List<Size>.filled_by(settled.size, port => port).filter(port => is_linked[port])
}

fn unknowns(term: Term) -> List<Size> {
  match term {
    :unknown(number) => [number]
    :node(_, arguments) => arguments.flat_map(argument => unknowns(argument))
  }
}

// The least effort for each set that's one larger, when a port with this row takes one more.
fn with_port(sets: Map<PortSet, Effort>, row: [Effort?]) -> Map<PortSet, Effort> {
  var larger = Map<PortSet, Effort>()
  for taken, so_far in sets {
    for query_port, option in row {
      effort = option else continue
      bit = PortSet(1) << query_port
      if (taken & bit) == 0 { _ = improve(edit larger, taken | bit, so_far.plus(effort)) }
    }
  }

  larger
}

// Returns whether the effort is the least yet for that set.
fn improve(edit least: Map<PortSet, Effort>, taken: PortSet, effort: Effort) -> Bool {
  if least.get(taken) is some(known) and known <= effort { return false }
  least[taken] = effort
  true
}
