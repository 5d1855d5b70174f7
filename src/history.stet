// Spots guesses that leave the solver no better off than earlier ones did.
//
// A port is linked while it isn't settled and shares an unknown with another such port. Only linked
// ports can disagree, and all that the others do to them is take some of the query's ports. So
// guesses that leave the same linked ports, with the same types, are worth going on with only if
// they let the others take some set of the query's ports for less. Without this, each type for one
// variable would be tried with each type for every other.
//
// If the operation has spare ports, it also matters which of the others are wired, and where they
// leave room for the linked ports to be in order.
import ./assignment { Effort }
import ./pairing { Table }
import ./terms { Pattern, Term }
import ./unifier { Ref, Unifier }

// A bit for each of the query's ports.
type PortSet = u64

// Past these the solver goes on without a history. Listing the sets would be no quicker.
const max_ports = 64
const max_sets = 1000

// The linked ports, and their types.
type Remainder { ports: List<Size>, types: Pattern }

// The smaller is better. The wired ports are listed only if the operation has some to spare.
type Score { effort: Effort = Effort {}, wired: List<Size> = [] }

Score is Ordered

// A way for all the ports to be in order: the set that the others take, and the linked ports that
// take the rest.
type Layout { taken: PortSet = 0, linked: List<Size> = [] }

// The other ports' best score for each set, and for each layout.
type Scores { sets: Map<PortSet, Score> = Map(), layouts: Map<Layout, Score> = Map() }

pub type History { best: Map<Remainder, Scores> = Map(), is_abandoned: Bool = false }

pub fn History.new() -> History { History {} }

// Notes where the guesses have led, and returns false if earlier ones did as well in every way.
pub fn History.record(
  edit self,
  edit unifier: Unifier,
  terms: [Ref],
  settled: [Bool],
  pairs: Table,
) -> Bool {
  if pairs.width > max_ports or @is_abandoned { return true }
  is_linked = linked_ports(unifier.extract_all(terms), settled)
  scores = Scores.new(edit unifier, pairs, is_linked) else {
    @is_abandoned = true
    return true
  }

  linked = List<Size>.filled_by(terms.size, port => port).filter(port => is_linked[port])
  types = unifier.extract_all(linked.map(port => terms[port]))
  edit best = @best.get_or_insert(Remainder { ports: linked, types }, Scores {})
  var is_better = false
  for taken, score in scores.sets {
    if improve(edit best.sets, taken, score) { is_better = true }
  }

  for layout, score in scores.layouts {
    // Being in order only breaks a tie.
    if best.sets.get(layout.taken) is some(known) and known.effort < score.effort { continue }
    if improve(edit best.layouts, layout, score) { is_better = true }
  }

  is_better
}

// Returns none if there are too many to list.
fn Scores.new(edit unifier: Unifier, pairs: Table, is_linked: [Bool]) -> Scores? {
  sets = try set_scores(edit unifier, pairs, is_linked)

  // With no spare ports, an effort's tie-break already says whether the ports are in order.
  if pairs.is_square() { return Scores { sets } }
  Scores { sets, layouts: try layout_scores(edit unifier, pairs, is_linked) }
}

fn set_scores(edit unifier: Unifier, pairs: Table, is_linked: [Bool]) -> Map<PortSet, Score>? {
  var sets = Map.of_pairs([(PortSet(0), Score {})])
  for port, is_optional in pairs.is_optional {
    if is_linked[port] { continue }
    unifier.spend(sets.size * pairs.width)
    var next = if is_optional { copy sets } else { Map<PortSet, Score>() }
    for taken, score in sets {
      for query_port, option in pairs.row(port) {
        effort = option else continue
        bit = PortSet(1) << query_port
        if (taken & bit) == 0 {
          _ = improve(edit next, taken | bit, score.plus(pairs, port, effort))
        }
      }
    }

    if next.size > max_sets { return none }
    sets = next
  }

  sets
}

fn layout_scores(edit unifier: Unifier, pairs: Table, is_linked: [Bool]) -> Map<Layout, Score>? {
  var layouts = Map.of_pairs([(Layout {}, Score {})])
  for port, is_optional in pairs.is_optional {
    unifier.spend(layouts.size * pairs.width)
    var next = if is_optional { copy layouts } else { Map<Layout, Score>() }
    for layout, score in layouts {
      query_port = layout.size()
      if query_port == pairs.width { continue }
      effort = pairs.row(port)[query_port] else continue
      if is_linked[port] {
        _ = improve(edit next, Layout { ..layout, linked: layout.linked + [port] }, score)
      } else {
        taken = layout.taken | (PortSet(1) << query_port)
        _ = improve(
          edit next,
          Layout { taken, linked: copy layout.linked },
          score.plus(pairs, port, effort),
        )
      }
    }

    if next.size > max_sets { return none }
    layouts = next
  }

  layouts.retain((layout, _) => layout.size() == pairs.width)
  layouts
}

// How many of the query's ports it has wired.
fn Layout.size(self) -> Size { @taken.count_ones() + @linked.size }

fn Score.plus(self, pairs: Table, port: Size, effort: Effort) -> Score {
  Score {
    effort: @effort.plus(effort),
    wired: if pairs.is_square() { [] } else { @wired + [port] },
  }
}

// Whether each port is linked.
fn linked_ports(types: Pattern, settled: [Bool]) -> List<Bool> {
  var first_user = List<Size?>.filled(types.unknown_count, none)
  var is_linked = List.filled(settled.size, false)
  for port, term in types.terms {
    if settled[port] { continue }
    for unknown in unknowns(term) {
      first = first_user[unknown] else port
      first_user[unknown] = first
      if first != port { (is_linked[first], is_linked[port]) = (true, true) }
    }
  }

  is_linked
}

fn unknowns(term: Term) -> List<Size> {
  match term {
    :unknown(number) => [number]
    :node(_, arguments) => arguments.flat_map(argument => unknowns(argument))
  }
}

// Returns whether the score is the best yet for that key.
fn improve<K: Key + Copy + Owned>(edit best: Map<K, Score>, key: K, take score: Score) -> Bool {
  if best.get(key) is some(known) and known <= score { return false }
  best[key] = score
  true
}
