// What a search returns, and in what order.
import ./adaptation { Adaptation, Wire, wiring_cost }
import ./explanation
import ./types { Bindings, Signature, Type }

// Operations are numbered from 0, in the order that they were added.
pub type OperationId = Size

// An operation as it was registered, and how to make it fit the query.
pub data Match {
  id: OperationId,
  name: Text,
  signature: Signature,
  adaptation: Adaptation,
  is_favorite: Bool = false,
}

// The most that a match needs, from the best kind to the worst.
pub type Kind =
  | exact        // It's the query's signature, apart from its variables' names.
  | specialized  // It's more general than the query, and only needs its variables bound.
  | reordered
  | trimmed  // It has ports that are left unwired.
  | converted

Match is Shown {
  fn text(self) -> Text {
    kind = @kind()
    price = if kind == :converted { ", cost {@cost()}" } else { "" }
    mark = if @is_favorite { ", favorite" } else { "" }
    var text = "{@name}: {@signature}  [{kind.name}{price}{mark}]"
    for line in explanation.lines(@adaptation) { text.add("\n  {line}") }
    text
  }
}

pub fn Match.kind(self) -> Kind {
  claim result == kind_of(self)
  claim result == :converted or @cost() == 0

  if @conversion_count() > 0 { return :converted }
  if @unwired_count() > 0 { return :trimmed }
  if @is_reordered() { return :reordered }
  if @only_renames() { :exact } else { :specialized }
}

// The total cost of the match's conversions.
pub fn Match.cost(self) -> Int {
  claim result == @adaptation.total_cost()

  cost_of(@adaptation.inputs) + cost_of(@adaptation.outputs)
}

fn cost_of(wires: [Wire]) -> Int {
  claim result == wiring_cost(wires) and result >= 0
  claim if every wire in wires { wire.steps.size == 0 } { result == 0 }

  wires.sum(wire => wire.steps.sum(step => Int(step.conversion.cost)))
}

fn Match.conversion_count(self) -> Int {
  @adaptation.inputs.sum(wire => wire.steps.size) + @adaptation.outputs.sum(wire => wire.steps.size)
}

fn Match.unwired_count(self) -> Int {
  @adaptation.unwired_inputs.size + @adaptation.unwired_outputs.size
}

fn Match.is_reordered(self) -> Bool {
  is_moved(@adaptation.inputs) or is_moved(@adaptation.outputs)
}

// A gap between the wired ports isn't a reordering.
fn is_moved(wires: [Wire]) -> Bool {
  claim result == has_moves(wires)

  for at in 1..wires.size {
    if wires[at].port <= wires[at - 1].port { return true }
  }

  false
}

fn Match.only_renames(self) -> Bool {
  claim result == is_renaming(@adaptation.bindings)

  bindings = @adaptation.bindings
  var renamed_from = Map<Type, Text>()
  for name, bound in bindings {
    invariant every done, value in bindings {
      _rest.has(done) or (value is :variable(_) and renamed_from.get(value) == done)
    }

    invariant every value, done in renamed_from {
      not _rest.has(done) and bindings.get(done) == value
    }

    if bound is not :variable(_) or renamed_from.has(bound) { return false }
    renamed_from[bound] = name
  }

  true
}

// Matches are compared by these fields in turn, and the smaller one is better. Being exact or
// cheaper counts for more than being a favorite, and a Shortlist relies on the cost never falling.
type Rank {
  is_inexact: Bool,
  cost: Int,
  is_unmarked: Bool,
  kind: Int,
  conversion_count: Int,
  unwired_count: Int,
  is_reordered: Bool,
  generality: (Int, Int),
  id: OperationId,
}

pub Rank is Ordered

internal fn Match.rank(self) -> Rank {
  claim result.kind == Int(@kind()) and result.cost == @cost()
  claim result.cost >= 0 and (result.cost == 0 or @kind() == :converted)
  claim group(self) == (result.is_inexact, result.cost) and result.is_unmarked == not @is_favorite
  claim standing(self) == Standing {
    kind: result.kind,
    conversions: result.conversion_count,
    unwired_ports: result.unwired_count,
    is_reordered: result.is_reordered,
    minus_names: result.generality.0,
    variables: result.generality.1,
    id: result.id,
  }

  // An operation that names more types, or else has fewer variables, is likelier to be the one
  // meant.
  names = name_count(@signature.inputs) + name_count(@signature.outputs)
  kind = @kind()
  Rank {
    is_inexact: kind != :exact,
    cost: @cost(),
    is_unmarked: not @is_favorite,
    kind: Int(kind),
    conversion_count: @conversion_count(),
    unwired_count: @unwired_count(),
    is_reordered: @is_reordered(),
    generality: (-names, @adaptation.bindings.size),
    id: @id,
  }
}

fn name_count(types: [Type]) -> Int {
  claim result == types.sum(tree => names_in(tree))

  types.sum(tree => if tree is :named(_, arguments) { 1 + name_count(arguments) } else { 0 })
}

// The rest is for claims, and is kept apart from the code that it checks. It gives the order in two
// ways, so that a slip in either would show: `obeys_rank_rules` states rule 4 of NOTES.md, and
// `is_best_first` goes by README.md's groups.

// Exact matches come first, and cheaper ones before dearer ones. Nothing else holds a favorite
// back, and no match leaves its usual order except for a favorite to pass one that isn't.
pub spec fn obeys_rank_rules(matches: [Match]) -> Bool {
  every j in 0..matches.size {
    every i in 0..j { may_precede(matches[i], matches[j]) }
  }
}

spec fn may_precede(first: Match, second: Match) -> Bool {
  not must_precede(second, first) and match (first.is_favorite, second.is_favorite) {
    (true, false) => true
    (false, true) => must_precede(first, second)
    else => must_precede(first, second) or standing(first) <= standing(second)
  }
}

spec fn must_precede(first: Match, second: Match) -> Bool {
  (first.kind() == :exact and second.kind() != :exact) or first.cost() < second.cost()
}

pub spec fn is_best_first(matches: [Match]) -> Bool {
  every j in 0..matches.size {
    every i in 0..j { not is_ahead(matches[j], matches[i]) }
  }
}

// Matches go by their groups, and favorites go to the top of each. Here and below the smaller is
// better, and the first part that differs decides.
pub spec fn is_ahead(a: Match, b: Match) -> Bool {
  (group(a), not a.is_favorite, standing(a)) < (group(b), not b.is_favorite, standing(b))
}

// The exact matches are the first group, and the others have one for each cost.
spec fn group(found: Match) -> (Bool, Int) {
  (kind_of(found) != :exact, found.adaptation.total_cost())
}

// A match's usual place within its group.
spec data Standing {
  kind: Int,
  conversions: Int,
  unwired_ports: Int,
  is_reordered: Bool,
  minus_names: Int,  // Negated, since it's better to name more types.
  variables: Int,
  id: Int,
}

Standing is Ordered

// A kind's number is its place in this list.
claim Kind.all == [:exact, :specialized, :reordered, :trimmed, :converted]

spec fn standing(found: Match) -> Standing {
  names = found.signature.inputs.sum(tree => names_in(tree))
    + found.signature.outputs.sum(tree => names_in(tree))
  Standing {
    kind: Int(kind_of(found)),
    conversions: step_count(found),
    unwired_ports: unwired_total(found),
    is_reordered: is_out_of_order(found),
    minus_names: -names,
    variables: found.adaptation.bindings.size,
    id: found.id,
  }
}

spec fn kind_of(found: Match) -> Kind {
  if step_count(found) > 0 { return :converted }
  if unwired_total(found) > 0 { return :trimmed }
  if is_out_of_order(found) { return :reordered }
  if is_renaming(found.adaptation.bindings) { :exact } else { :specialized }
}

pub spec fn step_count(found: Match) -> Int {
  found.adaptation.inputs.sum(wire => wire.steps.size)
    + found.adaptation.outputs.sum(wire => wire.steps.size)
}

spec fn unwired_total(found: Match) -> Int {
  found.adaptation.unwired_inputs.size + found.adaptation.unwired_outputs.size
}

spec fn is_out_of_order(found: Match) -> Bool {
  has_moves(found.adaptation.inputs) or has_moves(found.adaptation.outputs)
}

spec fn has_moves(wires: [Wire]) -> Bool {
  any i in 1..wires.size { wires[i - 1].port >= wires[i].port }
}

// Whether each variable is bound to a variable, and no two to the same one.
spec fn is_renaming(bindings: Bindings) -> Bool {
  every name, bound in bindings {
    bound is :variable(_)
      and every other, other_bound in bindings { other == name or other_bound != bound }
  }
}

spec fn names_in(tree: Type) -> Int {
  :named(_, arguments) = tree else return 0
  1 + arguments.sum(argument => names_in(argument))
}
