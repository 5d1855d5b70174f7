// The registered operations, and the search over them.
import ./adaptation { Adaptation, Conversion, Cost }
import ./defaults { Defaults, InvalidDefault, check_defaults, is_generic }
import ./limits { Limits, is_within }
import ./operation { Operation }
import ./ranking { Match, OperationId }
import ./routes { Conversions }
import ./shape { Shape, has_room, shape_of }
import ./solver { Solver }
import ./summary { Shelf, Summary, ports_of }
import ./swaps { swaps_nothing }
import ./terms { Query, Symbols }
import ./types { Signature, Type }
import ./shortlist { Shortlist, accounts_for, is_among, is_full_at, is_no_worse }

// The search gave up on some operations, since they or the query's conversions took more than
// `max_steps`, or grew a type over 1,000 levels deep. `found` has the best matches among the rest.
pub data Unfinished { max_steps: Size, undecided: List<OperationId>, found: List<Match> }

Unfinished is Shown {
  fn text(self) -> Text {
    operations = @undecided.size.with_noun("operation", "operations")
    "the search gave up on {operations}, with max_steps at {@max_steps}"
  }
}

pub data NoSuchOperation { id: Int }

NoSuchOperation is Shown {
  fn text(self) -> Text { "no operation has the id {@id}" }
}

// An operation whose shape could fit a query.
type Candidate { id: OperationId, summary: Summary }

// The candidates that a solver found a match for, and those that it gave up on.
type Tally { matched: Set<OperationId> = Set(), undecided: List<OperationId> = [] }

pub type Catalog {
  symbols: Symbols = Symbols.new(),
  operations: List<Operation> = [],
  shelves: Map<Shape, Shelf> = Map(),
  conversions: Conversions = Conversions.new(),

  // These are kept apart from the operations, so that the solver can't tell a favorite.
  favorites: Set<OperationId> = Set(),
}
  // Nothing is registered, declared or marked behind the caller's back.
  claim every method except [add, add_with_defaults, register] { @operations == old @operations }
  claim every method except [add_conversion] { @conversions.all() == (old @conversions).all() }
  claim every method except [mark_favorite, unmark_favorite] { @favorites == old @favorites }
  // Only an operation that exists is marked, so a new one isn't a favorite.
  claim every id in @favorites { id < @operations.size }
  // Each shelf has just the operations of its shape.
  claim every shape, shelf in @shelves {
    shelf.shape == shape
      and shelf.ids.size > 0
      and every id in shelf.ids { id < @operations.size and shape_of(@operations[id]) == shape }
  }
  claim every id, operation in @operations {
    @shelves.get(shape_of(operation)) is some(shelf) and shelf.ids.has(id)
  }
  // Each summary is its own operation's.
  claim every _, shelf in @shelves {
    every position, id in shelf.ids {
      @operations.get(id) is some(operation) and shelf.ports_at(position) == ports_of(operation)
    }
  }

pub fn Catalog.new() -> Catalog {
  claim result.operations.size == 0 and result.conversions.all().size == 0

  Catalog {}
}

// Registers an operation. Several may have one name, as overloads do.
pub fn Catalog.add(edit self, name: Str, take signature: Signature) -> ignorable OperationId
    fails TooDeep {
  claim if succeeds {
    result == old @operations.size and @has_added(old @operations, name, old signature, Map())
  } else {
    @operations == old @operations
  }

  @register(name, signature, Map())
}

// Registers an operation with defaults for some of its inputs, which a match may then leave
// unwired. It's apart from `add` so that the callers of that have no InvalidDefault to handle.
pub fn Catalog.add_with_defaults(
  edit self,
  name: Str,
  take signature: Signature,
  take defaults: Defaults,
) -> ignorable OperationId fails InvalidDefault | TooDeep {
  claim if succeeds {
    result == old @operations.size
      and @has_added(old @operations, name, old signature, old defaults)
  } else {
    @operations == old @operations
  }

  claim if succeeds {
    every input, _ in old defaults {
      (old signature).inputs.get(input) is some(tree) and not is_generic(tree)
    }
  }

  check_defaults(defaults, signature.inputs)
  @register(name, signature, defaults)
}

fn Catalog.register(
  edit self,
  name: Str,
  take signature: Signature,
  take defaults: Defaults,
) -> OperationId {
  claim if succeeds {
    result == old @operations.size
      and @has_added(old @operations, name, old signature, old defaults)
  } else {
    @operations == old @operations
  }

  template = @symbols.template(signature.inputs + signature.outputs)
  id = @operations.size
  operation = Operation { name, signature, defaults, template }
  shape = shape_of(operation)
  @shelves.get_or_insert(shape, Shelf.new(shape)).add(id, operation)
  @operations.push(operation)
  id
}

// Declares that a value of one type can be turned into another. It applies in that direction only,
// and to a whole input or output.
pub fn Catalog.add_conversion(
  edit self,
  name: Str,
  take source: Type,
  take target: Type,
  cost: Cost,
) fails TooDeep {
  spec before = (old @conversions).all()
  spec added = Conversion { name, source: old source, target: old target, cost }
  claim @conversions.all() == if succeeds { before + [added] } else { before }

  @conversions.add(edit @symbols, Conversion { name, source, target, cost })
}

// Makes an operation a favorite, if it isn't one already.
pub fn Catalog.mark_favorite(edit self, id: Int) fails NoSuchOperation {
  claim fails == (@operations.get(id) is none)
  claim if fails NoSuchOperation(refusal) { refusal.id == id and identical(self, old self) }
  claim if succeeds {
    every other: OperationId {
      @favorites.has(other) == (other == id or (old @favorites).has(other))
    }
  }

  @favorites.add(@known_id(id))
}

// Stops an operation being a favorite, if it is one.
pub fn Catalog.unmark_favorite(edit self, id: Int) fails NoSuchOperation {
  claim fails == (@operations.get(id) is none)
  claim if fails NoSuchOperation(refusal) { refusal.id == id and identical(self, old self) }
  claim if succeeds {
    every other: OperationId {
      @favorites.has(other) == (other != id and (old @favorites).has(other))
    }
  }

  @favorites.swap_remove(@known_id(id))
}

fn Catalog.known_id(self, id: Int) -> OperationId {
  if not (0 <= id < @operations.size) { fail NoSuchOperation { id } }
  id
}

// Returns the operations that can be adapted to have the wanted signature, best first.
pub fn Catalog.search(self, wanted: Signature, limits: Limits = Limits {}) -> List<Match>
    fails Unfinished | TooDeep {
  claim if succeeds { @is_answer(result, wanted, limits) }
  claim if fails Unfinished(partial) { @is_answer(partial.found, wanted, limits) }

  // A match that was found is left out only if `max_results` others are as good.
  claim if succeeds { has_best_offers(result, limits) }
  claim if fails Unfinished(partial) { has_best_offers(partial.found, limits) }

  // No operation is lost without a word.
  claim if succeeds { @loses_none(result, [], wanted, limits) }
  claim if fails Unfinished(partial) {
    @loses_none(partial.found, partial.undecided, wanted, limits)
  }

  // However many conversions there are, every operation is tried without them, and one that then
  // fits isn't undecided. Only a query that's too much for `max_steps` by itself can prevent that.
  claim if succeeds { @tries_all_unconverted(result, [], wanted, limits) }
  claim if fails Unfinished(partial) {
    Solver.new(limits: no_chains(limits)) failed _
      or @tries_all_unconverted(partial.found, partial.undecided, wanted, limits)
  }

  // Before it gives up, it tries all the others with conversions, if it can list those.
  claim if fails Unfinished(partial) {
    Solver.new failed _ or @tries_all(partial.found, wanted, limits)
  }

  // Conversions don't fail a search whose list is full without them, except for a favorite's sake.
  claim if fails Unfinished(partial)
      and partial.found.size == limits.max_results
      and are_unconverted(partial.found) {
    Solver.new(limits: no_chains(limits)) failed _
      or gave_up(no_chains(limits))
      or @awaits_favorite(partial.found, partial.undecided)
  }

  // It gives up only if the solver does, and then names some operations, none of them a match.
  claim if fails Unfinished(partial) {
    (Solver.new failed _ or Solver.adapt failed _)
      and partial.undecided.size > 0
      and every found in partial.found { not partial.undecided.has(found.id) }
  }

  // An operation with the wrong numbers of ports and defaults is never undecided.
  claim if fails Unfinished(partial) {
    every id in partial.undecided { @is_candidate(id, wanted, limits) }
  }

  query = @symbols.query(wanted)
  var candidates = @candidates(wanted, limits)
  if candidates.is_empty() { return [] }

  // A match with no conversions is an operation's best. Looking for those first, with their own
  // steps, means that no number of conversions can lose one.
  solver = Solver.new(query, @conversions, Limits { ..limits, max_chain: 0 }) catch _ {
    fail Unfinished { max_steps: limits.max_steps, undecided: ids_of(candidates), found: [] }
  }

  var shortlist = Shortlist.new(limits.max_results)
  unconverted = @try_each(solver, candidates, edit shortlist)
  candidates.retain(candidate => not unconverted.matched.has(candidate.id))
  prove every found in shortlist.matches {
    @is_sound(found, wanted, limits) and unconverted.matched.has(found.id)
  }

  prove @tallies_all(unconverted, shortlist.matches, wanted, limits)
  prove every id in 0..@operations.size {
    if @is_candidate(id, wanted, limits) and not unconverted.matched.has(id) {
      any candidate in candidates { candidate.id == id }
    }
  }

  // If those matches fill the list for good, the conversions needn't even be listed.
  has_all_unconverted = unconverted.undecided.is_empty()
  if has_all_unconverted and shortlist.matches.size >= limits.max_results {
    best = (copy shortlist).best_first()
    prove @tallies_all(unconverted, best, wanted, limits)
    if @is_final(best, ids_of(candidates), limits) { return checked(best, wanted) }
  }

  var undecided = copy unconverted.undecided
  if limits.max_chain > 0 and not @conversions.declared.is_empty() and not candidates.is_empty() {
    undecided = @try_converted(query, limits, candidates, edit shortlist)
  }

  // The first try's findings still stand, and the second accounts for each candidate that it left.
  prove @tallies_all(unconverted, shortlist.matches, wanted, limits)
  prove every kept in shortlist.matches {
    @is_sound(kept, wanted, limits) and not undecided.has(kept.id)
  }

  spec used = if @conversions.all().size == 0 { no_chains(limits) } else { limits }
  prove every id, operation in @operations {
    if @is_candidate(id, wanted, limits) and not unconverted.matched.has(id) {
      @is_decided(id, operation, shortlist.matches, used)
        or (undecided.has(id) and (Solver.new failed _ or gave_up_on(operation, used)))
    }
  }

  found = checked(shortlist.best_first(), wanted)

  // Cutting the list down keeps all of that true.
  prove @tallies_all(unconverted, found, wanted, limits)
  prove every kept in found {
    @is_sound(kept, wanted, limits) and not undecided.has(kept.id)
  }

  prove every id, operation in @operations {
    if @is_candidate(id, wanted, limits) and not unconverted.matched.has(id) {
      @is_decided(id, operation, found, used)
        or (undecided.has(id) and (Solver.new failed _ or gave_up_on(operation, used)))
    }
  }

  // The list is also final if the favorites that might have got into it turned out not to.
  if undecided.is_empty() or (has_all_unconverted and @is_final(found, undecided, limits)) {
    return found
  }

  fail Unfinished { max_steps: limits.max_steps, undecided, found }
}

// Returns the candidates that it gave up on, which is all of them if it can't list the conversions.
inline fn Catalog.try_converted(
  self,
  take query: Query,
  limits: Limits,
  candidates: [Candidate],
  edit shortlist: Shortlist,
) -> List<OperationId> {
  solver = Solver.new(query, @conversions, limits) catch _ { return ids_of(candidates) }
  @try_each(solver, candidates, edit shortlist).undecided
}

// Offers the shortlist each candidate that the solver can adapt.
fn Catalog.try_each(
  self,
  take solver: Solver,
  candidates: [Candidate],
  edit shortlist: Shortlist,
) -> Tally {
  spec limits = (old solver).limits
  spec wanted = (old solver).query.signature
  spec earlier = (old shortlist).matches
  proved require identical(solver.conversions, @conversions)
  proved require shortlist.capacity == solver.limits.max_results
  proved require @are_untried(candidates, shortlist.matches, solver.query.signature, solver.limits)
  claim shortlist.capacity == limits.max_results
  claim is_no_worse(shortlist.matches, earlier, limits.max_results)
  claim has_best_offers(shortlist.matches, limits)
  claim shortlist.matches.all_distinct(found => found.id)
  claim every found in shortlist.matches {
    is_among(found, earlier) or (result.matched.has(found.id) and @is_sound(found, wanted, limits))
  }

  claim every candidate in candidates {
    @is_tallied(candidate.id, result, shortlist.matches, limits)
  }

  claim result.undecided.size == 0 or gave_up(limits)
  claim every id in result.undecided {
    not result.matched.has(id) and any candidate in candidates { candidate.id == id }
  }

  var tally = Tally {}
  if shortlist.max_cost is some(cost) { solver.lower_max_cost(cost) }
  for position, candidate in candidates {
    invariant identical(solver.conversions, @conversions)
      and solver.query.signature == wanted
      and solver.limits.max_chain == limits.max_chain
    invariant if limits.max_cost is some(limit) {
      solver.limits.max_cost is some(lower) and lower <= limit
    }

    invariant is_no_worse(shortlist.matches, earlier, limits.max_results)
    invariant has_best_offers(shortlist.matches, limits)
    invariant is_fair(solver.limits, limits, shortlist.matches)
    invariant every done in candidates[..position] {
      @is_tallied(done.id, tally, shortlist.matches, limits)
    }

    invariant tally.undecided.size == 0 or gave_up(limits)
    invariant every done in tally.matched {
      position == candidates.size or done < candidates[position].id
    }

    invariant every done in tally.undecided {
      not tally.matched.has(done) and any i in 0..position { candidates[i].id == done }
    }

    invariant shortlist.matches.all_distinct(found => found.id)
    invariant every found in shortlist.matches {
      is_among(found, earlier) or (tally.matched.has(found.id) and @is_sound(found, wanted, limits))
    }

    if not solver.might_fit(candidate.summary) { continue }
    id = candidate.id
    operation = @operations[id]
    fit = solver.adapt(operation) catch _ {
      tally.undecided.push(id)
      continue
    }

    if fit is some(adaptation) {
      tally.matched.add(id)
      shortlist.offer(Match {
        id,
        name: operation.name,
        signature: operation.signature,
        adaptation,
        is_favorite: @favorites.has(id),
      })

      if shortlist.max_cost is some(cost) { solver.lower_max_cost(cost) }
    }
  }

  tally
}

// The operations whose shapes could fit, in the order that they were added.
fn Catalog.candidates(self, wanted: Signature, limits: Limits) -> List<Candidate> {
  from self
  claim every candidate in result {
    @is_candidate(candidate.id, wanted, limits)
      and candidate.summary.describes(@operations[candidate.id])
  }

  claim every id in 0..@operations.size {
    if @is_candidate(id, wanted, limits) {
      any candidate in result { candidate.id == id }
    }
  }

  claim every j in 0..result.size {
    every i in 0..j { result[i].id < result[j].id }
  }

  var candidates = List<Candidate>()
  for shape, shelf in @shelves {
    invariant candidates.all_distinct(candidate => candidate.id)
    invariant every candidate in candidates {
      @operations.get(candidate.id) is some(operation) and not _rest.has(shape_of(operation))
    }

    invariant every id, operation in @operations {
      if @is_candidate(id, wanted, limits) and not _rest.has(shape_of(operation)) {
        any candidate in candidates { candidate.id == id }
      }
    }

    if not shape.could_fit(wanted, limits) { continue }
    spec earlier = candidates
    for position, id in shelf.ids {
      invariant candidates.size == earlier.size + position
      invariant every i in 0..earlier.size { candidates[i].id == earlier[i].id }
      invariant every i in 0..position { candidates[earlier.size + i].id == shelf.ids[i] }

      candidates.push(Candidate { id, summary: shelf.summary(position) })
    }
  }

  candidates.sort_by_int(candidate => candidate.id)
  candidates
}

// Whether the list is full of unconverted matches, and converting the others couldn't displace any.
fn Catalog.is_final(self, matches: [Match], others: [OperationId], limits: Limits) -> Bool {
  claim result
    == (matches.size == limits.max_results
      and are_unconverted(matches)
      and not @awaits_favorite(matches, others))
  claim if result {
    every id in others { @cannot_pass_by_converting(id, matches) }
  }

  matches.size == limits.max_results
    and matches.all(found => found.kind() != :converted)
    and not @might_displace(others, matches)
}

// Whether one of the other operations, if it were converted, might outrank an unconverted match.
fn Catalog.might_displace(self, others: [OperationId], unconverted: [Match]) -> Bool {
  claim if are_unconverted(unconverted) and not result {
    every id in others { @cannot_pass_by_converting(id, unconverted) }
  }

  unconverted.any(found => not found.is_favorite and found.kind() != :exact)
    and @conversions.any_is_free()
    and others.any(id => @favorites.has(id))
}

fn ids_of(candidates: [Candidate]) -> List<OperationId> {
  candidates.map(candidate => candidate.id)
}

// The solver only proposes. A match that doesn't give the query is a bug in it, and never leaves.
fn checked(take matches: List<Match>, query: Signature) -> List<Match> {
  claim identical(result, old matches)
  claim every found in result { found.adaptation.apply(found.signature) == query }

  for found in matches {
    if found.adaptation.apply(found.signature) != query { panic("a match must give the query") }
  }

  matches
}

// Whether the operations are the earlier ones and then just this one.
spec fn Catalog.has_added(
  self,
  earlier: [Operation],
  name: Str,
  signature: Signature,
  defaults: Defaults,
) -> Bool {
  @operations.size == earlier.size + 1
    and @operations[..earlier.size] == earlier
    and @operations[earlier.size].name == name
    and @operations[earlier.size].signature == signature
    and @operations[earlier.size].defaults == defaults
}

spec fn Catalog.is_answer(self, matches: [Match], wanted: Signature, limits: Limits) -> Bool {
  matches.size <= limits.max_results
    and ranking.is_ranked(matches)
    and ranking.is_in_order(matches)
    and matches.all_distinct(found => found.id)
    and every found in matches {
      @is_registered(found)
        and is_wired_enough(found, limits.max_unwired)
        and @is_permitted(found.adaptation, limits)
        and found.adaptation.apply(found.signature) == wanted
        and swaps_nothing(found.adaptation, found.signature, wanted)
    }
}

spec fn has_best_offers(matches: [Match], limits: Limits) -> Bool {
  every Shortlist.offer(_, found) returned _ { accounts_for(matches, limits.max_results, found) }
}

spec fn Catalog.loses_none(
  self,
  matches: [Match],
  undecided: [OperationId],
  wanted: Signature,
  limits: Limits,
) -> Bool {
  every id, operation in @operations {
    if @is_candidate(id, wanted, limits) {
      undecided.has(id)
        or @is_decided(id, operation, matches, limits)
        or @is_decided_without_conversions(id, operation, matches, limits)
    }
  }
}

spec fn Catalog.tries_all_unconverted(
  self,
  matches: [Match],
  undecided: [OperationId],
  wanted: Signature,
  limits: Limits,
) -> Bool {
  every id, operation in @operations {
    if @is_candidate(id, wanted, limits) {
      (@is_matched(id, operation, matches, no_chains(limits)) and not undecided.has(id))
        or is_refused(operation, matches, no_chains(limits))
        or gave_up_on(operation, no_chains(limits))
    }
  }
}

spec fn Catalog.tries_all(self, matches: [Match], wanted: Signature, limits: Limits) -> Bool {
  used = if @conversions.all().size == 0 { no_chains(limits) } else { limits }
  every id, operation in @operations {
    if @is_candidate(id, wanted, limits) {
      @is_matched(id, operation, matches, no_chains(limits))
        or @is_decided(id, operation, matches, used)
        or gave_up_on(operation, used)
    }
  }
}

spec fn no_chains(limits: Limits) -> Limits { Limits { ..limits, max_chain: 0 } }

spec fn gave_up(limits: Limits) -> Bool {
  any Solver.adapt(solver, _) failed _ { solver.limits.max_chain == limits.max_chain }
}

spec fn gave_up_on(operation: Operation, limits: Limits) -> Bool {
  any Solver.adapt(solver, asked) failed _ {
    asked == operation and solver.limits.max_chain == limits.max_chain
  }
}

// Whether an undecided favorite would pass one of the matches, if free conversions made it fit.
spec fn Catalog.awaits_favorite(self, matches: [Match], undecided: [OperationId]) -> Bool {
  (any id in undecided { @favorites.has(id) })
    and (any conversion in @conversions.all() { conversion.cost == 0 })
    and any found in matches { not found.is_favorite and found.kind() != :exact }
}

// Whether these are candidates, by rising id, and the matches are each of some other operation.
spec fn Catalog.are_untried(
  self,
  candidates: [Candidate],
  matches: [Match],
  wanted: Signature,
  limits: Limits,
) -> Bool {
  matches.all_distinct(found => found.id) and every j, candidate in candidates {
    @is_candidate(candidate.id, wanted, limits)
      and candidate.summary.describes(@operations[candidate.id])
      and (every i in 0..j { candidates[i].id < candidate.id })
      and every found in matches { found.id != candidate.id }
  }
}

spec fn Catalog.tallies_all(
  self,
  unconverted: Tally,
  matches: [Match],
  wanted: Signature,
  limits: Limits,
) -> Bool {
  every id in 0..@operations.size {
    if @is_candidate(id, wanted, limits) {
      @is_tallied(id, unconverted, matches, no_chains(limits))
    }
  }
}

// Whether the tally says what the solver made of an operation.
spec fn Catalog.is_tallied(
  self,
  id: OperationId,
  tally: Tally,
  matches: [Match],
  limits: Limits,
) -> Bool {
  @operations.get(id) is some(operation)
    and if tally.matched.has(id) {
      @is_matched(id, operation, matches, limits)
    } else {
      is_refused(operation, matches, limits)
        or (tally.undecided.has(id) and gave_up_on(operation, limits))
    }
}

spec fn Catalog.is_sound(self, found: Match, wanted: Signature, limits: Limits) -> Bool {
  @is_registered(found)
    and @is_candidate(found.id, wanted, limits)
    and @is_permitted(found.adaptation, limits)
    and swaps_nothing(found.adaptation, found.signature, wanted)
}

spec fn Catalog.is_candidate(self, id: Int, wanted: Signature, limits: Limits) -> Bool {
  @operations.get(id) is some(operation) and has_room(operation, wanted, limits.max_unwired)
}

spec fn is_wired_enough(found: Match, max_unwired: Size?) -> Bool {
  adapted = found.adaptation
  is_within(adapted.unwired_inputs.size + adapted.unwired_outputs.size, max_unwired)
    and (found.signature.outputs.size == 0 or adapted.outputs.size > 0)
}

// Whether an operation was rightly ruled out, or else the solver was asked and its answer was used.
spec fn Catalog.is_decided(
  self,
  id: OperationId,
  operation: Operation,
  matches: [Match],
  limits: Limits,
) -> Bool {
  is_refused(operation, matches, limits) or @is_matched(id, operation, matches, limits)
}

spec fn is_refused(operation: Operation, matches: [Match], limits: Limits) -> Bool {
  is_ruled_out = any Solver.might_fit(solver, _) returned false {
    is_fair(solver.limits, limits, matches) and not solver.could_fit(operation)
  }

  is_ruled_out
    or any Solver.adapt(solver, asked) returned none {
      asked == operation and is_fair(solver.limits, limits, matches)
    }
}

spec fn Catalog.is_matched(
  self,
  id: OperationId,
  operation: Operation,
  matches: [Match],
  limits: Limits,
) -> Bool {
  Operation { name, signature, .. } = operation
  is_favorite = @favorites.has(id)
  any Solver.adapt(solver, asked) returned some(adaptation) {
    asked == operation
      and is_fair(solver.limits, limits, matches)
      and accounts_for(matches, limits.max_results, Match {
        id,
        name,
        signature,
        adaptation,
        is_favorite,
      })
  }
}

// Whether conversions would make no difference to an operation. It's a match without them, or it
// was tried without them, and there are none or the list is full of matches that it couldn't pass.
spec fn Catalog.is_decided_without_conversions(
  self,
  id: OperationId,
  operation: Operation,
  matches: [Match],
  limits: Limits,
) -> Bool {
  is_outranked = matches.size == limits.max_results
    and are_unconverted(matches)
    and @cannot_pass_by_converting(id, matches)
  @is_matched(id, operation, matches, no_chains(limits))
    or (is_refused(operation, matches, no_chains(limits))
      and (@conversions.all().size == 0 or is_outranked))
}

// Whether no use of the declared conversions would put an operation ahead of any of the matches.
spec fn Catalog.cannot_pass_by_converting(self, id: OperationId, matches: [Match]) -> Bool {
  every rival: Match {
    if rival.is_favorite == @favorites.has(id) and @is_converted(rival) {
      every found in matches { not ranking.is_ahead(rival, found) }
    }
  }
}

// Whether a match has some conversions, and only declared ones.
spec fn Catalog.is_converted(self, found: Match) -> Bool {
  ranking.step_count(found) > 0
    and every wire in found.adaptation.inputs + found.adaptation.outputs {
      @conversions.permits(wire, wire.steps.size)
    }
}

spec fn are_unconverted(matches: [Match]) -> Bool {
  every found in matches {
    every wire in found.adaptation.inputs + found.adaptation.outputs { wire.steps.size == 0 }
  }
}

// The solver has the caller's limits, or a lower `max_cost` that a full list of matches is within.
spec fn is_fair(used: Limits, given: Limits, matches: [Match]) -> Bool {
  used == given
    or (used == Limits { ..given, max_cost: used.max_cost }
      and used.max_cost is some(cost)
      and is_full_at(matches, given.max_results, cost))
}

spec fn Catalog.is_permitted(self, adapted: Adaptation, limits: Limits) -> Bool {
  is_within(adapted.total_cost(), limits.max_cost)
    and every wire in adapted.inputs + adapted.outputs {
      @conversions.permits(wire, limits.max_chain)
    }
}

spec fn Catalog.is_registered(self, found: Match) -> Bool {
  @operations.get(found.id) is some(operation)
    and found.name == operation.name
    and found.signature == operation.signature
    and found.is_favorite == @favorites.has(found.id)
    and operation.agrees_with(found.adaptation)
}
