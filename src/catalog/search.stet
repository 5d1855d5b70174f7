// Searches a catalog, first without conversions and then with them.
part of catalog

// The search gave up on some operations, since they or the query's conversions took more than
// `max_steps`, or grew a type over 1,000 levels deep. `found` has the best matches among the rest.
pub data Unfinished { max_steps: Size, undecided: List<OperationId>, found: List<Match> }

Unfinished is Shown {
  fn text(self) -> Text {
    operations = @undecided.size.with_noun("operation", "operations")
    "the search gave up on {operations}, with max_steps at {@max_steps}"
  }
}

// An operation whose shape could fit a query.
type Candidate { id: OperationId, summary: Summary }

// The candidates that a solver found a match for, and those that it gave up on.
type Tally { matched: Set<OperationId> = Set(), undecided: List<OperationId> = [] }

// Returns the operations that can be adapted to have the wanted signature, best first.
//
// Its claims are the promises to a caller, and promises.stet defines their terms. The `prove` steps
// and the helpers' claims only serve to prove them, with further terms from proof.stet.
pub fn Catalog.search(self, wanted: Signature, limits: Limits = Limits {}) -> List<Match>
    fails Unfinished | TooDeep {
  claim if succeeds { @is_answer(result, wanted, limits) }
  claim if fails Unfinished(partial) { @is_answer(partial.found, wanted, limits) }

  // A match that was found is left out only if `max_results` others are as good.
  claim if succeeds { has_best_offers(result, limits) }
  claim if fails Unfinished(partial) { has_best_offers(partial.found, limits) }

  // No operation is lost without a word, and none is undecided without a reason.
  claim if succeeds { @loses_none(result, [], wanted, limits) }
  claim if fails Unfinished(partial) {
    @loses_none(partial.found, partial.undecided, wanted, limits)
  }

  // However many conversions there are, every operation is tried without them, and one that then
  // fits isn't undecided. Only a query that's too much for `max_steps` by itself can prevent that.
  claim if succeeds { @loses_none_to_conversions(result, [], wanted, limits) }
  claim if fails Unfinished(partial) {
    Solver.new(limits: no_chains(limits)) failed _
      or @loses_none_to_conversions(partial.found, partial.undecided, wanted, limits)
  }

  // Conversions don't fail a search whose list is full without them, except for a favorite's sake.
  claim if fails Unfinished(partial) and is_full_without_conversions(partial.found, limits) {
    Solver.new(limits: no_chains(limits)) failed _
      or gave_up_on_any(no_chains(limits))
      or @awaits_favorite(partial.found, partial.undecided)
  }

  // It gives up only if the solver does, and then names some operations, none of them a match.
  claim if fails Unfinished(partial) {
    (Solver.new failed _ or Solver.adapt failed _)
      and partial.undecided.size > 0
      and every found in partial.found { not partial.undecided.has(found.id) }
  }

  // An operation with the wrong numbers of ports and defaults is never undecided.
  claim if fails Unfinished(partial) {
    every id in partial.undecided { @is_candidate(id, wanted, limits) }
  }

  query = @symbols.query(wanted)
  var candidates = @candidates(wanted, limits)
  if candidates.is_empty() { return [] }

  // The first try is without conversions. A match that needs none is its operation's best, and
  // giving those their own steps means that no number of conversions can lose one.
  var shortlist = Shortlist.new(limits.max_results)
  first_try = @try_each(query, Limits { ..limits, max_chain: 0 }, candidates, edit shortlist)
    else fail Unfinished { max_steps: limits.max_steps, undecided: ids_of(candidates), found: [] }

  candidates.retain(candidate => not first_try.matched.has(candidate.id))
  prove every found in shortlist.matches {
    @is_sound(found, wanted, limits) and first_try.matched.has(found.id)
  }

  prove @has_the_rest(candidates, first_try, wanted, limits)

  // If its matches fill the list for good, the conversions needn't even be listed.
  is_first_try_whole = first_try.undecided.is_empty()
  if is_first_try_whole and shortlist.matches.size >= limits.max_results {
    best = (copy shortlist).best_first()
    if @is_final(best, ids_of(candidates), limits) { return checked(best, wanted) }
  }

  // The second try is with conversions, for the candidates that are left.
  var undecided = copy first_try.undecided
  if limits.max_chain > 0 and not @conversions.declared.is_empty() and not candidates.is_empty() {
    second_try = @try_each(query, limits, candidates, edit shortlist)
    undecided = second_try?.undecided else ids_of(candidates)
  }

  found = checked(shortlist.best_first(), wanted)
  prove @are_sound(found, undecided, wanted, limits)
  prove @has_retried_the_rest(first_try, found, undecided, wanted, limits)

  // The list is also final if the favorites that might have got into it turned out not to.
  if undecided.is_empty() or (is_first_try_whole and @is_final(found, undecided, limits)) {
    return found
  }

  fail Unfinished { max_steps: limits.max_steps, undecided, found }
}

// Offers the shortlist each candidate that fits within the limits. Returns none, having tried none,
// if it gives up on the query's own types or on listing their conversions.
fn Catalog.try_each(
  self,
  take query: Query,
  limits: Limits,
  candidates: [Candidate],
  edit shortlist: Shortlist,
) -> Tally? {
  spec wanted = (old query).signature
  spec earlier = (old shortlist).matches
  proved require shortlist.capacity == limits.max_results
  proved require @are_untried(candidates, shortlist.matches, query.signature, limits)
  claim shortlist.capacity == limits.max_results
  claim is_no_worse(shortlist.matches, earlier, limits.max_results)
  claim has_best_offers(shortlist.matches, limits)
  claim shortlist.matches.all_distinct(found => found.id)
  claim if result is some(tally) {
    every found in shortlist.matches {
      is_among(found, earlier) or (tally.matched.has(found.id) and @is_sound(found, wanted, limits))
    }
  } else {
    Solver.new(limits: limits) failed _ and identical(shortlist, old shortlist)
  }

  // The tally stays true however the list is later added to and cut down.
  claim if result is some(tally) {
    every later: List<Match> {
      if is_no_worse(later, shortlist.matches, limits.max_results) {
        every candidate in candidates { @is_tallied(candidate.id, tally, later, limits) }
      }
    }
  }

  claim if result is some(tally) {
    (tally.undecided.size == 0 or gave_up_on_any(limits)) and every id in tally.undecided {
      not tally.matched.has(id) and any candidate in candidates { candidate.id == id }
    }
  }

  var solver = Solver.new(query, @conversions, limits) catch _ { return none }
  var tally = Tally {}
  if shortlist.max_cost is some(cost) { solver.lower_max_cost(cost) }
  for position, candidate in candidates {
    invariant identical(solver.conversions, @conversions)
      and solver.query.signature == wanted
      and solver.limits.max_chain == limits.max_chain
    invariant if limits.max_cost is some(limit) {
      solver.limits.max_cost is some(lower) and lower <= limit
    }

    invariant is_no_worse(shortlist.matches, earlier, limits.max_results)
    invariant has_best_offers(shortlist.matches, limits)
    invariant is_fair(solver.limits, limits, shortlist.matches)
    invariant every done in candidates[..position] {
      @is_tallied(done.id, tally, shortlist.matches, limits)
    }

    invariant tally.undecided.size == 0 or gave_up_on_any(limits)
    invariant every done in tally.matched {
      position == candidates.size or done < candidates[position].id
    }

    invariant every done in tally.undecided {
      not tally.matched.has(done) and any i in 0..position { candidates[i].id == done }
    }

    invariant shortlist.matches.all_distinct(found => found.id)
    invariant every found in shortlist.matches {
      is_among(found, earlier) or (tally.matched.has(found.id) and @is_sound(found, wanted, limits))
    }

    if not solver.might_fit(candidate.summary) { continue }
    id = candidate.id
    operation = @operations[id]
    fit = solver.adapt(operation) catch _ {
      tally.undecided.push(id)
      continue
    }

    if fit is some(adaptation) {
      tally.matched.add(id)
      shortlist.offer(Match {
        id,
        name: operation.name,
        signature: operation.signature,
        adaptation,
        is_favorite: @favorites.has(id),
      })

      if shortlist.max_cost is some(cost) { solver.lower_max_cost(cost) }
    }
  }

  tally
}

// The operations whose shapes could fit, in the order that they were added.
fn Catalog.candidates(self, wanted: Signature, limits: Limits) -> List<Candidate> {
  from self
  claim every candidate in result {
    @is_candidate(candidate.id, wanted, limits)
      and candidate.summary.describes(@operations[candidate.id])
  }

  claim every id in 0..@operations.size {
    if @is_candidate(id, wanted, limits) {
      any candidate in result { candidate.id == id }
    }
  }

  claim every j in 0..result.size {
    every i in 0..j { result[i].id < result[j].id }
  }

  var candidates = List<Candidate>()
  for shape, shelf in @shelves {
    invariant candidates.all_distinct(candidate => candidate.id)
    invariant every candidate in candidates {
      @operations.get(candidate.id) is some(operation) and not _rest.has(shape_of(operation))
    }

    invariant every id, operation in @operations {
      if @is_candidate(id, wanted, limits) and not _rest.has(shape_of(operation)) {
        any candidate in candidates { candidate.id == id }
      }
    }

    if not shape.could_fit(wanted, limits) { continue }
    spec earlier = candidates
    for position, id in shelf.ids {
      invariant candidates.size == earlier.size + position
      invariant every i in 0..earlier.size { candidates[i].id == earlier[i].id }
      invariant every i in 0..position { candidates[earlier.size + i].id == shelf.ids[i] }

      candidates.push(Candidate { id, summary: shelf.summary(position) })
    }
  }

  candidates.sort_by_int(candidate => candidate.id)
  candidates
}

// Whether the list is full of unconverted matches, and converting the others couldn't displace any.
fn Catalog.is_final(self, matches: [Match], others: [OperationId], limits: Limits) -> Bool {
  claim result
    == (is_full_without_conversions(matches, limits) and not @awaits_favorite(matches, others))
  claim if result {
    every id in others { @cannot_pass_by_converting(id, matches) }
  }

  matches.size == limits.max_results
    and matches.all(found => found.kind() != :converted)
    and not @might_displace(others, matches)
}

// Whether one of the other operations, if it were converted, might outrank an unconverted match.
fn Catalog.might_displace(self, others: [OperationId], matches: [Match]) -> Bool {
  claim if are_unconverted(matches) and not result {
    every id in others { @cannot_pass_by_converting(id, matches) }
  }

  matches.any(found => not found.is_favorite and found.kind() != :exact)
    and @conversions.any_is_free()
    and others.any(id => @favorites.has(id))
}

fn ids_of(candidates: [Candidate]) -> List<OperationId> {
  candidates.map(candidate => candidate.id)
}

// The solver only proposes. A match that doesn't give the query is a bug in it, and never leaves.
fn checked(take matches: List<Match>, query: Signature) -> List<Match> {
  claim identical(result, old matches)
  claim every found in result { found.adaptation.apply(found.signature) == query }

  for found in matches {
    if found.adaptation.apply(found.signature) != query { panic("a match must give the query") }
  }

  matches
}
