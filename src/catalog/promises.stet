// What a search promises its caller. The claims on `Catalog.search` are written in these terms, so
// a change here changes what's promised.
part of catalog

// Whether the matches are true, in order and within the limits.
spec fn Catalog.is_answer(self, matches: [Match], wanted: Signature, limits: Limits) -> Bool {
  matches.size <= limits.max_results
    and ranking.obeys_rank_rules(matches)
    and ranking.is_best_first(matches)
    and matches.all_distinct(found => found.id)
    and every found in matches {
      @is_registered(found)
        and is_wired_enough(found, limits.max_unwired)
        and @is_permitted(found.adaptation, limits)
        and found.adaptation.apply(found.signature) == wanted
        and swaps_nothing(found.adaptation, found.signature, wanted)
    }
}

// Whether a match has what was added and marked under its id.
spec fn Catalog.is_registered(self, found: Match) -> Bool {
  @operations.get(found.id) is some(operation)
    and found.name == operation.name
    and found.signature == operation.signature
    and found.is_favorite == @favorites.has(found.id)
    and operation.agrees_with(found.adaptation)
}

spec fn is_wired_enough(found: Match, max_unwired: Size?) -> Bool {
  adapted = found.adaptation
  is_within(adapted.unwired_inputs.size + adapted.unwired_outputs.size, max_unwired)
    and (found.signature.outputs.size == 0 or adapted.outputs.size > 0)
}

spec fn Catalog.is_permitted(self, adapted: Adaptation, limits: Limits) -> Bool {
  is_within(adapted.total_cost(), limits.max_cost)
    and every wire in adapted.inputs + adapted.outputs {
      @conversions.permits(wire, limits.max_chain)
    }
}

// Whether each match that was found is in the list, or else it's full of matches as good.
spec fn has_best_offers(matches: [Match], limits: Limits) -> Bool {
  every Shortlist.offer(_, found) returned _ { accounts_for(matches, limits.max_results, found) }
}

// Whether every candidate is accounted for. It's undecided only if the search gave up on it, and
// otherwise it's settled. A search that leaves nothing undecided may also skip the second try for
// one that couldn't get into the list.
spec fn Catalog.loses_none(
  self,
  matches: [Match],
  undecided: [OperationId],
  wanted: Signature,
  limits: Limits,
) -> Bool {
  first_try = no_chains(limits)
  last_try = if @conversions.all().size == 0 { first_try } else { limits }
  every id, operation in @operations {
    if @is_candidate(id, wanted, limits) {
      if undecided.has(id) {
        Solver.new failed _ or gave_up_on(operation, last_try)
      } else {
        @was_matched(id, operation, matches, first_try)
          or @was_matched(id, operation, matches, last_try)
          or was_ruled_out(operation, matches, last_try)
          or (undecided.size == 0
            and was_ruled_out(operation, matches, first_try)
            and is_full_without_conversions(matches, limits)
            and @cannot_pass_by_converting(id, matches))
      }
    }
  }
}

// Whether every candidate had the first try, and none that it matched is undecided.
spec fn Catalog.loses_none_to_conversions(
  self,
  matches: [Match],
  undecided: [OperationId],
  wanted: Signature,
  limits: Limits,
) -> Bool {
  first_try = no_chains(limits)
  every id, operation in @operations {
    if @is_candidate(id, wanted, limits) {
      (@was_matched(id, operation, matches, first_try) and not undecided.has(id))
        or was_ruled_out(operation, matches, first_try)
        or gave_up_on(operation, first_try)
    }
  }
}

// Whether an undecided favorite would pass one of the matches, if free conversions made it fit.
spec fn Catalog.awaits_favorite(self, matches: [Match], undecided: [OperationId]) -> Bool {
  (any id in undecided { @favorites.has(id) })
    and (any conversion in @conversions.all() { conversion.cost == 0 })
    and any found in matches { not found.is_favorite and found.kind() != :exact }
}

spec fn Catalog.is_candidate(self, id: Int, wanted: Signature, limits: Limits) -> Bool {
  @operations.get(id) is some(operation) and has_room(operation, wanted, limits.max_unwired)
}

// A try ends in one of three ways for an operation: it's matched, it's ruled out, or the solver
// gives up on it. In each of these, `limits` are those of the try that's meant.

// Whether the solver found an adaptation, and it's in the list unless matches as good cut it off.
spec fn Catalog.was_matched(
  self,
  id: OperationId,
  operation: Operation,
  matches: [Match],
  limits: Limits,
) -> Bool {
  Operation { name, signature, .. } = operation
  is_favorite = @favorites.has(id)
  any Solver.adapt(solver, asked) returned some(adaptation) {
    asked == operation
      and is_fair(solver.limits, limits, matches)
      and accounts_for(matches, limits.max_results, Match {
        id,
        name,
        signature,
        adaptation,
        is_favorite,
      })
  }
}

// Whether its summary or the solver showed that it doesn't fit, or not cheaply enough for the list.
spec fn was_ruled_out(operation: Operation, matches: [Match], limits: Limits) -> Bool {
  by_summary = any Solver.might_fit(solver, _) returned false {
    is_fair(solver.limits, limits, matches) and not solver.could_fit(operation)
  }

  by_summary
    or any Solver.adapt(solver, asked) returned none {
      asked == operation and is_fair(solver.limits, limits, matches)
    }
}

spec fn gave_up_on(operation: Operation, limits: Limits) -> Bool {
  any Solver.adapt(solver, asked) failed _ {
    asked == operation and solver.limits.max_chain == limits.max_chain
  }
}

spec fn gave_up_on_any(limits: Limits) -> Bool {
  any Solver.adapt(solver, _) failed _ { solver.limits.max_chain == limits.max_chain }
}

// The solver has the caller's limits, or a lower `max_cost` that a full list of matches is within.
spec fn is_fair(used: Limits, given: Limits, matches: [Match]) -> Bool {
  used == given
    or (used == Limits { ..given, max_cost: used.max_cost }
      and used.max_cost is some(cost)
      and is_full_at(matches, given.max_results, cost))
}

spec fn no_chains(limits: Limits) -> Limits { Limits { ..limits, max_chain: 0 } }

// Whether no use of the declared conversions would put an operation ahead of any of the matches.
spec fn Catalog.cannot_pass_by_converting(self, id: OperationId, matches: [Match]) -> Bool {
  every rival: Match {
    if rival.is_favorite == @favorites.has(id) and @is_converted(rival) {
      every found in matches { not ranking.is_ahead(rival, found) }
    }
  }
}

// Whether a match has some conversions, and only declared ones.
spec fn Catalog.is_converted(self, found: Match) -> Bool {
  ranking.step_count(found) > 0
    and every wire in found.adaptation.inputs + found.adaptation.outputs {
      @conversions.permits(wire, wire.steps.size)
    }
}

spec fn is_full_without_conversions(matches: [Match], limits: Limits) -> Bool {
  matches.size == limits.max_results and are_unconverted(matches)
}

spec fn are_unconverted(matches: [Match]) -> Bool {
  every found in matches {
    every wire in found.adaptation.inputs + found.adaptation.outputs { wire.steps.size == 0 }
  }
}
