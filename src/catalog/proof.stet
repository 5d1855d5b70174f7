// Terms that only help to prove the search's promises. No promise to a caller depends on them.
part of catalog

// Whether these are candidates, by rising id, and the matches are each of some other operation.
spec fn Catalog.are_untried(
  self,
  candidates: [Candidate],
  matches: [Match],
  wanted: Signature,
  limits: Limits,
) -> Bool {
  matches.all_distinct(found => found.id) and every j, candidate in candidates {
    @is_candidate(candidate.id, wanted, limits)
      and candidate.summary.describes(@operations[candidate.id])
      and (every i in 0..j { candidates[i].id < candidate.id })
      and every found in matches { found.id != candidate.id }
  }
}

spec fn Catalog.tallies_all(
  self,
  first_try: Tally,
  matches: [Match],
  wanted: Signature,
  limits: Limits,
) -> Bool {
  every id in 0..@operations.size {
    if @is_candidate(id, wanted, limits) { @is_tallied(id, first_try, matches, no_chains(limits)) }
  }
}

// Whether the tally says what the solver made of an operation.
spec fn Catalog.is_tallied(
  self,
  id: OperationId,
  tally: Tally,
  matches: [Match],
  limits: Limits,
) -> Bool {
  @operations.get(id) is some(operation)
    and if tally.matched.has(id) {
      @was_matched(id, operation, matches, limits)
    } else if tally.undecided.has(id) {
      gave_up_on(operation, limits)
    } else {
      was_ruled_out(operation, matches, limits)
    }
}

spec fn Catalog.is_sound(self, found: Match, wanted: Signature, limits: Limits) -> Bool {
  @is_registered(found)
    and @is_candidate(found.id, wanted, limits)
    and @is_permitted(found.adaptation, limits)
    and swaps_nothing(found.adaptation, found.signature, wanted)
}
