// Terms that only help to prove the search's promises. No promise to a caller depends on them.
part of catalog

// Whether these are candidates, by rising id, and the matches are each of some other operation.
spec fn Catalog.are_untried(
  self,
  candidates: [Candidate],
  matches: [Match],
  wanted: Signature,
  limits: Limits,
) -> Bool {
  matches.all_distinct(found => found.id) and every j, candidate in candidates {
    @is_candidate(candidate.id, wanted, limits)
      and candidate.summary.describes(@operations[candidate.id])
      and (every i in 0..j { candidates[i].id < candidate.id })
      and every found in matches { found.id != candidate.id }
  }
}

// Whether the list has every candidate that the first try didn't match.
spec fn Catalog.has_the_rest(
  self,
  candidates: [Candidate],
  first_try: Tally,
  wanted: Signature,
  limits: Limits,
) -> Bool {
  every id in 0..@operations.size {
    if @is_candidate(id, wanted, limits) and not first_try.matched.has(id) {
      any candidate in candidates { candidate.id == id }
    }
  }
}

// Whether the last try accounts for every candidate that the first didn't match.
spec fn Catalog.has_retried_the_rest(
  self,
  first_try: Tally,
  matches: [Match],
  undecided: [OperationId],
  wanted: Signature,
  limits: Limits,
) -> Bool {
  last_try = if @conversions.all().size == 0 { no_chains(limits) } else { limits }
  every id, operation in @operations {
    if @is_candidate(id, wanted, limits) and not first_try.matched.has(id) {
      if undecided.has(id) {
        Solver.new failed _ or gave_up_on(operation, last_try)
      } else {
        @was_matched(id, operation, matches, last_try)
          or was_ruled_out(operation, matches, last_try)
      }
    }
  }
}

// Whether the tally says what the solver made of an operation.
spec fn Catalog.is_tallied(
  self,
  id: OperationId,
  tally: Tally,
  matches: [Match],
  limits: Limits,
) -> Bool {
  @operations.get(id) is some(operation)
    and if tally.matched.has(id) {
      @was_matched(id, operation, matches, limits)
    } else if tally.undecided.has(id) {
      gave_up_on(operation, limits)
    } else {
      was_ruled_out(operation, matches, limits)
    }
}

// Whether each match is sound, and isn't also undecided.
spec fn Catalog.are_sound(
  self,
  matches: [Match],
  undecided: [OperationId],
  wanted: Signature,
  limits: Limits,
) -> Bool {
  every found in matches {
    @is_sound(found, wanted, limits) and not undecided.has(found.id)
  }
}

// What's known of a match as soon as it's found. The rest of `is_answer` follows once the list has
// been sorted and checked.
spec fn Catalog.is_sound(self, found: Match, wanted: Signature, limits: Limits) -> Bool {
  @is_registered(found)
    and @is_candidate(found.id, wanted, limits)
    and @is_permitted(found.adaptation, limits)
    and swaps_nothing(found.adaptation, found.signature, wanted)
}
