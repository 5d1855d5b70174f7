// Keeps the best few of the matches that a search finds.
import ./ranking { Match, is_in_order, is_ranked }

// Returns the best few matches, best first.
fn best(take matches: List<Match>, count: Size) -> List<Match> {
  claim is_ranked(result) and result.size == min(count, (old matches).size)
  claim is_in_order(result)
  claim every kept in result { is_among(kept, old matches) }
  claim if (old matches).all_distinct(found => found.id) { result.all_distinct(found => found.id) }

  var ranked = matches
  ranked.sort_by(found => found.rank())
  ranked.truncate(count)
  ranked
}

// Collects the best few of the matches that it's offered.
pub type Shortlist {
  pub readonly capacity: Size,
  pub readonly matches: List<Match> = [],

  // Once the list has been full, a match that costs more than this can't get in.
  pub readonly max_cost: Int? = none,
}

pub fn Shortlist.new(capacity: Size) -> Shortlist { Shortlist { capacity } }

pub fn Shortlist.offer(edit self, take found: Match) {
  @matches.push(found)

  // Trimming in batches shares the cost of a sort among many matches.
  if @matches.size >= 2 * @capacity {
    @matches = best(replace(edit @matches, []), @capacity)
    @max_cost = @matches.last()?.cost() else 0
  }
}

pub fn Shortlist.best_first(take self) -> List<Match> {
  claim is_ranked(result) and is_in_order(result) and result.size <= old @capacity

  best(@matches, @capacity)
}

pub spec fn is_among(found: Match, matches: [Match]) -> Bool {
  any other in matches { identical(other, found) }
}
