// Keeps the best few of the matches that a search finds.
import ./ranking { Match, is_ahead, is_best_first, obeys_rank_rules }

// Returns the best few matches, best first.
fn best(take matches: List<Match>, count: Size) -> List<Match> {
  claim obeys_rank_rules(result) and result.size == min(count, (old matches).size)
  claim is_best_first(result)
  claim every kept in result { is_among(kept, old matches) }
  claim if (old matches).all_distinct(found => found.id) { result.all_distinct(found => found.id) }
  claim is_no_worse(result, old matches, count)

  spec unsorted = matches
  var ranked = matches
  ranked.sort_by(found => found.rank())
  proof sorting_improves_the_top(unsorted, ranked, count)
  ranked.truncate(count)
  ranked
}

// Collects the best few of the matches that it's offered.
pub type Shortlist {
  pub readonly capacity: Size,
  pub readonly matches: List<Match> = [],

  // Once the list has been full, a match that costs more than this can't get in.
  pub readonly max_cost: Int? = none,
}
  claim if @max_cost is some(cost) { is_full_at(@matches, @capacity, cost) }

pub fn Shortlist.new(capacity: Size) -> Shortlist { Shortlist { capacity } }

pub fn Shortlist.offer(edit self, take found: Match) {
  claim accounts_for(@matches, @capacity, old found)
  claim is_no_worse(@matches, old @matches, @capacity)

  @matches.push(found)

  // Trimming in batches shares the cost of a sort among many matches.
  if @matches.size >= 2 * @capacity {
    @matches = best(replace(edit @matches, []), @capacity)
    @max_cost = @matches.last()?.cost() else 0
  }
}

pub fn Shortlist.best_first(take self) -> List<Match> {
  claim obeys_rank_rules(result) and is_best_first(result) and result.size <= old @capacity

  best(@matches, @capacity)
}

// Whether a match is in the list, or else the first `count` places all went to matches as good.
pub spec fn accounts_for(matches: [Match], count: Size, found: Match) -> Bool {
  is_among(found, matches)
    or (count <= matches.size and every i in 0..count { not is_ahead(found, matches[i]) })
}

// Whether the first `count` places all went to matches that cost no more than this.
pub spec fn is_full_at(matches: [Match], count: Size, cost: Int) -> Bool {
  count <= matches.size and every i in 0..count { matches[i].adaptation.total_cost() <= cost }
}

// Whether a list still accounts for all that an earlier one did, and is full at the same costs.
pub spec fn is_no_worse(matches: [Match], earlier: [Match], count: Size) -> Bool {
  (every found: Match {
    if accounts_for(earlier, count, found) { accounts_for(matches, count, found) }
  })
    and every cost: Int {
      if is_full_at(earlier, count, cost) { is_full_at(matches, count, cost) }
    }
}

// No `count` matches can all be ahead of the one that sorting puts in place number `count`.
proof fn sorting_improves_the_top(unsorted: [Match], sorted: [Match], count: Size) {
  require is_permutation(sorted, unsorted), is_best_first(sorted)
  claim if 0 < count <= sorted.size {
    any i in 0..count { not is_ahead(unsorted[i], sorted[count - 1]) }
  }

  if 0 < count <= sorted.size {
    last = sorted[count - 1]
    prove sorted[count - 1..].count(found => is_ahead(found, last)) == 0
    prove unsorted[..count].count(found => is_ahead(found, last)) < count
  }
}

pub spec fn is_among(found: Match, matches: [Match]) -> Bool {
  any other in matches { identical(other, found) }
}
