// One of the query's inputs or outputs, with all the types that it can be converted to or from.
import ./adaptation { Side }
import ./head_index { HeadIndex }
import ./limits { Limits }
import ./routes { Conversions, Route }
import ./terms { Pattern, Term }
import ./unifier { Mark, Ref, Unifier }

// The routes are cheapest first, and each one's end stays loaded in the unifier for the whole
// search. A match uses a port once, so an end's unknowns are never wanted in two places. Ends that
// are the same type, with no unknowns, have the same Ref in every port.
pub type QueryPort {
  pub readonly side: Side,
  pub readonly routes: List<Route>,
  pub readonly ends: List<Ref>,
  index: HeadIndex,
  by_fingerprint: Map<u64, List<Size>>,  // The routes whose ends have no unknowns.
  open_ended: List<Size>,                // The others.
  open_index: HeadIndex,                 // Gives positions in `open_ended`.
  loaded: Mark,                          // The ends are before this, and any operation is after it.
}
  claim every route in @routes { route.cost >= 0 }
  claim @routes.size == 0 or @routes[empty_route].cost == 0

// The position of the route that has no conversions.
pub const empty_route = 0

pub fn QueryPort.new(
  edit unifier: Unifier,
  edit shared_ends: Map<Pattern, Ref>,
  conversions: Conversions,
  side: Side,
  term: Term,
  limits: Limits,
) -> QueryPort {
  claim if succeeds {
    every route in result.routes {
      conversions.is_priced(route) and route.chain.size <= limits.max_chain
    }
  }

  unifier.allow(limits.max_steps)
  found = conversions.routes(edit unifier, side, term, limits)
  var port = QueryPort {
    side,
    routes: [],
    ends: [],
    index: HeadIndex.new(),
    by_fingerprint: Map(),
    open_ended: [],
    open_index: HeadIndex.new(),
    loaded: unifier.mark(),
  }

  for position, route in found {
    end = shared_ends.get(route.end) else { unifier.load(route.end).term(0) }
    port.ends.push(end)
    head = route.end.terms[0].head()
    port.index.push(head)
    if unifier.fingerprint(end) is some(fingerprint) {
      shared_ends[route.end] = end
      port.by_fingerprint.get_or_insert(fingerprint, []).push(position)
    } else {
      port.open_ended.push(position)
      port.open_index.push(head)
    }
  }

  port.routes = found
  port.loaded = unifier.mark()
  port
}

// The routes that might end at a term, cheapest first.
pub fn QueryPort.likely_routes(self, edit unifier: Unifier, term: Ref) -> [Size] {
  from self

  @index.candidates(unifier.head(term))
}

// The cheapest route that can end at a term, with the bindings made so far. It adds none. The
// fingerprint is the term's, and saves trying List<Int> against every other List.
pub fn QueryPort.cheapest_route(
  self,
  edit unifier: Unifier,
  term: Ref,
  fingerprint: u64?,
) -> Size? {
  if fingerprint is not none { return @cheapest_cover(edit unifier, term, fingerprint) }
  @first_fit(edit unifier, term, @likely_routes(edit unifier, term))
}

// The cheapest route that can end at a term however its unknowns are bound.
pub fn QueryPort.cheapest_cover(
  self,
  edit unifier: Unifier,
  term: Ref,
  fingerprint: u64?,
) -> Size? {
  open = @first_open_cover(edit unifier, term)
  key = fingerprint else return open
  routes = @by_fingerprint.get(key) else return open
  known = @first_fit(edit unifier, term, routes) else return open
  min(known, open else known)
}

fn QueryPort.first_open_cover(self, edit unifier: Unifier, term: Ref) -> Size? {
  for at in @open_index.candidates(unifier.head(term)) {
    route = @open_ended[at]
    if unifier.covers(@ends[route], term, @loaded) { return route }
  }

  none
}

fn QueryPort.first_fit(self, edit unifier: Unifier, term: Ref, routes: [Size]) -> Size? {
  mark = unifier.mark()
  for route in routes {
    fits = unifier.unify(term, @ends[route])
    unifier.undo(mark)
    if fits { return route }
  }

  none
}
