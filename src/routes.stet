// The declared conversions, and where chains of them lead from one of the query's types.
//
// A route starts at the query, so it follows conversions forward from an input and backward from an
// output. It can end in unknowns: going back from Int by List<'a> to Int ends at any List.
import ./adaptation { Conversion, Side, Wire }
import ./limits { Limits }
import ./term_index { TermIndex }
import ./terms { Pattern, Symbols, Template, Term }
import ./unifier { Instance, Ref, Unifier }

// The template's terms are the source and then the target.
pub data Declared { conversion: Conversion, template: Template }

pub type Conversions {
  pub readonly declared: List<Declared> = [],
  by_source: TermIndex = TermIndex.new(),
  by_target: TermIndex = TermIndex.new(),
}

// The chain holds positions in `declared`, starting with the conversion nearest the query.
pub data Route { end: Pattern, chain: List<Size> = [], cost: Int = 0 }

pub fn Conversions.new() -> Conversions { Conversions {} }

pub fn Conversions.add(edit self, edit symbols: Symbols, take conversion: Conversion) {
  claim @all() == if succeeds { (old self).all() + [old conversion] } else { (old self).all() }

  template = symbols.template([conversion.source, conversion.target])
  @by_source.push(template.pattern.terms[0])
  @by_target.push(template.pattern.terms[1])
  @declared.push(Declared { conversion, template })
}

pub fn Conversions.any_is_free(self) -> Bool {
  // If none is, each step of a wire adds to its cost.
  claim result or every wire: Wire {
    if @permits(wire, wire.steps.size) {
      wire.steps.sum(step => Int(step.conversion.cost)) >= wire.steps.size
    }
  }

  @declared.any(declared => declared.conversion.cost == 0)
}

// Returns the best route to each end that's within the limits, cheapest and then shortest first. So
// the first is the empty route.
pub fn Conversions.routes(
  self,
  edit unifier: Unifier,
  side: Side,
  start: Term,
  limits: Limits,
) -> List<Route> {
  claim if succeeds {
    every route in result { @is_priced(route) and route.chain.size <= limits.max_chain }
  }

  claim if succeeds { result.size > 0 and result[0].cost == 0 }

  empty = Route { end: Pattern { terms: [start], unknown_count: 0 } }
  spec origin = empty.end
  var best = Map.of_pairs([(empty.end, empty)]), frontier: List<Route> = [empty]

  // This goes by length and not by cost, as Dijkstra's method would, since a dear short route may
  // be extended where a cheap long one to the same end can't.
  for length in 0..limits.max_chain {
    invariant every _, known in best { @is_priced(known) and known.chain.size <= length }
    invariant best.get(origin) is some(known) and known.cost == 0
    invariant every known in frontier { @is_priced(known) and known.chain.size <= length }

    var improved = Map<Pattern, Route>()
    for route in frontier {
      for longer in @extensions(edit unifier, side, route, limits) {
        if best.get(longer.end) is some(known) and known.cost <= longer.cost { continue }
        best[longer.end] = longer
        improved[longer.end] = longer
      }
    }

    if improved.is_empty() { break }
    frontier = improved.values()
  }

  var routes = best.values()
  routes.sort_by(route => (route.cost, route.chain.size))
  routes
}

// Returns each route that's one conversion longer.
fn Conversions.extensions(
  self,
  edit unifier: Unifier,
  side: Side,
  route: Route,
  limits: Limits,
) -> List<Route> {
  proved require @is_priced(route)
  claim if succeeds {
    every found in result {
      @is_priced(found) and found.chain.size == route.chain.size + 1
    }
  }

  before = unifier.mark()
  end = unifier.load(route.end).term(0)
  loaded = unifier.mark()
  index = if side == :input { @by_source } else { @by_target }
  var longer = List<Route>()
  for id in index.candidates(route.end.terms[0]) {
    unifier.spend(1 + route.chain.size)
    cost = route.cost + @declared[id].conversion.cost
    if limits.allows_cost(cost) and @follow(edit unifier, side, id, end) is some((_, next)) {
      longer.push(Route { end: unifier.extract(next), chain: route.chain + [id], cost })
    }

    unifier.undo(loaded)
  }

  unifier.undo(before)
  longer
}

// Attaches a conversion to the end of a route, and returns its instance and the new end. Returns
// none if it doesn't apply there.
pub fn Conversions.follow(
  self,
  edit unifier: Unifier,
  side: Side,
  id: Size,
  end: Ref,
) -> (Instance, Ref)? {
  instance = unifier.load(@declared[id].template.pattern)
  (near, far) = if side == :input { (0, 1) } else { (1, 0) }
  if not unifier.unify(instance.term(near), end) { return none }
  (instance, instance.term(far))
}

// The conversions as they were declared.
pub spec fn Conversions.all(self) -> [Conversion] { @declared.map(declared => declared.conversion) }

// Whether a wire has only declared conversions, and no more of them than `max_chain`.
pub spec fn Conversions.permits(self, wire: Wire, max_chain: Size) -> Bool {
  wire.steps.size <= max_chain and every step in wire.steps { @all().has(step.conversion) }
}

pub spec fn Conversions.is_priced(self, route: Route) -> Bool {
  route.cost == route.chain.sum(id => @cost_of(id))
}

pub spec fn Conversions.cost_of(self, id: Size) -> Int {
  if id < @declared.size { Int(@declared[id].conversion.cost) } else { 0 }
}
