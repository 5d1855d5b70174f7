// Rules out most operations without unifying anything.
//
// An operation's summary is its shape and the symbol at the top of each of its ports. From those
// alone, a Filter works out a cost that no adaptation of it can go below.
import ./query_port { QueryPort }
import ./ranking { OperationId }
import ./routes { Route }
import ./terms { Pattern, Symbol, Term, could_be_same }
import ./types { Signature }

// How many inputs and outputs a signature has. No adaptation changes that.
pub type Shape = (Size, Size)

pub fn shape_of(signature: Signature) -> Shape { (signature.inputs.size, signature.outputs.size) }

// The operations of one shape. Their heads are in one list, since every search reads it through.
pub type Shelf {
  pub readonly ids: List<OperationId> = [],
  port_count: Size,
  heads: List<Symbol?> = [],
}
  claim @heads.size == @ids.size * @port_count
  claim every j in 0..@ids.size {
    every i in 0..j { @ids[i] < @ids[j] }
  }

pub fn Shelf.new(shape: Shape) -> Shelf { Shelf { port_count: shape.0 + shape.1 } }

pub fn Shelf.add(edit self, id: OperationId, pattern: Pattern) {
  require pattern.terms.size == @port_count
  proved require every earlier in @ids { earlier < id }
  claim @ids == old @ids + [id] and @summary(old @ids.size) == heads_of(pattern.terms)
  claim every position in 0..old @ids.size { @summary(position) == (old self).summary(position) }

  @ids.push(id)
  for term in pattern.terms { @heads.push(term.head()) }
}

pub fn Shelf.heads_at(self, position: Size) -> [Symbol?] {
  claim result == @summary(position)

  @heads[position * @port_count..(position + 1) * @port_count]
}

pub type Filter { input_count: Size, inputs: Reach, outputs: Reach }

// The cheapest route to each head from any port on one side of the query. A route that ends at an
// unknown has no head, and reaches them all.
type Reach { by_head: Map<Symbol, Int> = Map(), to_any_head: Int? = none }

pub fn Filter.new(ports: [QueryPort], input_count: Size) -> Filter {
  claim result.is_for(ports, input_count)

  Filter {
    input_count,
    inputs: Reach.new(ports[..input_count]),
    outputs: Reach.new(ports[input_count..]),
  }
}

// Returns none if the operation with these heads can't fit at any cost.
pub fn Filter.least_cost(self, heads: [Symbol?]) -> Int? {
  claim every routes: List<Route> {
    if @admits(heads, routes) {
      result is some(least) and least <= routes.sum(route => route.cost)
    }
  }

  var total = 0
  for port, head in heads {
    invariant every routes: List<Route> {
      if @admits(heads, routes) { total <= routes[..port].sum(route => route.cost) }
    }

    symbol = head else continue
    total += try if port < @input_count {
      @inputs.cost_to(symbol)
    } else {
      @outputs.cost_to(symbol)
    }
  }

  total
}

fn Reach.new(ports: [QueryPort]) -> Reach {
  claim result.covers_all(ports)

  var reach = Reach {}
  for done, port in ports {
    for at, route in port.routes {
      invariant reach.covers_all(ports[..done])
      invariant every earlier in port.routes[..at] { reach.covers(earlier) }

      if route.end.terms[0].head() is some(symbol) {
        reach.by_head[symbol] = cheaper(route.cost, reach.by_head.get(symbol))
      } else {
        reach.to_any_head = cheaper(route.cost, reach.to_any_head)
      }
    }
  }

  reach
}

fn Reach.cost_to(self, symbol: Symbol) -> Int? {
  cost = @by_head.get(symbol) else return @to_any_head
  cheaper(cost, @to_any_head)
}

fn cheaper(cost: Int, other: Int?) -> Int { min(cost, other else cost) }

pub spec fn heads_of(terms: [Term]) -> [Symbol?] { terms.map(term => term.head()) }

pub spec fn Shelf.summary(self, position: Int) -> [Symbol?] {
  (start, end) = (position * @port_count, (position + 1) * @port_count)
  if 0 <= start <= end <= @heads.size { @heads[start..end] } else { [] }
}

// Whether each of an operation's ports has a route, from a query port on its side, that could end
// at its type. Every real fit is one of these, since this lets variables disagree and ports be
// shared.
pub spec fn could_wire(
  ports: [QueryPort],
  input_count: Size,
  terms: [Term],
  routes: [Route],
) -> Bool {
  routes.size == terms.size and every i, route in routes {
    route.end.terms.first() is some(end)
      and could_be_same(terms[i], end)
      and any position, port in ports {
        (position < input_count) == (i < input_count) and port.routes.has(route)
      }
  }
}

pub spec fn Filter.is_for(self, ports: [QueryPort], input_count: Size) -> Bool {
  @input_count == input_count <= ports.size
    and @inputs.covers_all(ports[..input_count])
    and @outputs.covers_all(ports[input_count..])
}

// Whether the filter charges no port more than its route costs.
spec fn Filter.admits(self, heads: [Symbol?], routes: [Route]) -> Bool {
  routes.size == heads.size and every i, route in routes {
    route.cost >= 0
      and if heads[i] is some(symbol) {
        (if i < @input_count { @inputs } else { @outputs }).cost_to(symbol) is some(least)
          and least <= route.cost
      }
  }
}

spec fn Reach.covers_all(self, ports: [QueryPort]) -> Bool {
  every port in ports {
    every route in port.routes { @covers(route) }
  }
}

spec fn Reach.covers(self, route: Route) -> Bool {
  end = route.end.terms.first() else return true
  noted: Int? = if end is :node(symbol, _) { @by_head.get(symbol) } else { @to_any_head }
  noted is some(least) and least <= route.cost
}
