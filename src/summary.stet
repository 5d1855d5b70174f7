// Rules out most operations without unifying anything.
//
// An operation's summary is its shape, the symbol at the top of each of its ports, and which have
// defaults. From those alone, a Filter works out costs that no adaptation of it can go below.
import ./operation { Operation }
import ./query_port { QueryPort }
import ./ranking { OperationId }
import ./routes { Route }
import ./shape { Shape }
import ./terms { Symbol, Term, could_be_same }

pub data PortSummary { head: Symbol?, has_default: Bool }

// The ports are the inputs and then the outputs.
pub data Summary { input_count: Size, ports: [PortSummary] }

// The operations of one shape. Their ports are in one list, since every search reads it through.
pub type Shelf {
  pub readonly shape: Shape,
  pub readonly ids: List<OperationId> = [],
  port_count: Size,
  ports: List<PortSummary> = [],
}
  claim @ports.size == @ids.size * @port_count
  claim every j in 0..@ids.size {
    every i in 0..j { @ids[i] < @ids[j] }
  }

pub fn Shelf.new(shape: Shape) -> Shelf {
  Shelf { shape, port_count: shape.inputs + shape.outputs }
}

pub fn Shelf.add(edit self, id: OperationId, operation: Operation) {
  require operation.template.pattern.terms.size == @port_count
  proved require every earlier in @ids { earlier < id }
  claim @ids == old @ids + [id] and @ports_at(old @ids.size) == ports_of(operation)
  claim every position in 0..old @ids.size { @ports_at(position) == (old self).ports_at(position) }

  @ids.push(id)
  for port, term in operation.template.pattern.terms {
    @ports.push(PortSummary { head: term.head(), has_default: operation.defaults.has(port) })
  }
}

pub fn Shelf.summary(self, position: Size) -> Summary {
  claim result.input_count == @shape.inputs and result.ports == @ports_at(position)

  Summary {
    input_count: @shape.inputs,
    ports: @ports[position * @port_count..(position + 1) * @port_count],
  }
}

pub type Filter { input_count: Size, inputs: Reach, outputs: Reach, by_port: List<Reach> }

// The cheapest route to each head from any of some of the query's ports. A route that ends at an
// unknown has no head, and reaches them all.
type Reach { by_head: Map<Symbol, Int> = Map(), to_any_head: Int? = none }

pub fn Filter.new(ports: [QueryPort], input_count: Size) -> Filter {
  claim result.is_for(ports, input_count)

  Filter {
    input_count,
    inputs: Reach.new(ports[..input_count]),
    outputs: Reach.new(ports[input_count..]),
    by_port: List.filled_by(ports.size, at => Reach.new(ports[at..at + 1])),
  }
}

// The least that it costs to reach each port of an operation that has to be wired, or none if one
// can't be reached at any cost.
pub fn Filter.cost_for_operation(self, summary: Summary) -> Int? {
  claim every costs: List<Int> {
    if @admits(summary, costs) { result is some(least) and least <= costs.sum() }
  }

  has_spare_inputs = summary.input_count > @input_count
  has_spare_outputs = summary.ports.size - summary.input_count > @by_port.size - @input_count
  var total = 0
  for at, port in summary.ports {
    invariant every costs: List<Int> {
      if @admits(summary, costs) { total <= costs[..at].sum() }
    }

    symbol = port.head else continue
    if at < summary.input_count {
      if not (has_spare_inputs and port.has_default) { total += try @inputs.cost_to(symbol) }
    } else if not has_spare_outputs {
      total += try @outputs.cost_to(symbol)
    }
  }

  total
}

// The least that it costs for each of the query's ports to reach one of an operation's, or none if
// one can't at any cost.
pub fn Filter.cost_for_query(self, summary: Summary) -> Int? {
  claim every costs: List<Int> {
    if @admits_query(summary, costs) { result is some(least) and least <= costs.sum() }
  }

  (inputs, outputs) = (summary.ports[..summary.input_count], summary.ports[summary.input_count..])
  var total = 0
  for at, reach in @by_port {
    invariant every costs: List<Int> {
      if @admits_query(summary, costs) { total <= costs[..at].sum() }
    }

    total += try reach.cost_to_nearest(if at < @input_count { inputs } else { outputs })
  }

  total
}

fn Reach.new(ports: [QueryPort]) -> Reach {
  claim result.covers_all(ports)

  var reach = Reach {}
  for done, port in ports {
    for at, route in port.routes {
      invariant reach.covers_all(ports[..done])
      invariant every earlier in port.routes[..at] { reach.covers(earlier) }

      if route.end.terms[0].head() is some(symbol) {
        reach.by_head[symbol] = cheaper(route.cost, reach.by_head.get(symbol))
      } else {
        reach.to_any_head = cheaper(route.cost, reach.to_any_head)
      }
    }
  }

  reach
}

fn Reach.cost_to(self, symbol: Symbol) -> Int? {
  cost = @by_head.get(symbol) else return @to_any_head
  cheaper(cost, @to_any_head)
}

fn Reach.cost_to_nearest(self, ports: [PortSummary]) -> Int? {
  claim every cost: Int {
    every port in ports {
      if @reaches(port, cost) { result is some(least) and least <= cost }
    }
  }

  var least: Int? = none
  for port in ports {
    symbol = port.head else return 0
    if @cost_to(symbol) is some(cost) { least = cheaper(cost, least) }
    if least == 0 { return 0 }
  }

  least
}

fn cheaper(cost: Int, other: Int?) -> Int { min(cost, other else cost) }

pub spec fn ports_of(operation: Operation) -> [PortSummary] {
  terms = operation.template.pattern.terms
  range_list(0, terms.size).map(port => PortSummary {
    head: terms[port].head(),
    has_default: operation.defaults.has(port),
  })
}

pub spec fn Summary.describes(self, operation: Operation) -> Bool {
  @input_count == operation.signature.inputs.size and @ports == ports_of(operation)
}

pub spec fn Shelf.ports_at(self, position: Int) -> [PortSummary] {
  (start, end) = (position * @port_count, (position + 1) * @port_count)
  if 0 <= start <= end <= @ports.size { @ports[start..end] } else { [] }
}

// Whether each of an operation's ports could be left unwired, or else has a route at that cost,
// from a query port on its side, that could end at its type. Every real fit is one of these, since
// this lets variables disagree and ports be shared.
pub spec fn could_wire(
  ports: [QueryPort],
  input_count: Size,
  operation: Operation,
  costs: [Int],
) -> Bool {
  (terms, inputs) = (operation.template.pattern.terms, operation.signature.inputs.size)
  costs.size == terms.size and every i, cost in costs {
    is_spare = if i < inputs {
      inputs > input_count and operation.defaults.has(i)
    } else {
      terms.size - inputs > ports.size - input_count
    }

    (is_spare and cost == 0) or any position, port in ports {
      (position < input_count) == (i < inputs) and could_reach(port, terms[i], cost)
    }
  }
}

// The same from the query's side, on which every port is wired.
pub spec fn could_wire_query(
  ports: [QueryPort],
  input_count: Size,
  operation: Operation,
  costs: [Int],
) -> Bool {
  costs.size == ports.size and every position, cost in costs {
    any i, term in operation.template.pattern.terms {
      (position < input_count) == (i < operation.signature.inputs.size)
        and could_reach(ports[position], term, cost)
    }
  }
}

spec fn could_reach(port: QueryPort, term: Term, cost: Int) -> Bool {
  any route in port.routes {
    route.cost == cost and route.end.terms.first() is some(end) and could_be_same(term, end)
  }
}

pub spec fn Filter.is_for(self, ports: [QueryPort], input_count: Size) -> Bool {
  @input_count == input_count <= ports.size
    and @inputs.covers_all(ports[..input_count])
    and @outputs.covers_all(ports[input_count..])
    and @by_port.size == ports.size
    and every at, reach in @by_port { reach.covers_all(ports[at..at + 1]) }
}

// Whether the filter charges none of an operation's ports more than its cost here.
spec fn Filter.admits(self, summary: Summary, costs: [Int]) -> Bool {
  costs.size == summary.ports.size and every i, cost in costs {
    port = summary.ports[i]
    cost >= 0
      and if i < summary.input_count {
        (summary.input_count > @input_count and port.has_default) or @inputs.reaches(port, cost)
      } else {
        summary.ports.size - summary.input_count > @by_port.size - @input_count
          or @outputs.reaches(port, cost)
      }
  }
}

// The same for the query's ports.
spec fn Filter.admits_query(self, summary: Summary, costs: [Int]) -> Bool {
  costs.size == @by_port.size and every at, cost in costs {
    cost >= 0 and any i, port in summary.ports {
      (at < @input_count) == (i < summary.input_count) and @by_port[at].reaches(port, cost)
    }
  }
}

spec fn Reach.reaches(self, port: PortSummary, cost: Int) -> Bool {
  cost >= 0 and if port.head is some(symbol) { @cost_to(symbol) is some(least) and least <= cost }
}

spec fn Reach.covers_all(self, ports: [QueryPort]) -> Bool {
  every port in ports {
    every route in port.routes { @covers(route) }
  }
}

spec fn Reach.covers(self, route: Route) -> Bool {
  end = route.end.terms.first() else return true
  noted: Int? = if end is :node(symbol, _) { @by_head.get(symbol) } else { @to_any_head }
  noted is some(least) and least <= route.cost
}
