// Rules out most operations without unifying anything.
//
// An operation's summary is its shape and the symbol at the top of each of its ports. From those
// alone, a Filter works out a cost that no adaptation of it can go below.
import ./query_port { QueryPort }
import ./ranking { OperationId }
import ./terms { Pattern, Symbol }
import ./types { Signature }

// How many inputs and outputs a signature has. No adaptation changes that.
pub type Shape = (Size, Size)

pub fn shape_of(signature: Signature) -> Shape { (signature.inputs.size, signature.outputs.size) }

// The operations of one shape. Their heads are in one list, since every search reads it through.
pub type Shelf {
  pub readonly ids: List<OperationId> = [],
  port_count: Size,
  heads: List<Symbol?> = [],
}
  claim every j in 0..@ids.size {
    every i in 0..j { @ids[i] < @ids[j] }
  }

pub fn Shelf.new(shape: Shape) -> Shelf { Shelf { port_count: shape.0 + shape.1 } }

pub fn Shelf.add(edit self, id: OperationId, pattern: Pattern) {
  require pattern.terms.size == @port_count
  proved require every earlier in @ids { earlier < id }

  @ids.push(id)
  for term in pattern.terms { @heads.push(term.head()) }
}

pub fn Shelf.heads_at(self, position: Size) -> [Symbol?] {
  @heads[position * @port_count..(position + 1) * @port_count]
}

pub type Filter { input_count: Size, inputs: Reach, outputs: Reach }

// The cheapest route to each head from any port on one side of the query. A route that ends at an
// unknown has no head, and reaches them all.
type Reach { by_head: Map<Symbol, Int> = Map(), to_any_head: Int? = none }

pub fn Filter.new(ports: [QueryPort], input_count: Size) -> Filter {
  Filter {
    input_count,
    inputs: Reach.new(ports[..input_count]),
    outputs: Reach.new(ports[input_count..]),
  }
}

// Returns none if the operation with these heads can't fit at any cost.
pub fn Filter.least_cost(self, heads: [Symbol?]) -> Int? {
  var total = 0
  for port, head in heads {
    symbol = head else continue
    total += try if port < @input_count {
      @inputs.cost_to(symbol)
    } else {
      @outputs.cost_to(symbol)
    }
  }

  total
}

fn Reach.new(ports: [QueryPort]) -> Reach {
  var reach = Reach {}
  for port in ports {
    for route in port.routes {
      if route.end.terms[0].head() is some(symbol) {
        reach.by_head[symbol] = cheaper(route.cost, reach.by_head.get(symbol))
      } else {
        reach.to_any_head = cheaper(route.cost, reach.to_any_head)
      }
    }
  }

  reach
}

fn Reach.cost_to(self, symbol: Symbol) -> Int? {
  cost = @by_head.get(symbol) else return @to_any_head
  cheaper(cost, @to_any_head)
}

fn cheaper(cost: Int, other: Int?) -> Int { min(cost, other else cost) }
