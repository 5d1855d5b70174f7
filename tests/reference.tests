// A slow search that gives the exact answer for types of any size, and shares no code with the real
// one. It tries every choice and order of ports and every chain of conversions, and unifies plain
// trees. comparing.tests checks the real search against it.
import sigsearch { Bindings, Conversion, Signature, Type }
import ./worlds { World, replaced }

// A cost, a number of conversions, whether the ports are out of order, and `unwired_weight`.
pub type Price = (Int, Int, Bool, Int)

// A type that a chain of conversions joins to one of the query's ports.
data End { query_port: Size, tree: Type, cost: Int = 0, length: Int = 0 }

// The ends that one of an operation's ports could take, with the bindings made so far.
data Options { port: Size, tree: Type, ends: List<End>, may_be_unwired: Bool }

// Each wire so far, as the operation's port and the query's, or none once they're out of order.
type Order = List<(Size, Size)>?

// The ports left to decide, their types, the query ports that are taken, and the order so far.
type State = (List<Size>, List<Type>, Int, Order)

// The least price of a whole wiring so far, and of each state on the way to one.
data Progress { query_size: Size, best: Price? = none, reached: Map<State, Price> = Map() }

// The id and the least price of each operation that fits, in the order that the README gives.
pub fn ranked_prices(world: World) -> List<(Size, Price)> {
  ends = all_ends(world)
  var ranked = List<(Size, Price)>()
  for id in 0..world.operations.size {
    if least_price(world, ends, id) is some(price) { ranked.push((id, price)) }
  }

  ranked.sort_by(((id, price)) => {
    operation = world.operations[id]
    names = ports(operation).flat_map(tree => parts(tree)).count(part => part is :named(_, _))
    unwired = ports(operation).size - ports(world.query).size
    (
      (price.0, price.1, unwired, price.2),
      not is_exact(operation, world.query),
      -names,
      variables(ports(operation)).size,
      id,
    )
  })

  raise_favorites(world, edit ranked)
  ranked
}

// Moves each favorite up a place at a time, until it meets another favorite, or a match that has to
// stay ahead for being exact or cheaper.
fn raise_favorites(world: World, edit ranked: List<(Size, Price)>) {
  for start in 0..ranked.size {
    (id, price) = ranked[start]
    if not world.favorites.has(id) { continue }
    is_adapted = not is_exact(world.operations[id], world.query)
    for above in reverse 0..start {
      (other, other_price) = ranked[above]
      if world.favorites.has(other) or other_price.0 < price.0 { break }
      if is_adapted and is_exact(world.operations[other], world.query) { break }
      ranked.swap(above, above + 1)
    }
  }
}

// Leaving a port unwired weighs more than leaving all the later ones. Inputs are numbered first.
pub fn unwired_weight(port: Size) -> Int { 1 << (30 - port) }

pub fn is_exact(operation: Signature, query: Signature) -> Bool {
  numbered(ports(operation), "") == numbered(ports(query), "")
}

pub fn ports(signature: Signature) -> List<Type> { signature.inputs + signature.outputs }

// In the order that they first appear.
pub fn variables(types: [Type]) -> List<Text> {
  var names = List<Text>()
  for part in types.flat_map(tree => parts(tree)) {
    if part is :variable(name) { names.push_unique(name) }
  }

  names
}

fn parts(tree: Type) -> List<Type> {
  :named(_, arguments) = tree else return [tree]
  [tree] + arguments.flat_map(argument => parts(argument))
}

// Renames the variables by their order, with a prefix that keeps them apart from all others.
fn numbered(types: [Type], prefix: Str) -> List<Type> {
  var renaming: Bindings = Map()
  for number, name in variables(types) { renaming[name] = :variable("{prefix}{number}") }
  types.map(tree => replaced(tree, renaming))
}

// A query's variables can't be bound, so each becomes a name that nothing else has.
fn frozen(tree: Type) -> Type {
  replaced(tree, Map.of(variables([tree]), name => (name, Type.named("'{name}", []))))
}

fn all_ends(world: World) -> List<End> {
  var ends = List<End>()
  for query_port, tree in ports(world.query) { ends.push(End { query_port, tree: frozen(tree) }) }
  for length in 0..world.limits.max_chain {
    longer = ends
      .filter(end => end.length == length)
      .flat_map(
        end => world.conversions.filter_map(conversion => extended(world.query, end, conversion))
      )
    ends.append(Set.of(longer).keys())
  }

  ends
}

fn extended(query: Signature, end: End, conversion: Conversion) -> End? {
  fresh = numbered([conversion.source, conversion.target], "conversion ")
  (near, far) = if end.query_port < query.inputs.size { (0, 1) } else { (1, 0) }
  tree = replaced(fresh[far], try unified(Map(), fresh[near], end.tree))
  End {
    query_port: end.query_port,
    tree: numbered([tree], "port {end.query_port} ")[0],
    cost: end.cost + conversion.cost,
    length: end.length + 1,
  }
}

fn least_price(world: World, ends: [End], id: Size) -> Price? {
  (operation, input_count) = (world.operations[id], world.query.inputs.size)
  if not world.is_candidate(id) { return none }

  var options = List<Options>()
  for port, tree in ports(operation) {
    is_input = port < operation.inputs.size
    same_side = ends.filter(end => (end.query_port < input_count) == is_input)
    options.push(
      Options.new(port, tree, same_side, not is_input or world.defaults_of(id).has(port))
    )
  }

  var progress = Progress { query_size: ports(world.query).size }
  progress.try_all(options, taken: 0, order: some([]), price: (0, 0, false, 0))
  price = try progress.best
  if price.0 <= (world.limits.max_cost else price.0) { price } else { none }
}

fn Options.new(port: Size, take tree: Type, candidates: [End], may_be_unwired: Bool) -> Options {
  ends = candidates.filter(end => unified(Map(), tree, end.tree) is not none)
  Options { port, tree, ends, may_be_unwired }
}

// Decides the ports that are left in every way. `taken` has a bit for each query port that's used.
// allow(may-not-terminate): each call has one port fewer.
fn Progress.try_all(edit self, left: [Options], taken: Int, order: Order, price: Price) {
  least_total = @least_total(left, taken, price) else return
  if @best is some(least) and least <= least_total { return }
  state = (left.map(port => port.port), numbered(left.map(port => port.tree), ""), taken, order)
  if @reached.get(state) is some(earlier) and earlier <= price { return }
  @reached[state] = price

  // Any order of the ports gives the same answer, and this one meets a conflict soonest.
  next = left.min_by(port => port.ends.size) else {
    @best = price
    return
  }

  others = left.filter(other => other.port != next.port)
  var tried = Set<(Size, List<Type>)>()
  for end in next.ends.sorted_by(end => (end.cost, end.length)) {
    longer = with_wire(order, next.port, end.query_port)
    total = (price.0 + end.cost, price.1 + end.length, longer is none, price.3)
    if @best is some(least) and least <= total { continue }
    bindings = unified(Map(), next.tree, end.tree) else panic("each of a port's ends fits it")

    // A cheaper end may already have led to the same state.
    types = numbered(others.map(other => replaced(other.tree, bindings)), "")
    if not tried.add((end.query_port, types)) { continue }
    rest = others.map(
      other => Options.new(
        other.port,
        replaced(other.tree, bindings),
        other.ends.filter(free => free.query_port != end.query_port),
        other.may_be_unwired,
      )
    )
    @try_all(rest, taken | (1 << end.query_port), longer, total)
  }

  has_enough = others.size + u64(taken).count_ones() >= @query_size
  total = (price.0, price.1, price.2, price.3 + unwired_weight(next.port))
  if next.may_be_unwired and has_enough { @try_all(others, taken, order, total) }
}

// The price if each query port that's still free could have its cheapest end.
fn Progress.least_total(self, left: [Options], taken: Int, price: Price) -> Price? {
  var total = price
  for query_port in 0..@query_size {
    if (taken & (1 << query_port)) != 0 { continue }
    (cost, length) = try left
      .flat_map(port => port.ends.filter_map(end => if end.query_port == query_port {
        some((end.cost, end.length))
      } else {
        none
      }))
      .min()
    total = (total.0 + cost, total.1 + length, total.2, total.3)
  }

  total
}

fn with_wire(order: Order, port: Size, query_port: Size) -> Order {
  wires = try order
  if wires.any(wire => (wire.0 < port) != (wire.1 < query_port)) { return none }
  (wires + [(port, query_port)]).sorted()
}

// Adds the fewest bindings that make two types equal. No binding mentions a bound variable.
// allow(may-not-terminate): each call has fewer unbound variables, or else smaller types.
fn unified(bindings: Bindings, left: Type, right: Type) -> Bindings? {
  (a, b) = (replaced(left, bindings), replaced(right, bindings))
  if a == b { return bindings }
  match (a, b) {
    (:variable(name), _) => bound(bindings, name, b)
    (_, :variable(name)) => bound(bindings, name, a)
    (:named(a_name, a_arguments), :named(b_name, b_arguments)) => {
      if a_name != b_name or a_arguments.size != b_arguments.size { return none }
      var all = copy bindings
      for i, argument in a_arguments { all = try unified(all, argument, b_arguments[i]) }
      all
    }
  }
}

fn bound(bindings: Bindings, name: Text, value: Type) -> Bindings? {
  if variables([value]).has(name) { return none }
  one: Bindings = Map.of_pairs([(name, value)])
  Map.of_pairs(bindings.map((other, tree) => (other, replaced(tree, one))) + [(name, value)])
}
