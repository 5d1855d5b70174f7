// A slow search that gives the exact answer for types of any size, and shares no code with the real
// one. It tries every order of ports and every chain of conversions, and unifies plain trees.
import sigsearch { Bindings, Conversion, Signature, Type }
import ./worlds { World, replaced }

// A cost, a number of conversions, and whether any port is moved.
pub type Price = (Int, Int, Bool)

// A type that a chain of conversions joins to one of the query's ports.
data End { query_port: Size, tree: Type, cost: Int = 0, length: Int = 0 }

// The ends that one of an operation's ports could take, with the bindings made so far.
data Options { port: Size, tree: Type, ends: List<End> }

// The ports left to wire, their types, the query ports that are taken, and whether any was moved.
type State = (List<Size>, List<Type>, Int, Bool)

// The least price of a whole wiring so far, and of each state on the way to one.
data Progress { best: Price? = none, reached: Map<State, Price> = Map() }

// The id and the least price of each operation that fits, in the order that the README gives.
pub fn ranked_prices(world: World) -> List<(Size, Price)> {
  ends = all_ends(world)
  var ranked = List<(Size, Price)>()
  for id, operation in world.operations {
    if least_price(world, ends, operation) is some(price) { ranked.push((id, price)) }
  }

  ranked.sorted_by(((id, price)) => {
    operation = world.operations[id]
    names = ports(operation).flat_map(tree => parts(tree)).count(part => part is :named(_, _))
    (price, not is_exact(operation, world.query), -names, variables(ports(operation)).size, id)
  })
}

pub fn is_exact(operation: Signature, query: Signature) -> Bool {
  numbered(ports(operation), "") == numbered(ports(query), "")
}

pub fn ports(signature: Signature) -> List<Type> { signature.inputs + signature.outputs }

// In the order that they first appear.
pub fn variables(types: [Type]) -> List<Text> {
  var names = List<Text>()
  for part in types.flat_map(tree => parts(tree)) {
    if part is :variable(name) { names.push_unique(name) }
  }

  names
}

fn parts(tree: Type) -> List<Type> {
  :named(_, arguments) = tree else return [tree]
  [tree] + arguments.flat_map(argument => parts(argument))
}

// Renames the variables by their order, with a prefix that keeps them apart from all others.
fn numbered(types: [Type], prefix: Str) -> List<Type> {
  var renaming: Bindings = Map()
  for number, name in variables(types) { renaming[name] = :variable("{prefix}{number}") }
  types.map(tree => replaced(tree, renaming))
}

// A query's variables can't be bound, so each becomes a name that nothing else has.
fn frozen(tree: Type) -> Type {
  replaced(tree, Map.of(variables([tree]), name => (name, Type.named("'{name}", []))))
}

fn all_ends(world: World) -> List<End> {
  var ends = List<End>()
  for query_port, tree in ports(world.query) { ends.push(End { query_port, tree: frozen(tree) }) }
  for length in 0..world.limits.max_chain {
    longer = ends
      .filter(end => end.length == length)
      .flat_map(
        end => world.conversions.filter_map(conversion => extended(world.query, end, conversion))
      )
    ends.append(Set.of(longer).keys())
  }

  ends
}

fn extended(query: Signature, end: End, conversion: Conversion) -> End? {
  fresh = numbered([conversion.source, conversion.target], "conversion ")
  (near, far) = if end.query_port < query.inputs.size { (0, 1) } else { (1, 0) }
  tree = replaced(fresh[far], try unified(Map(), fresh[near], end.tree))
  End {
    query_port: end.query_port,
    tree: numbered([tree], "port {end.query_port} ")[0],
    cost: end.cost + conversion.cost,
    length: end.length + 1,
  }
}

fn least_price(world: World, ends: [End], operation: Signature) -> Price? {
  input_count = world.query.inputs.size
  if operation.inputs.size != input_count or operation.outputs.size != world.query.outputs.size {
    return none
  }

  var options = List<Options>()
  for port, tree in ports(operation) {
    same_side = ends.filter(end => (end.query_port < input_count) == (port < input_count))
    options.push(Options.new(port, tree, same_side))
  }

  var progress = Progress {}
  progress.try_all(options, taken: 0, price: (0, 0, false))
  price = try progress.best
  if price.0 <= (world.limits.max_cost else price.0) { price } else { none }
}

fn Options.new(port: Size, take tree: Type, candidates: [End]) -> Options {
  ends = candidates.filter(end => unified(Map(), tree, end.tree) is not none)
  Options { port, tree, ends }
}

// Wires the ports that are left in every way. `taken` has a bit for each query port that's used.
// allow(may-not-terminate): each call has one port fewer.
fn Progress.try_all(edit self, left: [Options], taken: Int, price: Price) {
  state = (left.map(port => port.port), numbered(left.map(port => port.tree), ""), taken, price.2)
  if @reached.get(state) is some(earlier) and earlier <= price { return }
  @reached[state] = price

  // Any order of the ports gives the same answer, and this one meets a conflict soonest.
  next = left.min_by(port => port.ends.size) else {
    @best = price
    return
  }

  others = left.filter(other => other.port != next.port)
  for end in next.ends.sorted_by(end => (end.cost, end.length)) {
    total = (price.0 + end.cost, price.1 + end.length, price.2 or end.query_port != next.port)
    if @best is some(least) and least <= total { continue }
    bindings = unified(Map(), next.tree, end.tree) else panic("each of a port's ends fits it")
    rest = others.map(
      other => Options.new(
        other.port,
        replaced(other.tree, bindings),
        other.ends.filter(free => free.query_port != end.query_port),
      )
    )
    @try_all(rest, taken | (1 << end.query_port), total)
  }
}

// Adds the fewest bindings that make two types equal. No binding mentions a bound variable.
// allow(may-not-terminate): each call has fewer unbound variables, or else smaller types.
fn unified(bindings: Bindings, left: Type, right: Type) -> Bindings? {
  (a, b) = (replaced(left, bindings), replaced(right, bindings))
  if a == b { return bindings }
  match (a, b) {
    (:variable(name), _) => bound(bindings, name, b)
    (_, :variable(name)) => bound(bindings, name, a)
    (:named(a_name, a_arguments), :named(b_name, b_arguments)) => {
      if a_name != b_name or a_arguments.size != b_arguments.size { return none }
      var all = copy bindings
      for i, argument in a_arguments { all = try unified(all, argument, b_arguments[i]) }
      all
    }
  }
}

fn bound(bindings: Bindings, name: Text, value: Type) -> Bindings? {
  if variables([value]).has(name) { return none }
  one: Bindings = Map.of_pairs([(name, value)])
  Map.of_pairs(bindings.map((other, tree) => (other, replaced(tree, one))) + [(name, value)])
}
