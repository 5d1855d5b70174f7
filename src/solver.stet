// Finds the best adaptation of an operation to a query.
//
// If no two ports shared a variable, this would be an assignment problem. So the solver first
// solves that, as though they didn't. If the answer's bindings agree, it's the best. Otherwise it's
// a lower bound, and the solver tries each type for the port that disagreed, and solves again.
//
// A guess settles a port's type, and never its position. A settled port may take any of the query's
// ports, by a route that binds nothing more, so it can't disagree again. If the port could be left
// unwired, that's one more guess, and under each of the others it's wired.
//
// Twins are unsettled ports that could be left unwired and have just the same type. Guessing at one
// at a time would try every set of them. So a guess either narrows their type and settles none of
// them, or settles them all at the type that they have.
//
// Ports are numbered across both sides here, with the inputs first.
import ./adaptation { Adaptation, Side, Step, Wire, wiring_cost }
import ./assignment { Effort }
import ./history { History }
import ./limits { Limits, is_within }
import ./operation { Operation }
import ./pairing { Table }
import ./query_port { QueryPort, empty_route }
import ./routes { Conversions, Route }
import ./summary { Filter, Summary, could_wire, could_wire_query }
import ./swaps { swaps_nothing, undo_swaps }
import ./terms { Pattern, Query, Symbol, Template, Term }
import ./types { Bindings }
import ./unifier { Instance, Mark, Ref, Unifier }

// Most operations take fewer steps than this, and remembering their rows costs more than it saves.
const few_steps = 200_000

// Holds what one search knows about its query.
pub type Solver {
  pub readonly query: Query,
  pub readonly conversions: read Conversions,
  pub readonly limits: Limits,
  query_ports: List<QueryPort>,
  filter: Filter,
  unifier: Unifier,
  prepared: Mark,  // The unifier's state with only the query in it.
}
  claim @filter.is_for(@query_ports, @query.input_count)
  claim every port in @query_ports {
    every route in port.routes {
      @conversions.is_priced(route) and route.chain.size <= @limits.max_chain
    }
  }

// An operation whose types are in the unifier.
type Loaded { instance: Instance, input_count: Size, port_count: Size }

// Connects one of the operation's ports to one of the query's, by one of the latter's routes.
type Choice { port: Size, query_port: Size, route: Size = empty_route }

// A choice for each of the operation's wired ports, by rising number.
type Plan { choices: List<Choice>, rank: PlanRank }

// Plans are compared by these fields in turn, and the smaller is better. The ranking doesn't ask
// how many ports move, and showing that a plan moves the fewest can take factorial time.
type PlanRank { cost: Int = 0, conversions: Int = 0, is_reordered: Bool }

PlanRank is Ordered

// A choice to explore, and the best rank of any plan that makes it. An optional port also has a
// branch with no choice, which binds nothing.
type Branch { choice: Choice?, bound: PlanRank }

// Whether a plan has to wire a port.
type Role = wired | optional | unwired

// What the solver keeps while it guesses at one operation's types.
type Guesses {
  settled: List<Bool>,
  roles: List<Role>,
  rows: Map<RowKey, Row> = Map(),
  history: History = History.new(),
}

// For each of the query's ports, the cheapest route that one of the operation's ports could take.
type Row = List<Size?>

// All that a Row depends on.
type RowKey { term: Pattern, is_input: Bool, is_settled: Bool }

// A conversion that's loaded in the unifier, as part of a route.
type Attached { id: Size, instance: Instance }

pub fn Solver.new(take query: Query, conversions: Conversions, limits: Limits) -> Solver {
  claim if succeeds {
    identical(result.conversions, conversions)
      and result.limits == limits
      and result.query.signature == (old query).signature
  }

  var unifier = Unifier.new(), shared_ends = Map<Pattern, Ref>(), query_ports = List<QueryPort>()
  for position, term in query.ports {
    side: Side = if position < query.input_count { :input } else { :output }
    query_ports.push(QueryPort.new(edit unifier, edit shared_ends, conversions, side, term, limits))
  }

  filter = Filter.new(query_ports, query.input_count)
  prepared = unifier.mark()
  Solver { query, conversions, limits, query_ports, filter, unifier, prepared }
}

// Stops looking for adaptations that cost more than this.
pub fn Solver.lower_max_cost(edit self, cost: Size) {
  @limits.max_cost = min(cost, @limits.max_cost else cost)
}

// If this is false, `adapt` would find nothing for an operation with this summary.
pub fn Solver.might_fit(self, summary: Summary) -> Bool {
  claim every operation: Operation {
    if summary.describes(operation) and @could_fit(operation) { result }
  }

  // The first test says little if most of an operation's ports may be left unwired.
  @affords(@filter.cost_for_operation(summary))
    and (summary.ports.size == @query_ports.size or @affords(@filter.cost_for_query(summary)))
}

fn Solver.affords(self, least: Int?) -> Bool { least is some(cost) and @limits.allows_cost(cost) }

// The operation has to have a shape that could fit the query.
pub fn Solver.adapt(edit self, operation: Operation) -> Adaptation? {
  claim if succeeds and result is some(found) {
    operation.agrees_with(found) and swaps_nothing(found, operation.signature, @query.signature)
  }

  claim if succeeds and result is some(found) {
    is_within(found.total_cost(), @limits.max_cost) and every wire in found.inputs + found.outputs {
      @conversions.permits(wire, @limits.max_chain)
    }
  }

  @unifier.undo(@prepared)
  @unifier.allow(@limits.max_steps)
  loaded = Loaded {
    instance: @unifier.load(operation.template.pattern),
    input_count: operation.signature.inputs.size,
    port_count: operation.template.pattern.terms.size,
  }

  choices = try @best_choices(loaded, @roles(operation))
  var adapted = @adaptation(operation, loaded, choices)
  undo_swaps(edit adapted, operation.signature, @query.signature)
  adapted
}

// A port is optional only if its side has some to spare.
fn Solver.roles(self, operation: Operation) -> List<Role> {
  (inputs, outputs) = (operation.signature.inputs.size, operation.signature.outputs.size)
  has_spare_outputs = outputs > @query_ports.size - @query.input_count
  var roles = List<Role>.filled(inputs + outputs, :wired)
  if has_spare_outputs { roles[inputs..].fill(:optional) }
  if inputs > @query.input_count {
    for input, _ in operation.defaults { roles[input] = :optional }
  }

  roles
}

fn Solver.best_choices(edit self, operation: Loaded, take roles: List<Role>) -> List<Choice>? {
  claim if succeeds and result is some(choices) {
    is_within(total_cost(@query_ports, choices), @limits.max_cost)
  }

  // Nothing beats wiring the first ports of each side, in order and with no conversions.
  inputs = @query.input_count
  if roles[inputs..operation.input_count].all(role => role == :optional) {
    spare = operation.input_count - inputs
    direct = List.filled_by(@query_ports.size, query_port => Choice {
      port: if query_port < inputs { query_port } else { query_port + spare },
      query_port,
    })

    if @first_conflict(operation, direct) is none { return direct }
  }

  var guesses = Guesses { settled: List.filled(operation.port_count, false), roles }
  var best: Plan? = none
  @explore(operation, edit guesses, edit best)
  (try best).choices
}

// Improves on `best`, if a plan that keeps the guesses so far can. Their bindings are already made.
fn Solver.explore(edit self, operation: Loaded, edit guesses: Guesses, edit best: Plan?) {
  max_depth 1000
  proved require is_affordable(@query_ports, best, @limits.max_cost)
  claim is_affordable(@query_ports, best, @limits.max_cost)

  (relaxed, pairs) = @relaxed_plan(operation, edit guesses) else return
  if not @is_worthwhile(relaxed.rank, relaxed.choices, best) { return }
  port = @first_conflict(operation, relaxed.choices) else {
    best = relaxed
    return
  }

  terms = List.filled_by(operation.port_count, at => operation.term(at))
  if not guesses.history.record(edit @unifier, terms, guesses.settled, pairs) { return }

  role = guesses.roles[port]
  twins = @twins(terms, port, guesses)
  var tried = Set<Pattern>()
  if not twins.is_empty() { tried.add(@unifier.extract(terms[port])) }
  for branch in @branches(operation, port, role, relaxed.rank) {
    if not @is_worthwhile(branch.bound, relaxed.choices, best) { return }
    choice = branch.choice else {
      if twins.is_empty() { guesses.settle(port, :unwired) }
      for twin in twins { guesses.settle(twin, :optional) }
      @explore(operation, edit guesses, edit best)
      for twin in twins { guesses.reopen(twin, :optional) }
      guesses.reopen(port, role)
      continue
    }

    // This binds a copy of the route's end, since another port may yet take that route. One guess
    // stands for all the choices that give the port the same type.
    mark = @unifier.mark()
    end = @unifier.load(@route(choice).end).term(0)
    if @unifier.unify(terms[port], end) and tried.add(@unifier.extract(terms[port])) {
      if twins.is_empty() { guesses.settle(port, :wired) }
      @explore(operation, edit guesses, edit best)
      guesses.reopen(port, role)
    }

    @unifier.undo(mark)
  }
}

fn PlanRank.plus(self, route: Route) -> PlanRank {
  PlanRank { ..self, cost: @cost + route.cost, conversions: @conversions + route.chain.size }
}

fn PlanRank.minus(self, route: Route) -> PlanRank {
  PlanRank { ..self, cost: @cost - route.cost, conversions: @conversions - route.chain.size }
}

fn Guesses.settle(edit self, port: Size, role: Role) {
  (@settled[port], @roles[port]) = (true, role)
}

fn Guesses.reopen(edit self, port: Size, role: Role) {
  (@settled[port], @roles[port]) = (false, role)
}

// Returns a port and its twins, or nothing if it has none.
fn Solver.twins(edit self, terms: [Ref], port: Size, guesses: Guesses) -> List<Size> {
  if guesses.roles[port] != :optional { return [] }
  types = @unifier.extract_all(terms).terms
  twins = List<Size>
    .filled_by(terms.size, other => other)
    .filter(
      other => guesses.roles[other] == :optional
        and not guesses.settled[other]
        and types[other] == types[port]
    )
  if twins.size > 1 { twins } else { [] }
}

// Lists the choices for a port, most promising first. The relaxed plan could only use each pair's
// cheapest route, so a dearer one adds at least the difference to its rank.
fn Solver.branches(
  edit self,
  operation: Loaded,
  port: Size,
  role: Role,
  relaxed: PlanRank,
) -> List<Branch> {
  term = operation.term(port)
  fingerprint = @unifier.fingerprint(term)
  var branches = List<Branch>()
  for query_port in @same_side(operation, port) {
    cheapest =
      @query_ports[query_port].cheapest_route(edit @unifier, term, fingerprint) else continue
    others = relaxed.minus(@route(Choice { port, query_port, route: cheapest }))
    for route in @query_ports[query_port].likely_routes(edit @unifier, term) {
      choice = Choice { port, query_port, route }
      if route >= cheapest {
        branches.push(Branch { choice, bound: others.plus(@route(choice)) })
      }
    }
  }

  if role == :optional { branches.push(Branch { choice: none, bound: relaxed }) }
  @unifier.spend(branches.size)
  branches.sort_by(branch => branch.bound)
  branches
}

// Whether a plan with this rank, which wires the same ports as these choices, would be the best.
fn Solver.is_worthwhile(self, rank: PlanRank, choices: [Choice], best: Plan?) -> Bool {
  plan = best else return @limits.allows_cost(rank.cost)
  if rank != plan.rank { return rank < plan.rank }
  choices.map(choice => choice.port) < plan.choices.map(choice => choice.port)
}

// Returns the best plan in which each choice fits the bindings so far, though they may not fit
// each other, and the table that it was picked from.
fn Solver.relaxed_plan(edit self, operation: Loaded, edit guesses: Guesses) -> (Plan, Table)? {
  claim if succeeds and result is some((found, _)) {
    total_cost(@query_ports, found.choices) <= found.rank.cost
  }

  (height, width) = (operation.port_count, @query_ports.size)
  @unifier.spend(height * width)
  var routes = List<Size?>.filled(height * width, none)
  var efforts = List<Effort?>.filled(height * width, none)
  for port in 0..height {
    if guesses.roles[port] == :unwired { continue }
    row = @remembered_row(operation, port, edit guesses)
    if guesses.roles[port] == :wired and row.all(route => route is none) { return none }
    for query_port, cheapest in row {
      route = cheapest else continue
      taken = @route(Choice { port, query_port, route })
      is_moved = height == width and port != query_port
      routes[port * width + query_port] = route
      efforts[port * width + query_port] = Effort {
        cost: taken.cost,
        conversions: taken.chain.size,
        tie_break: Int(is_moved),
      }
    }
  }

  pairs = Table { width, efforts, is_optional: guesses.roles.map(role => role != :wired) }
  ports = try pairs.best_pairing(steps => @unifier.spend(steps))
  var plan = Plan { choices: [], rank: PlanRank { is_reordered: not ports.is_sorted() } }
  for query_port, port in ports {
    invariant total_cost(@query_ports, plan.choices) <= plan.rank.cost

    route = routes[port * width + query_port] else panic("no forbidden pair is assigned")
    choice = Choice { port, query_port, route }
    plan.choices.push(choice)
    plan.rank = plan.rank.plus(@route(choice))
  }

  plan.choices.sort_by(choice => choice.port)
  (plan, pairs)
}

// The same types come up under guess after guess.
fn Solver.remembered_row(edit self, operation: Loaded, port: Size, edit guesses: Guesses) -> Row {
  is_settled = guesses.settled[port]
  if @limits.max_steps - @unifier.steps_left < few_steps {
    return @row(operation, port, is_settled)
  }

  term = @unifier.extract(operation.term(port))
  key = RowKey { term, is_input: port < operation.input_count, is_settled }
  if guesses.rows.get(key) is some(known) { return known }
  row = @row(operation, port, is_settled)
  guesses.rows[key] = row
  row
}

fn Solver.row(edit self, operation: Loaded, port: Size, is_settled: Bool) -> Row {
  term = operation.term(port)
  fingerprint = @unifier.fingerprint(term)
  var routes = List<Size?>.filled(@query_ports.size, none)
  for query_port in @same_side(operation, port) {
    routes[query_port] = if is_settled {
      @query_ports[query_port].cheapest_cover(edit @unifier, term, fingerprint)
    } else {
      @query_ports[query_port].cheapest_route(edit @unifier, term, fingerprint)
    }
  }

  routes
}

// The query's ports on the same side, starting with the one in the same position if there is one.
fn Solver.same_side(self, operation: Loaded, port: Size) -> List<Size> {
  inputs = @query.input_count
  (start, end, facing) = if port < operation.input_count {
    (0, inputs, port)
  } else {
    (inputs, @query_ports.size, inputs + port - operation.input_count)
  }

  var side = List<Size>()
  if facing < end { side.push(facing) }
  for other in start..end {
    if other != facing { side.push(other) }
  }

  side
}

fn Loaded.term(self, port: Size) -> Ref { @instance.term(port) }

fn Solver.route(self, choice: Choice) -> read Route {
  @query_ports[choice.query_port].routes[choice.route]
}

fn Solver.end(self, choice: Choice) -> Ref { @query_ports[choice.query_port].ends[choice.route] }

// Makes the bindings that a choice needs. If it returns false, the caller has to undo them.
fn Solver.connect(edit self, operation: Loaded, choice: Choice) -> Bool {
  @unifier.unify(operation.term(choice.port), @end(choice))
}

// Returns the first port whose choice doesn't fit the choices before it, and leaves nothing bound.
fn Solver.first_conflict(edit self, operation: Loaded, choices: [Choice]) -> Size? {
  mark = @unifier.mark()
  var at: Size = 0
  while at < choices.size and @connect(operation, choices[at]) { at += 1 }
  @unifier.undo(mark)
  choices.get(at)?.port
}

// Spells out a plan in the caller's terms.
fn Solver.adaptation(
  edit self,
  operation: Operation,
  loaded: Loaded,
  choices: [Choice],
) -> Adaptation {
  claim if succeeds { operation.agrees_with(result) }
  claim if succeeds { result.total_cost() <= total_cost(@query_ports, choices) }
  claim if succeeds {
    every wire in result.inputs + result.outputs { @conversions.permits(wire, @limits.max_chain) }
  }

  // One port's conversions can bind what another's left open, so all are attached before any is
  // read.
  var chains = List<List<Attached>>()
  for at, choice in choices {
    invariant chains.size == at
    invariant every i in 0..at {
      chains[i].size <= @limits.max_chain
        and chains[i].sum(attached => @conversions.cost_of(attached.id))
          == cost_of(@query_ports, choices[i])
    }

    chains.push(@attach_route(loaded.term(choice.port), choice))
  }

  inputs = @query.input_count
  var wires = List.filled(choices.size, Wire { port: 0 })
  for at, choice in choices {
    invariant wiring_cost(wires) <= total_cost(@query_ports, choices[..at])

    var steps = @steps(chains[at])
    is_input = choice.query_port < inputs
    if not is_input { steps.reverse() }
    wires[choice.query_port] = Wire {
      port: if is_input { choice.port } else { choice.port - loaded.input_count },
      steps,
    }
  }

  outputs = wires.split_off(inputs)
  Adaptation {
    bindings: @bindings(operation.template.variables, loaded.instance),
    unwired_inputs: operation.unwired_inputs(wires),
    unwired_outputs: operation.unwired_outputs(outputs),
    inputs: wires,
    outputs,
  }
}

// A route only remembers its end, so this follows it again to bind each conversion's variables.
fn Solver.attach_route(edit self, term: Ref, choice: Choice) -> List<Attached> {
  claim if succeeds {
    result.size <= @limits.max_chain
      and result.sum(attached => @conversions.cost_of(attached.id)) == cost_of(@query_ports, choice)
  }

  query_port = @query_ports[choice.query_port]
  var end = query_port.ends[empty_route], chain = List<Attached>()
  ids = query_port.routes[choice.route].chain
  for at, id in ids {
    invariant chain.sum(attached => @conversions.cost_of(attached.id))
      == ids[..at].sum(done => @conversions.cost_of(done))

    (instance, next) = @conversions.follow(edit @unifier, query_port.side, id, end)
      else panic("a route can be followed again")
    chain.push(Attached { id, instance })
    end = next
  }

  if not @unifier.unify(term, end) { panic("a plan's choices fit each other") }
  chain
}

fn Solver.steps(edit self, chain: [Attached]) -> List<Step> {
  claim if succeeds {
    result.size == chain.size
      and (every step in result { @conversions.all().has(step.conversion) })
      and result.sum(step => Int(step.conversion.cost))
        == chain.sum(attached => @conversions.cost_of(attached.id))
  }

  chain.map(attached => @step(attached))
}

fn Solver.step(edit self, attached: Attached) -> Step {
  claim if succeeds {
    @conversions.all().has(result.conversion)
      and result.conversion.cost == @conversions.cost_of(attached.id)
  }

  declared = @conversions.declared[attached.id]
  Step {
    conversion: declared.conversion,
    bindings: @bindings(declared.template.variables, attached.instance),
  }
}

fn Solver.bindings(edit self, variables: [Text], instance: Instance) -> Bindings {
  var bindings: Bindings = Map()
  for number, name in variables {
    bindings[name] = @query.vocabulary.type_of(@unifier.extract(instance.unknown(number)).terms[0])
  }

  bindings
}

// Whether the query's routes could reach an operation within `max_cost`, seen from either side.
pub spec fn Solver.could_fit(self, operation: Operation) -> Bool {
  (any costs: List<Int> {
    could_wire(@query_ports, @query.input_count, operation, costs)
      and is_within(costs.sum(), @limits.max_cost)
  })
    and any costs: List<Int> {
      could_wire_query(@query_ports, @query.input_count, operation, costs)
        and is_within(costs.sum(), @limits.max_cost)
    }
}

// Whether the best plan so far, if there is one, is within the limit and owns up to all it costs.
spec fn is_affordable(ports: [QueryPort], best: Plan?, max_cost: Size?) -> Bool {
  plan = best else return true
  total_cost(ports, plan.choices) <= plan.rank.cost and is_within(plan.rank.cost, max_cost)
}

spec fn total_cost(ports: [QueryPort], choices: [Choice]) -> Int {
  choices.sum(choice => cost_of(ports, choice))
}

spec fn cost_of(ports: [QueryPort], choice: Choice) -> Int {
  port = ports.get(choice.query_port) else return 0
  route = port.routes.get(choice.route) else return 0
  route.cost
}
