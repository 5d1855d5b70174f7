// Finds the cheapest adaptation of an operation to a query.
//
// If no two ports shared a variable, this would be an assignment problem. So the solver first
// solves that, as though they didn't. If the answer's bindings agree, it's the best. Otherwise it's
// a lower bound, and the solver tries each choice for the port that disagreed, and solves again.
//
// Ports are numbered across both sides here, with the inputs first.
import ./adaptation { Adaptation, Wire }
import ./assignment { Effort }
import ./terms { Pattern, Query, Template, Vocabulary }
import ./types { Bindings }
import ./unifier { Instance, Mark, Ref, Unifier }

// Holds what one search knows about its query.
pub type Solver {
  query: Query,
  unifier: Unifier,
  prepared: Mark,  // The unifier's state with only the query in it.
  query_ports: List<Ref>,
  max_steps: Size,
}

// What one of the operation's ports is connected to.
type Choice { query_port: Size }

// A choice for each of the operation's ports.
type Plan { choices: List<Choice>, effort: Effort }

pub fn Solver.new(take query: Query, max_steps: Size) -> Solver {
  var unifier = Unifier.new(), query_ports = List<Ref>()
  for term in query.ports {
    unifier.allow(max_steps)
    query_ports.push(unifier.load(Pattern { terms: [term], unknown_count: 0 }).term(0))
  }

  prepared = unifier.mark()
  Solver { query, unifier, prepared, query_ports, max_steps }
}

// The operation has to have as many inputs and outputs as the query.
pub fn Solver.adapt(edit self, template: Template) -> Adaptation? {
  @unifier.undo(@prepared)
  @unifier.allow(@max_steps)
  operation = @unifier.load(template.pattern)
  choices = try @best_choices(operation)
  @adaptation(template, operation, choices)
}

fn Solver.best_choices(edit self, operation: Instance) -> List<Choice>? {
  direct = List.filled_by(@query_ports.size, query_port => Choice { query_port })
  if @first_conflict(operation, direct) is none { return direct }

  var fixed = List<Choice?>.filled(@query_ports.size, none), best: Plan? = none
  @explore(operation, edit fixed, edit best)
  (try best).choices
}

// Improves on `best`, if a plan that keeps the fixed choices can. Their bindings are already made.
fn Solver.explore(edit self, operation: Instance, edit fixed: [Choice?], edit best: Plan?) {
  max_depth 1000

  relaxed = @relaxed_plan(operation, fixed) else return
  if not improves(relaxed.effort, best) { return }
  port = @first_conflict(operation, relaxed.choices) else {
    best = relaxed
    return
  }

  for query_port in @open_query_ports(port, fixed) {
    choice = Choice { query_port }
    mark = @unifier.mark()
    if @connect(operation, port, choice) {
      fixed[port] = choice
      @explore(operation, edit fixed, edit best)
      fixed[port] = none
    }

    @unifier.undo(mark)
    if not improves(relaxed.effort, best) { return }
  }
}

// Only whether any port moves counts here. The ranking asks no more, and proving that a plan has
// the fewest moves can take factorial time.
fn improves(effort: Effort, best: Plan?) -> Bool {
  plan = best else return true
  coarse(effort) < coarse(plan.effort)
}

fn coarse(effort: Effort) -> Effort { Effort { ..effort, moves: min(effort.moves, 1) } }

// Returns the cheapest plan in which each choice fits the bindings so far, though they may not fit
// each other.
fn Solver.relaxed_plan(edit self, operation: Instance, fixed: [Choice?]) -> Plan? {
  size = fixed.size
  @unifier.spend(size * size)
  var efforts = List<Effort?>.filled(size * size, none)
  for port, fixed_choice in fixed {
    if fixed_choice is some(choice) {
      efforts[port * size + choice.query_port] = @effort(port, choice)
      continue
    }

    for query_port in @open_query_ports(port, fixed) {
      choice = Choice { query_port }
      if @fits(operation, port, choice) {
        efforts[port * size + query_port] = @effort(port, choice)
      }
    }
  }

  ports = try assignment.cheapest(size, efforts, steps => @unifier.spend(steps))
  var plan = Plan { choices: List.filled(size, Choice { query_port: 0 }), effort: Effort {} }
  for query_port, port in ports {
    plan.choices[port] = Choice { query_port }
    plan.effort = plan.effort.plus(@effort(port, plan.choices[port]))
  }

  plan
}

// The query's ports on the same side that aren't taken, starting with the one in the same position.
fn Solver.open_query_ports(self, port: Size, fixed: [Choice?]) -> List<Size> {
  var is_taken = List.filled(fixed.size, false), open = List<Size>()
  for choice in fixed {
    if choice is some(taken) { is_taken[taken.query_port] = true }
  }

  inputs = @query.input_count
  (start, end) = if port < inputs { (0, inputs) } else { (inputs, fixed.size) }
  if not is_taken[port] { open.push(port) }
  for other in start..end {
    if other != port and not is_taken[other] { open.push(other) }
  }

  open
}

fn Solver.effort(self, port: Size, choice: Choice) -> Effort {
  Effort { moves: Int(port != choice.query_port) }
}

// Makes the bindings that a choice needs. If it returns false, the caller has to undo them.
fn Solver.connect(edit self, operation: Instance, port: Size, choice: Choice) -> Bool {
  @unifier.unify(operation.term(port), @query_ports[choice.query_port])
}

fn Solver.fits(edit self, operation: Instance, port: Size, choice: Choice) -> Bool {
  mark = @unifier.mark()
  is_connected = @connect(operation, port, choice)
  @unifier.undo(mark)
  is_connected
}

// Returns the first port whose choice doesn't fit the choices before it, and leaves nothing bound.
fn Solver.first_conflict(edit self, operation: Instance, choices: [Choice]) -> Size? {
  mark = @unifier.mark()
  var port: Size = 0
  while port < choices.size and @connect(operation, port, choices[port]) { port += 1 }
  @unifier.undo(mark)
  if port < choices.size { port } else { none }
}

// Spells out a plan in the caller's terms.
fn Solver.adaptation(
  edit self,
  template: Template,
  operation: Instance,
  choices: [Choice],
) -> Adaptation {
  inputs = @query.input_count
  var wires = List.filled(choices.size, Wire { port: 0 })
  for port, choice in choices {
    if not @connect(operation, port, choice) { panic("a plan's choices fit each other") }
    wires[choice.query_port] = Wire { port: if port < inputs { port } else { port - inputs } }
  }

  outputs = wires.split_off(inputs)
  bindings = bindings_of(edit @unifier, @query.vocabulary, template, operation)
  Adaptation { bindings, inputs: wires, outputs }
}

fn bindings_of(
  edit unifier: Unifier,
  vocabulary: Vocabulary,
  template: Template,
  instance: Instance,
) -> Bindings {
  var bindings: Bindings = Map()
  for number, name in template.variables {
    bindings[name] = vocabulary.type_of(unifier.extract(instance.unknown(number)).terms[0])
  }

  bindings
}
