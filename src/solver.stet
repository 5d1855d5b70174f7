// Finds the adaptation of an operation to a query.
//
// Ports are numbered across both sides here, with the inputs first.
import ./adaptation { Adaptation, Wire }
import ./terms { Pattern, Query, Template, Vocabulary }
import ./types { Bindings }
import ./unifier { Instance, Mark, Ref, Unifier }

// Holds what one search knows about its query.
pub type Solver {
  query: Query,
  unifier: Unifier,
  prepared: Mark,  // The unifier's state with only the query in it.
  query_ports: List<Ref>,
  max_steps: Size,
}

pub fn Solver.new(take query: Query, max_steps: Size) -> Solver {
  var unifier = Unifier.new(), query_ports = List<Ref>()
  for term in query.ports {
    unifier.allow(max_steps)
    query_ports.push(unifier.load(Pattern { terms: [term], unknown_count: 0 }).term(0))
  }

  prepared = unifier.mark()
  Solver { query, unifier, prepared, query_ports, max_steps }
}

// The operation has to have as many inputs and outputs as the query.
pub fn Solver.adapt(edit self, template: Template) -> Adaptation? {
  @unifier.undo(@prepared)
  @unifier.allow(@max_steps)
  operation = @unifier.load(template.pattern)
  for port, ref in @query_ports {
    if not @unifier.unify(operation.term(port), ref) { return none }
  }

  Adaptation {
    bindings: bindings_of(edit @unifier, @query.vocabulary, template, operation),
    inputs: List.filled_by(@query.input_count, port => Wire { port }),
    outputs: List.filled_by(@query_ports.size - @query.input_count, port => Wire { port }),
  }
}

fn bindings_of(
  edit unifier: Unifier,
  vocabulary: Vocabulary,
  template: Template,
  instance: Instance,
) -> Bindings {
  var bindings: Bindings = Map()
  for number, name in template.variables {
    bindings[name] = vocabulary.type_of(unifier.extract(instance.unknown(number)).terms[0])
  }

  bindings
}
