import ./syntax { parse_signature, parse_type }

fn step(source: Str, target: Str, a: Str = "Unused") -> Step {
  Step {
    conversion: Conversion {
      name: "",
      source: parse_type(source),
      target: parse_type(target),
      cost: 1,
    },
    bindings: Map.of_pairs([("a", parse_type(a))]),
  }
}

fn sample() -> Adaptation {
  Adaptation {
    bindings: Map.of_pairs([("a", parse_type("Float"))]),
    inputs: [
      Wire { port: 1 },
      Wire { port: 0, steps: [step("Int", "Float"), step("'a", "List<'a>", a: "Float")] },
    ],
    outputs: [Wire { port: 0, steps: [step("Float", "Text"), step("Text", "Bytes")] }],
  }
}

fn pick() -> Signature { parse_signature("(List<'a>, Index) -> 'a") }

test "applying binds, reorders and converts" {
  expect sample().apply(pick()) == parse_signature("(Index, Int) -> Bytes")
}

type Damage =
  | unbound
  | rebound
  | shared_port
  | no_such_port
  | missing_wire
  | swapped_steps
  | skipped_step
  | unbound_step

test "an adaptation that doesn't connect gives no signature" {
  var broken = sample()
  match each(Damage.all) {
    :unbound => broken.bindings.clear()
    :rebound => broken.bindings["a"] = parse_type("Int")
    :shared_port => broken.inputs[0].port = 0
    :no_such_port => broken.inputs[0].port = 2
    :missing_wire => broken.inputs.truncate(1)
    :swapped_steps => broken.inputs[1].steps.reverse()
    :skipped_step => _ = broken.outputs[0].steps.remove(0)
    :unbound_step => broken.inputs[1].steps[1].bindings.clear()
  }

  expect broken.apply(pick()) is none
}
