import ./explanation
import ./syntax { parse_signature, parse_type }

fn step(source: Str, target: Str, a: Str = "Unused") -> Step {
  Step {
    conversion: Conversion {
      name: "",
      source: parse_type(source),
      target: parse_type(target),
      cost: 1,
    },
    bindings: Map.of_pairs([("a", parse_type(a))]),
  }
}

fn sample() -> Adaptation {
  Adaptation {
    bindings: Map.of_pairs([("a", parse_type("Float"))]),
    inputs: [
      Wire { port: 1 },
      Wire { port: 0, steps: [step("Int", "Float"), step("'a", "List<'a>", a: "Float")] },
    ],
    outputs: [Wire { port: 0, steps: [step("Float", "Text"), step("Text", "Bytes")] }],
  }
}

fn pick() -> Signature { parse_signature("(List<'a>, Index) -> 'a") }

test "applying binds, reorders and converts" {
  expect sample().apply(pick()) == parse_signature("(Index, Int) -> Bytes")
}

type Damage =
  | unbound
  | rebound
  | shared_port
  | no_such_port
  | missing_wire
  | swapped_steps
  | skipped_step
  | unbound_step

test "an adaptation that doesn't connect gives no signature" {
  var broken = sample()
  match each(Damage.all) {
    :unbound => broken.bindings.clear()
    :rebound => broken.bindings["a"] = parse_type("Int")
    :shared_port => broken.inputs[0].port = 0
    :no_such_port => broken.inputs[0].port = 2
    :missing_wire => broken.inputs.truncate(1)
    :swapped_steps => broken.inputs[1].steps.reverse()
    :skipped_step => _ = broken.outputs[0].steps.remove(0)
    :unbound_step => broken.inputs[1].steps[1].bindings.clear()
  }

  expect broken.apply(pick()) is none
}

fn trimmed() -> Adaptation {
  Adaptation {
    bindings: Map(),
    inputs: [Wire { port: 1 }],
    outputs: [Wire { port: 1 }],
    unwired_inputs: [
      UnwiredInput { port: 0, default: "on" },
      UnwiredInput { port: 2, default: "" },
    ],
    unwired_outputs: [0, 2],
  }
}

fn wide() -> Signature { parse_signature("(A, B, C) -> (D, E, F)") }

test "applying leaves out the unwired ports" {
  expect trimmed().apply(wide()) == parse_signature("B -> E")
}

test "a port that's left out, wired and listed, listed twice or unknown gives no signature" {
  lists: List<List<Size>> = [[0], [0, 1], [0, 1, 2], [0, 0], [0, 2, 2], [0, 3], [0, 2, 3]]
  ports = lists[each(0..7)]
  inputs = ports.map(port => UnwiredInput { port, default: "" })
  expect Adaptation { ..trimmed(), unwired_inputs: inputs }.apply(wide()) is none
  expect Adaptation { ..trimmed(), unwired_outputs: ports }.apply(wide()) is none
}

test "the unwired ports are described after the wires" {
  expect explanation.lines(trimmed()) == [
    "your input 0 -> its input 1",
    "its output 1 -> your output 0",
    "its input 0 = on",
    "its input 2 = ",
    "its output 0 is unused",
    "its output 2 is unused",
  ]
}
