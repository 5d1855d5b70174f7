// The default limits have to be enough for the generic operations that a node editor really has.
//
// Some searches will always need more, so the seeds are fixed.
import random
import sigsearch { Signature, Type, parse_signature, parse_type }
import ./helpers { catalog_of, everyday_conversions }

const casts: List<Text> = ["'a -> Any", "Any -> 'a"]

const type_names: List<Text> = [
  "Int", "Float", "Bool", "Text", "Path", "Vector", "Color", "Image", "Mask", "Mesh", "Audio",
]

fn random_type(edit rng: random.Rng) -> Type {
  name = type_names[rng.below(type_names.size)]
  parse_type(if rng.below(5) == 0 { "List<{name}>" } else { name })
}

// Each search has to finish, and to cost the same whatever the order of the query's ports.
fn expect_decided_for(operation: Str, inputs: Size, outputs: Size) {
  for seed in 0..20 {
    var rng = random.new(u64(seed))
    declared = if seed % 2 == 0 { everyday_conversions } else { everyday_conversions + casts }
    catalog =
      catalog_of(["f: {operation}"], declared.map(text => (text[..], u32(1 + rng.below(5)))))
    var query = Signature {
      inputs: List.filled_by(inputs, _ => random_type(edit rng)),
      outputs: List.filled_by(outputs, _ => random_type(edit rng)),
    }

    costs = catalog.search(query).map(found => found.cost())
    rng.shuffle(edit query.inputs)
    rng.shuffle(edit query.outputs)
    expect catalog.search(query).map(found => found.cost()) == costs
  }
}

fn expect_always_decided(operation: Str) {
  ports = parse_signature(operation)
  expect_decided_for(operation, ports.inputs.size, ports.outputs.size)
}

test "operations with one variable on many ports are decided" {
  expect_always_decided(
    each(
      "('a, 'a, Float) -> 'a",
      "(Int, 'a, 'a, 'a, 'a, 'a, 'a, 'a, 'a) -> 'a",
      "('a, 'a, 'a, 'a, 'a, 'a, 'a, 'a, 'a, 'a, 'a, 'a) -> List<'a>",
      "(List<'a>, List<'a>, List<'a>, List<'a>, List<'a>, List<'a>) -> List<'a>",
      "'a -> ('a, 'a, 'a, 'a, 'a, 'a, 'a, 'a)",
    )
  )
}

test "operations with several variables are decided" {
  expect_always_decided(
    each(
      "('a, 'b, 'c, 'd) -> ('a, 'b, 'c, 'd)",
      "('a, 'b, 'c, 'd, 'e) -> ('e, 'd, 'c, 'b, 'a)",
      "(Bool, 'a, 'b, 'a, 'b) -> ('a, 'b)",
      "('k, 'v, 'k, 'v, 'k, 'v, 'k, 'v) -> Map<'k, 'v>",
      "('a, 'b, 'c, 'd, 'e, 'f, 'g, 'h) -> Tuple<'a, 'b, 'c, 'd, 'e, 'f, 'g, 'h>",
      "(List<'a>, List<'b>, List<'c>, List<'d>, Fn<'a, 'b, 'c, 'd, 'e>) -> List<'e>",
      "(List<'a>, List<'b>, Fn<'a, 'k>, Fn<'b, 'k>) -> List<Tuple<'a, 'b>>",
      "(Fn<'a, 'b>, Fn<'b, 'c>, Fn<'c, 'd>) -> Fn<'a, 'd>",
    )
  )
}

test "generic operations with spare ports are decided" {
  cases: List<(Text, Size, Size)> = [
    ("('a, 'a, Float, Float, Bool) -> ('a, Int) [3 = 1, 4 = on]", 4, 1),
    ("(Bool, 'a, 'b, 'a, 'b) -> ('a, 'b, Int) [0 = on]", 4, 2),
    ("('a, 'b, 'c, 'd, 'e) -> ('e, 'd, 'c, 'b, 'a)", 5, 2),
    ("('a, 'b, 'c, 'd, Float) -> ('a, 'b, 'c, 'd, Int) [4 = 1]", 4, 4),
    ("Tuple<'a, 'b, 'c, 'd, 'e, 'f, 'g, 'h> -> ('a, 'b, 'c, 'd, 'e, 'f, 'g, 'h)", 1, 4),
    ("('a, 'b) -> ('a, 'b, 'a, 'b, 'a, 'b, 'a, 'b)", 2, 4),
    ("('a, Int) -> ({"'a, ".repeat(99)}'a) [1 = 0]", 1, 3),
  ]
  (operation, inputs, outputs) = cases[each(0..7)]
  expect_decided_for(operation, inputs, outputs)
}
