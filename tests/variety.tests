// Checks that the random worlds are varied enough for the tests that draw them to mean something.
import random
import sigsearch { Kind }
import ./rich_worlds { rich_world }
import ./worlds { random_world, search, with_spare_ports }

test "spare ports give plenty of trimmed matches, and of converted and generic ones" {
  var rng = random.new(1)
  plain = List.filled_by(500, _ => rich_world(edit rng))
  matches = plain
    .flat_map(world => search(with_spare_ports(edit rng, world)))
    .filter(
      found => found.adaptation.unwired_inputs.size > 0
        and found.adaptation.unwired_outputs.size > 0
    )
  expect matches.count(found => found.kind() == :trimmed) >= 100
  expect matches.count(found => found.kind() == :converted) >= 100
  expect matches.count(found => found.adaptation.bindings.size > 2) >= 100
}

test "the rich worlds have plenty of misses, of each kind of match, and of hard matches" {
  var rng = random.new(1)
  matches = List.filled_by(500, _ => search(rich_world(edit rng))).join([])
  expect matches.size < 500 * 12 * 3 / 4
  expect Kind.all.all(
    kind => kind == :trimmed or matches.count(found => found.kind() == kind) >= 100
  )
  expect matches.count(found => found.adaptation.bindings.size > 2) >= 100
  expect matches.count(found => found.adaptation.inputs.any(wire => wire.steps.size > 1)) >= 30
}

test "the random worlds have plenty of each kind of match" {
  var rng = random.new(1), counts = Map<Kind, Int>()
  for _ in 0..1000 {
    for found in search(random_world(edit rng)) { counts.increment(found.kind()) }
  }

  expect Kind.all.all(kind => kind == :trimmed or (counts.get(kind) else 0) >= 100)
}
