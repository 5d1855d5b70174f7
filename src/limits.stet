// How far a search goes.

pub data Limits {
  // How many of the best matches to return.
  max_results: Size = 20,

  // The most that all of a match's conversions may cost together, if there's a limit.
  max_cost: Size? = none,

  // How many conversions in a row one input or output may go through.
  max_chain: Size = 2,

  // The work to spend on each operation without conversions, as much again on it with them, and as
  // much on listing the conversions of each of the query's types. It doesn't bound a search as a
  // whole. A step is about one look at one name in a type.
  max_steps: Size = 10_000_000,

  // How many of a match's inputs and outputs together may be unwired, if there's a limit.
  max_unwired: Size? = none,
}

pub fn Limits.allows_cost(self, cost: Int) -> Bool {
  claim result == is_within(cost, @max_cost)

  limit = @max_cost else return true
  cost <= limit
}

pub spec fn is_within(cost: Int, max_cost: Size?) -> Bool {
  if max_cost is some(limit) { cost <= limit } else { true }
}
