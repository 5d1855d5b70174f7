// The values that an operation's inputs get when they're left unwired.
import ./syntax { max_type_depth }
import ./types { Type }

// The default for each input that has one, by the input's number. The text is never interpreted.
pub type Defaults = Map<Int, Text>

// Each case holds the input's number.
pub type InvalidDefault = no_such_input(Int) | generic_input(Int)

InvalidDefault is Shown {
  fn text(self) -> Text {
    match self {
      :no_such_input(input) => "input {input} can't have a default, since there's no such input"
      :generic_input(input) => "input {input} can't have a default, since its type has a variable"
    }
  }
}

pub fn check_defaults(defaults: Defaults, inputs: [Type]) {
  claim if succeeds {
    every input, _ in defaults { inputs.get(input) is some(tree) and not is_generic(tree) }
  }

  for input, _ in defaults {
    tree = inputs.get(input) else fail InvalidDefault.no_such_input(input)
    if has_variable(tree) { fail InvalidDefault.generic_input(input) }
  }
}

fn has_variable(tree: Type) -> Bool {
  max_depth max_type_depth
  claim if succeeds { result == is_generic(tree) }

  :named(_, arguments) = tree else return true
  for argument in arguments {
    if has_variable(argument) { return true }
  }

  false
}

pub spec fn is_generic(tree: Type) -> Bool {
  :named(_, arguments) = tree else return true
  any argument in arguments { is_generic(argument) }
}
