// Types and signatures, as trees of names and variables.

// Two named types are the same if their names and their arguments are. A variable belongs to the
// one signature or conversion that it's written in.
pub type Type = variable(Text) | named(Text, List<Type>)

pub data Signature { inputs: List<Type>, outputs: List<Type> }

// The type that each variable stands for, by the variable's name.
pub type Bindings = Map<Text, Type>

// Replaces every variable at once, so the variables inside a binding are left as they are. Returns
// none if a variable has no binding.
pub fn Type.substitute(self, bindings: Bindings) -> Type? {
  match self {
    :variable(name) => try bindings.get(name)
    :named(name, arguments) => {
      var replaced = List<Type>()
      for argument in arguments { replaced.push(try argument.substitute(bindings)) }
      Type.named(name, replaced)
    }
  }
}

Type is Shown {
  fn text(self) -> Text {
    match self {
      :variable(name) => "'{name}"
      :named(name, arguments) if arguments.is_empty() => name
      :named(name, arguments) => "{name}<{comma_separated(arguments)}>"
    }
  }
}

Signature is Shown {
  fn text(self) -> Text { "{side_text(@inputs)} -> {side_text(@outputs)}" }
}

fn side_text(types: [Type]) -> Text {
  if types is [only] { only.text() } else { "({comma_separated(types)})" }
}

fn comma_separated(types: [Type]) -> Text { types.map(item => item.text()).join(", ") }
