// Types and signatures, as trees of names and variables.

// Two named types are the same if their names and their arguments are. A variable belongs to the
// one signature or conversion that it's written in.
pub type Type = variable(Text) | named(Text, List<Type>)

pub data Signature { inputs: List<Type>, outputs: List<Type> }

// The type that each variable stands for, by the variable's name.
pub type Bindings = Map<Text, Type>

// Replaces every variable at once, so the variables inside a binding are left as they are. Returns
// none if a variable has no binding.
pub fn Type.substitute(self, bindings: Bindings) -> Type? {
  claim if result is some(tree) { is_instance(self, bindings, tree) }

  match self {
    :variable(name) => try bindings.get(name)
    :named(name, arguments) => {
      var replaced = List<Type>()
      for argument in arguments { replaced.push(try argument.substitute(bindings)) }

      Type.named(name, replaced)
    }
  }
}

// Whether a tree is the pattern, with each variable's one binding wherever that variable appears.
pub spec fn is_instance(pattern: Type, bindings: Bindings, tree: Type) -> Bool {
  match pattern {
    :variable(name) => bindings.get(name) == tree
    :named(name, arguments) => tree is :named(tree_name, tree_arguments)
      and tree_name == name
      and tree_arguments.size == arguments.size
      and every i in 0..arguments.size { is_instance(arguments[i], bindings, tree_arguments[i]) }
  }
}

Type is Shown {
  fn text(self) -> Text {
    match self {
      :variable(name) => "'{name}"
      :named(name, arguments) if arguments.is_empty() => name
      :named(name, arguments) => "{name}<{comma_separated(arguments)}>"
    }
  }
}

Signature is Shown {
  fn text(self) -> Text { "{side_text(@inputs)} -> {side_text(@outputs)}" }
}

fn side_text(types: [Type]) -> Text {
  if types is [only] { only.text() } else { "({comma_separated(types)})" }
}

fn comma_separated(types: [Type]) -> Text { types.map(item => item.text()).join(", ") }
