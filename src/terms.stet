// The form that the search works on, in which names are numbers.
//
// Variables are numbered in the order that they first appear, and the search never looks at their
// names. That's why renaming them can't change its results.
import ./syntax { max_type_depth }
import ./types { Signature, Type }

pub type Symbol = Size

// An unknown can be bound. A query's variable can't, so it's a node with a symbol of its own.
pub type Term = unknown(Size) | node(Symbol, List<Term>)

// Terms that share their unknowns, which are numbered from 0.
pub data Pattern { terms: List<Term>, unknown_count: Size }

// The types of an operation or a conversion. Unknown number i is the variable `variables[i]`.
pub data Template { pattern: Pattern, variables: List<Text> }

// The ports are the signature's inputs and then its outputs, as terms with no unknowns.
pub data Query {
  signature: Signature,
  ports: List<Term>,
  input_count: Size,
  vocabulary: Vocabulary,
}

// Numbers the names in a catalog.
pub type Symbols { names: Numbering<Text> = Numbering {} }

// Adds a query's variables and new names to a catalog's symbols, without changing the catalog.
pub type Vocabulary { symbols: read Symbols, extra: Numbering<Label> = Numbering {} }

type Label = name(Text) | variable(Text)

// Gives each different item the next number.
type Numbering<T: Key + Copy + Owned> { numbers: Map<T, Size> = Map(), items: List<T> = [] }

fn Numbering.number(edit self, item: T) -> Size {
  if @numbers.get(item) is some(number) { return number }
  @numbers[item] = @items.size
  @items.push(item)
  @items.size - 1
}

// The symbol at the top of a term, or none if that's an unknown.
pub fn Term.head(self) -> Symbol? {
  if self is :node(symbol, _) { symbol } else { none }
}

// Whether two terms are the same wherever neither has an unknown. If not, no bindings make them so.
pub spec fn could_be_same(a: Term, b: Term) -> Bool {
  :node(a_symbol, a_arguments) = a else return true
  :node(b_symbol, b_arguments) = b else return true
  a_symbol == b_symbol
    and a_arguments.size == b_arguments.size
    and every i in 0..a_arguments.size { could_be_same(a_arguments[i], b_arguments[i]) }
}

pub fn Symbols.new() -> Symbols { Symbols {} }

pub fn Symbols.template(edit self, types: [Type]) -> Template {
  var variables = Numbering<Text> {}
  terms = types.map(item => @open_term(item, edit variables))
  Template {
    pattern: Pattern { terms, unknown_count: variables.items.size },
    variables: variables.items,
  }
}

fn Symbols.open_term(edit self, tree: Type, edit variables: Numbering<Text>) -> Term {
  max_depth max_type_depth

  match tree {
    :variable(name) => :unknown(variables.number(name))
    :named(name, arguments) => {
      symbol = @names.number(name)
      :node(symbol, arguments.map(argument => @open_term(argument, edit variables)))
    }
  }
}

pub fn Vocabulary.new(symbols: Symbols) -> Vocabulary { Vocabulary { symbols } }

pub fn Symbols.query(self, signature: Signature) -> Query {
  from self

  var vocabulary = Vocabulary.new(self)
  ports = (signature.inputs + signature.outputs).map(tree => vocabulary.fixed_term(tree))
  Query { signature, ports, input_count: signature.inputs.size, vocabulary }
}

fn Vocabulary.fixed_term(edit self, tree: Type) -> Term {
  max_depth max_type_depth

  match tree {
    :variable(name) => :node(@extra_symbol(:variable(name)), [])
    :named(name, arguments) => {
      symbol = @symbols.names.numbers.get(name) else { @extra_symbol(:name(name)) }
      :node(symbol, arguments.map(argument => @fixed_term(argument)))
    }
  }
}

fn Vocabulary.extra_symbol(edit self, label: Label) -> Symbol {
  @symbols.names.items.size + @extra.number(label)
}

// Any one type would do for all the unknowns that nothing has bound, so each becomes "_".
pub fn Vocabulary.type_of(self, term: Term) -> Type {
  :node(symbol, arguments) = term else return :named("_", [])
  names = @symbols.names.items
  label: Label = if symbol < names.size {
    :name(names[symbol])
  } else {
    @extra.items[symbol - names.size]
  }

  match label {
    :variable(name) => :variable(name)
    :name(name) => :named(name, arguments.map(argument => @type_of(argument)))
  }
}
