// The registered operations and conversions.
part catalog/favorites, catalog/search, catalog/promises, catalog/proof

import ./adaptation { Adaptation, Conversion, Cost }
import ./defaults { Defaults, InvalidDefault, check_defaults, is_generic }
import ./limits { Limits, is_within }
import ./operation { Operation }
import ./ranking { Match, OperationId }
import ./routes { Conversions }
import ./shape { Shape, has_room, shape_of }
import ./solver { Solver }
import ./summary { Shelf, Summary, ports_of }
import ./swaps { swaps_nothing }
import ./terms { Query, Symbols }
import ./types { Signature, Type }
import ./shortlist { Shortlist, accounts_for, is_among, is_full_at, is_no_worse }

pub type Catalog {
  symbols: Symbols = Symbols.new(),
  operations: List<Operation> = [],
  shelves: Map<Shape, Shelf> = Map(),
  conversions: Conversions = Conversions.new(),

  // These are kept apart from the operations, so that the solver can't tell a favorite.
  favorites: Set<OperationId> = Set(),
}
  // Nothing is registered, declared or marked behind the caller's back.
  claim every method except [add, add_with_defaults, register] { @operations == old @operations }
  claim every method except [add_conversion] { @conversions.all() == (old @conversions).all() }
  claim every method except [mark_favorite, unmark_favorite] { @favorites == old @favorites }
  // Only an operation that exists is marked, so a new one isn't a favorite.
  claim every id in @favorites { id < @operations.size }
  // Each shelf has just the operations of its shape.
  claim every shape, shelf in @shelves {
    shelf.shape == shape
      and shelf.ids.size > 0
      and every id in shelf.ids { id < @operations.size and shape_of(@operations[id]) == shape }
  }
  claim every id, operation in @operations {
    @shelves.get(shape_of(operation)) is some(shelf) and shelf.ids.has(id)
  }
  // Each summary is its own operation's.
  claim every _, shelf in @shelves {
    every position, id in shelf.ids {
      @operations.get(id) is some(operation) and shelf.ports_at(position) == ports_of(operation)
    }
  }

pub fn Catalog.new() -> Catalog {
  claim result.operations.size == 0 and result.conversions.all().size == 0

  Catalog {}
}

// Registers an operation. Several may have one name, as overloads do.
pub fn Catalog.add(edit self, name: Str, take signature: Signature) -> ignorable OperationId
    fails TooDeep {
  claim if succeeds {
    result == old @operations.size and @has_added(old @operations, name, old signature, Map())
  } else {
    @operations == old @operations
  }

  @register(name, signature, Map())
}

// Registers an operation with defaults for some of its inputs, which a match may then leave
// unwired. It's apart from `add` so that the callers of that have no InvalidDefault to handle.
pub fn Catalog.add_with_defaults(
  edit self,
  name: Str,
  take signature: Signature,
  take defaults: Defaults,
) -> ignorable OperationId fails InvalidDefault | TooDeep {
  claim if succeeds {
    result == old @operations.size
      and @has_added(old @operations, name, old signature, old defaults)
  } else {
    @operations == old @operations
  }

  claim if succeeds {
    every input, _ in old defaults {
      (old signature).inputs.get(input) is some(tree) and not is_generic(tree)
    }
  }

  check_defaults(defaults, signature.inputs)
  @register(name, signature, defaults)
}

fn Catalog.register(
  edit self,
  name: Str,
  take signature: Signature,
  take defaults: Defaults,
) -> OperationId {
  claim if succeeds {
    result == old @operations.size
      and @has_added(old @operations, name, old signature, old defaults)
  } else {
    @operations == old @operations
  }

  template = @symbols.template(signature.inputs + signature.outputs)
  id = @operations.size
  operation = Operation { name, signature, defaults, template }
  shape = shape_of(operation)
  @shelves.get_or_insert(shape, Shelf.new(shape)).add(id, operation)
  @operations.push(operation)
  id
}

// Declares that a value of one type can be turned into another. It applies in that direction only,
// and to a whole input or output.
pub fn Catalog.add_conversion(
  edit self,
  name: Str,
  take source: Type,
  take target: Type,
  cost: Cost,
) fails TooDeep {
  spec before = (old @conversions).all()
  spec added = Conversion { name, source: old source, target: old target, cost }
  claim @conversions.all() == if succeeds { before + [added] } else { before }

  @conversions.add(edit @symbols, Conversion { name, source, target, cost })
}

// Whether the operations are the earlier ones and then just this one.
spec fn Catalog.has_added(
  self,
  earlier: [Operation],
  name: Str,
  signature: Signature,
  defaults: Defaults,
) -> Bool {
  @operations.size == earlier.size + 1
    and @operations[..earlier.size] == earlier
    and @operations[earlier.size].name == name
    and @operations[earlier.size].signature == signature
    and @operations[earlier.size].defaults == defaults
}
