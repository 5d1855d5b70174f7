// Narrows a list of terms to those that could unify with another, by the symbol at the top of each.
import ./terms { Symbol }

// Each list holds positions in rising order. A term with no head is in all of them.
pub type HeadIndex {
  all: List<Size> = [],
  headless: List<Size> = [],
  by_head: Map<Symbol, List<Size>> = Map(),
}

pub fn HeadIndex.new() -> HeadIndex { HeadIndex {} }

// Notes the head of the next term in the list.
pub fn HeadIndex.push(edit self, head: Symbol?) {
  position = @all.size
  @all.push(position)
  if head is some(symbol) {
    @by_head.get_or_insert_by(symbol, () => copy @headless).push(position)
  } else {
    @headless.push(position)
    for _, edit positions in @by_head { positions.push(position) }
  }
}

pub fn HeadIndex.candidates(self, head: Symbol?) -> [Size] {
  symbol = head else return @all
  @by_head.get(symbol) else @headless
}
