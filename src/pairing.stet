// The best way to give each of the query's ports one of an operation's, which may have more.
import ./assignment { Effort }

// Has a row for each of the operation's ports, and `width` columns for the query's, with none for a
// pair that's forbidden. Only an optional port may be left unwired.
//
// In a square table, a pair's `tie_break` is 1 if it moves the port, and otherwise 0. With more
// rows than columns, a port has no position to stay in, so it has to be 0.
pub data Table { width: Size, efforts: List<Effort?>, is_optional: List<Bool> }

pub fn Table.height(self) -> Size { @is_optional.size }

pub fn Table.is_square(self) -> Bool { @height() == @width }

pub fn Table.row(self, port: Size) -> [Effort?] { @efforts[port * @width..(port + 1) * @width] }

// Returns the operation's port for each of the query's, or none if they can't all be paired. Of the
// pairings with the least effort, it takes one that's in order if there is one, and then one with
// the earliest ports. `spend` is told of the work as it's done, and may fail to stop it.
pub fn Table.best_pairing<E>(self, spend: fn(Size) fails E) -> List<Size>? fails E {
  if @is_square() {
    ports = try assignment.cheapest(@width, @width, @efforts, steps => spend(steps))
    return ports.map(port => port else panic("each row took a column"))
  }

  spend(@efforts.size)
  in_order = @best_in_order() else return @best_in_any_order(steps => spend(steps))
  effort = @total(in_order)
  if effort == @lower_bound() { return in_order }
  reordered = @best_in_any_order(steps => spend(steps)) else panic("one pairing is known")
  if @total(reordered) < effort { reordered } else { in_order }
}

fn Table.best_in_order(self) -> List<Size>? {
  // For each port and column, the least effort of pairing the ports and columns from there on.
  stride = @width + 1
  var least = List<Effort?>.filled((@height() + 1) * stride, none)
  least[least.size - 1] = Effort {}
  var is_wired = List.filled(least.size, false)
  for port in reverse 0..@height() {
    for column in 0..=@width {
      at = port * stride + column
      if @is_optional[port] { least[at] = least[at + stride] }
      if column == @width { continue }
      effort = @row(port)[column] else continue
      wired = effort.plus(least[at + stride + 1] else continue)
      if least[at] is some(unwired) and unwired < wired { continue }
      (least[at], is_wired[at]) = (wired, true)
    }
  }

  if least[0] is none { return none }
  var ports = List<Size>()
  for port in 0..@height() {
    if is_wired[port * stride + ports.size] { ports.push(port) }
  }

  ports
}

// An optional port gets a surcharge that outweighs any real cost, so all the others are wired if
// they can be. Ties go to the least sum of port numbers. The sets of ports that tie are the bases
// of a matroid, so the one with the least sum is also the one with the earliest ports.
fn Table.best_in_any_order<E>(self, spend: fn(Size) fails E) -> List<Size>? fails E {
  surcharge = 1 + @width * (@efforts.filter_map(effort => effort?.cost).max() else 0)
  height = @height()
  transposed = List.filled_by(@efforts.size, at => {
    (column, port) = (at / height, at % height)
    extra = Effort { cost: if @is_optional[port] { surcharge } else { 0 }, tie_break: port }
    @row(port)[column].map(effort => effort.plus(extra))
  })

  var ports = List<Size>.filled(@width, 0)
  for port, taker in try assignment.cheapest(@width, height, transposed, steps => spend(steps)) {
    if taker is some(column) { ports[column] = port } else if not @is_optional[port] { return none }
  }

  ports
}

fn Table.total(self, ports: [Size]) -> Effort {
  var total = Effort {}
  for column, port in ports {
    total = total.plus(@row(port)[column] else panic("no forbidden pair is assigned"))
  }

  total
}

// The effort if each column could have its cheapest port.
fn Table.lower_bound(self) -> Effort? {
  var total = Effort {}
  for column in 0..@width {
    var least: Effort? = none
    for port in 0..@height() {
      if @row(port)[column] is some(effort) and effort <= (least else effort) { least = effort }
    }

    total = total.plus(try least)
  }

  total
}
