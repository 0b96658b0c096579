// Finds where each rule is needed for one property, by rectangles and not cell by cell. This is the
// second of the steps at the top of properties.stet, which says what the words mean.
//
// The plan starts as one block, which is the whole grid with all the layers. Each block is trimmed
// of what plainly isn't needed. Then it's either ready, or is cut in two, and its halves are dealt
// with in the same way.
import ./grid { Area, Axis, Cell, Index, Span, max_lines }

// A rule either sets the property, or only matters because it stops others. One that `always_stops`
// is sure to match.
pub type Role = sets | may_stop | always_stops

// A rectangle in which a rule might match. It has the positions of the rule, and of its piece
// there.
pub data Layer { area: Area, role: Role, position: Size, piece: Size }

// A rectangle, and the layers that may be needed somewhere in it.
pub data Block { area: Area, layers: List<Layer> }

// Divides the grid into blocks that are ready. They're found one at a time, since a layer may be in
// very many.
pub type Plan { pub readonly layers: ProofOnly<List<Layer>>, pending: List<Block> }
  claim every block in @pending { block.stands_for(@layers) }

pub fn Plan.of(take layers: List<Layer>) -> Plan {
  proved require are_in_rule_order(layers)

  claim result.layers == old layers
  claim every cell: Cell { result.has(cell) or not is_any_needed(old layers, cell) }

  all = Span(0, max_lines)
  Plan {
    layers: proof_only(layers),
    pending: [Block { area: Area { rows: all, columns: all }, layers }],
  }
}

pub fn Plan.is_done(self) -> Bool {
  claim if result {
    every cell: Cell { not @has(cell) }
  }

  @pending.is_empty()
}

// Deals with one block, and returns it if it's ready.
pub fn Plan.step(edit self) -> Block? {
  claim (old self).is_done() or @steps_left() < (old self).steps_left()
  claim @layers == old @layers
  claim if result is some(block) { block.stands_for(@layers) and block.is_ready() }
  claim every cell: Cell {
    if (old self).has(cell) and is_any_needed(@layers, cell) {
      @has(cell) or (result is some(block) and block.area.has(cell))
    }
  }

  wide = try @pending.pop()
  spec whole = wide.area
  prove wide.stands_for(@layers)

  block = try wide.trimmed()
  if block.needs_no_cut() { return block }
  cut = block.best_cut() else return block
  (first, second) = cut.halves(block.area)
  proof smaller_takes_no_more_steps(block.area, whole)
  @pending.push(Block { area: second, layers: block.layers })
  @pending.push(Block { area: first, layers: block.layers })
  none
}

// Leaves out the cells around those that might get the property, and the layers that plainly can't
// matter. Returns none if nothing is left.
fn Block.trimmed(take self) -> Block? {
  proved require are_in_rule_order(@layers)

  claim if result is some(block) {
    block.stands_for(old @layers) and (old @area).encloses(block.area) and block.is_trimmed()
  }

  claim every cell: Cell {
    if (old @area).has(cell) and is_any_needed(old @layers, cell) {
      result is some(block) and block.area.has(cell)
    }
  }

  var block = Block { area: try @bounds(), layers: take @layers }
  block.drop_outside()
  block.drop_surely_stopped()
  block.drop_after_last_setter()
  if block.layers.is_empty() { none } else { block }
}

fn Block.drop_outside(edit self) {
  proved require are_in_rule_order(@layers)

  claim @area == old @area and @stands_for(old @layers)
  claim every layer in @layers { layer.area.meets(@area) }

  @layers.retain(layer => layer.area.overlap(@area) is not none)
}

fn Block.drop_surely_stopped(edit self) {
  proved require are_in_rule_order(@layers)

  claim @area == old @area and @stands_for(old @layers)
  claim every layer in @layers {
    not (layer.role is :always_stops and layer.area.encloses(@area))
  }

  @layers.truncate(
    @layers.find_where(layer => layer.role is :always_stops and layer.area.takes_in(@area))
      else return
  )
}

fn Block.drop_after_last_setter(edit self) {
  proved require are_in_rule_order(@layers)

  claim @area == old @area and @stands_for(old @layers)
  claim if @layers.last() is some(last) { last.role is :sets }

  @layers.truncate((@layers.find_last_where(layer => layer.role is :sets) else -1) + 1)
}

// The smallest rectangle around the cells in which a layer sets the property.
fn Block.bounds(self) -> Area? {
  claim if result is some(area) { @area.encloses(area) }
  claim every layer in @layers {
    every cell: Cell {
      if layer.role is :sets and layer.area.has(cell) and @area.has(cell) {
        result is some(area) and area.has(cell)
      }
    }
  }

  var found: Area? = none
  for layer in @layers {
    if layer.role is not :sets { continue }
    part = layer.area.overlap(@area) else continue
    area = found else part
    found = Area { rows: around(area.rows, part.rows), columns: around(area.columns, part.columns) }
  }

  found
}

fn around(a: Span, b: Span) -> Span { Span(min(a.start, b.start), max(a.end, b.end)) }

// Whether the block is ready, whatever edges it has inside it. Without a layer that stops, each one
// sets the property, and so is needed everywhere. The same is true if none always stops, and a
// setter after the last that may stop has the whole block, since it's still to come in each cell.
fn Block.needs_no_cut(self) -> Bool {
  proved require are_in_rule_order(@layers)

  claim if result { @is_ready() }

  last_stop = @layers.find_last_where(layer => layer.role is not :sets) else return true
  @layers.all(layer => layer.role is not :always_stops)
    and @layers[last_stop..].any(layer => layer.role is :sets and layer.area.takes_in(@area))
}

// A block is cut just before `line`.
data Cut { axis: Axis, line: Index }

// Returns the cut that goes through fewer layers. If there's none either way, each setter has the
// whole block and no layer always stops, so it's ready.
fn Block.best_cut(self) -> Cut? {
  proved require @is_trimmed(), are_in_rule_order(@layers)

  claim if result is some(cut) { cut.goes_through(@area) } else { @is_ready() }

  by_rows = @cut_along(:rows) else return @cut_along(:columns)
  by_columns = @cut_along(:columns) else return by_rows
  if @crossings(by_columns) < @crossings(by_rows) { by_columns } else { by_rows }
}

// Returns the cut midway between the outermost edges that are inside the block, so that no block
// is cut more than 61 times each way. Where a layer that `may_stop` ends makes no difference to the
// others.
fn Block.cut_along(self, axis: Axis) -> Cut? {
  spec lines = @area.span(axis)

  claim if result is some(cut) {
    cut.goes_through(@area)
  } else {
    every layer in @layers {
      layer.role is :may_stop or not has_edge_in(layer.area.span(axis), lines)
    }
  }

  Span { start, end } = @area.span(axis)
  var low = end, high = start
  for layer in @layers {
    invariant (low == end and high == start) or start < low <= high < end

    if layer.role is :may_stop { continue }
    span = layer.area.span(axis)
    for edge in [span.start, span.end] {
      if start < edge < end {
        low = min(low, edge)
        high = max(high, edge)
      }
    }
  }

  if high > start { Cut { axis, line: (low + high) / 2 } } else { none }
}

// How many layers both halves would have. Only the speed depends on it.
fn Block.crossings(self, cut: Cut) -> Int { @layers.count(layer => cut.goes_through(layer.area)) }

fn Cut.goes_through(self, area: Area) -> Bool {
  area.span(@axis).start < @line < area.span(@axis).end
}

fn Cut.halves(self, area: Area) -> (Area, Area) {
  require @goes_through(area)

  claim area.is_empty() or most_steps(result.0) + most_steps(result.1) < most_steps(area)

  Span { start, end } = area.span(@axis)
  (area.with_span(@axis, Span(start, @line)), area.with_span(@axis, Span(@line, end)))
}

// The rest of this file defines the words that the claims use, and proves them.

// Whether `layer` is one of `layers`, and could matter to `cell`: it sets the property there, or
// comes before one that does, and that one isn't behind a sure stop.
pub spec fn is_needed(layers: [Layer], layer: Layer, cell: Cell) -> Bool {
  layers.has(layer) and layer.area.has(cell) and any setter in layers {
    setter.role is :sets
      and setter.area.has(cell)
      and layer.position <= setter.position
      and not is_behind_sure_stop(layers, setter.position, cell)
  }
}

pub spec fn is_behind_sure_stop(layers: [Layer], position: Int, cell: Cell) -> Bool {
  any stop in layers {
    stop.role is :always_stops and stop.area.has(cell) and stop.position < position
  }
}

pub spec fn is_any_needed(layers: [Layer], cell: Cell) -> Bool {
  any layer in layers { is_needed(layers, layer, cell) }
}

// Whether the layers are in the order of their rules, and those of one rule have one role.
pub spec fn are_in_rule_order(layers: [Layer]) -> Bool {
  every i, later in layers {
    every j in 0..i {
      layers[j].position < later.position
        or (layers[j].position == later.position and layers[j].role == later.role)
    }
  }
}

// Whether the block has some of `all`, in order, and the same ones are needed in each of its cells.
pub spec fn Block.stands_for(self, all: [Layer]) -> Bool {
  are_in_rule_order(@layers)
    and (every layer in @layers { all.has(layer) })
    and every cell: Cell, layer: Layer {
      if @area.has(cell) {
        is_needed(@layers, layer, cell) == is_needed(all, layer, cell)
      }
    }
}

// Whether each layer is needed in all of the block's cells that it has.
pub spec fn Block.is_ready(self) -> Bool {
  every layer in @layers {
    every cell: Cell {
      if @area.has(cell) and layer.area.has(cell) { is_needed(@layers, layer, cell) }
    }
  }
}

// Whether the last layer sets the property, each has a cell of the block, and no sure stop has
// them all.
spec fn Block.is_trimmed(self) -> Bool {
  @layers.last() is some(last) and last.role is :sets and every layer in @layers {
    layer.area.meets(@area) and not (layer.role is :always_stops and layer.area.encloses(@area))
  }
}

spec fn has_edge_in(span: Span, lines: Span) -> Bool {
  lines.start < span.start < lines.end or lines.start < span.end < lines.end
}

// A limit on the blocks that are still to be looked at, which shows that planning ends.
pub spec fn Plan.steps_left(self) -> Int {
  claim result >= 0

  @pending.sum(block => most_steps(block.area))
}

// How many blocks there would be in all, if `area` were cut down to single cells.
spec fn most_steps(area: Area) -> Int {
  claim result >= 1

  max(2 * (area.rows.end - area.rows.start) * (area.columns.end - area.columns.start) - 1, 1)
}

proof fn smaller_takes_no_more_steps(part: Area, whole: Area) {
  require whole.encloses(part)

  claim most_steps(part) <= most_steps(whole)
}

// Whether the cell is in a block that's still to come.
pub spec fn Plan.has(self, cell: Cell) -> Bool {
  any block in @pending { block.area.has(cell) }
}
