// The test that a rule makes of a cell.
import bytes { Bytes }
import ./grid { Area, Cell, Extent, is_in_any }
import ./pieces { Piece }
import ./references { Link, Reference, are_written, lost_link }
import ./rejoining { outline }
import ./values { Comparison, Value }

// `lost` is what a reference becomes when its cell is removed, like a spreadsheet's #REF!.
pub type Operand = constant(Value) | cell(Reference) | lost

// Reads as "subject is comparison operand". The subject is the tested cell unless you name another.
// A condition is false if either side is lost or outside the grid, whatever the comparison.
pub data Condition {
  subject: Operand = :cell(Reference {}),
  comparison: Comparison,
  operand: Operand,
}

// How many of a rule's conditions have to hold.
pub type Needs = all | any

// A rule's conditions with their references taken out. Edits only change references, so all the
// fragments of a rule share one Test, and each has its own list of links to go in its slots.
pub type Test { pub readonly needs: Needs, checks: List<Check> }
pub Test is Bytes

data Check { subject: Term, comparison: Comparison, operand: Term }
type Term = constant(Value) | slot(Size)

// Splits conditions into a Test and the links for its slots.
pub fn Test.of(conditions: [Condition], needs: Needs) -> (Test, List<Link>) {
  claim result.0.stands_for(conditions, needs, result.1)
  claim are_written(result.1)

  var checks = List<Check>(), links = List<Link>()
  for condition in conditions {
    subject = to_term(condition.subject, edit links)
    operand = to_term(condition.operand, edit links)
    checks.push(Check { subject, comparison: condition.comparison, operand })
  }

  (Test { needs, checks }, links)
}

fn to_term(operand: Operand, edit links: List<Link>) -> Term {
  match operand {
    :constant(value) => return :constant(value)
    :cell(reference) => links.push(Link.of(reference))
    :lost => links.push(lost_link)
  }

  :slot(links.size - 1)
}

// Whether the slots are numbered as `Test.of` does it, with just one for each of `links`.
pub fn Test.has_slots_for(self, links: [Link]) -> Bool {
  claim if result { @fits(links) }

  slots =
    @checks.flat_map(check => [check.subject, check.operand].filter_map(term => term.slot_number()))
  slots == List.filled_by(links.size, slot => slot)
}

fn Term.slot_number(self) -> Size? {
  if self is :slot(slot) { slot } else { none }
}

// Puts links back in the slots, which undoes `Test.of`.
pub fn Test.conditions(self, links: [Link]) -> List<Condition> {
  proved require @fits(links)

  claim if are_written(links) { @stands_for(result, @needs, links) }

  @checks.map(check => Condition {
    subject: check.subject.operand(links),
    comparison: check.comparison,
    operand: check.operand.operand(links),
  })
}

fn Term.operand(self, links: [Link]) -> Operand {
  proved require @fits(links)

  match self {
    :constant(value) => :constant(value)
    :slot(slot) => if links[slot].reference() is some(reference) { :cell(reference) } else { :lost }
  }
}

// Lists the cells of `area` that pass.
pub fn Test.passing<E>(
  self,
  area: Area,
  links: [Link],
  extent: Extent,
  value_at: fn(Cell) -> Value fails E,
) -> List<Cell> fails E {
  proved require @fits(links)

  claim if succeeds {
    every cell: Cell {
      result.has(cell) == (area.has(cell) and @is_met(cell, links, extent, value_at))
    }
  }

  candidates = area.cells()
  var passed = List<Cell>()
  for at, candidate in candidates {
    invariant every cell: Cell {
      passed.has(cell) == (candidates[..at].has(cell) and @is_met(cell, links, extent, value_at))
    }

    if @passes(candidate, links, extent, value_at) { passed.push(candidate) }
  }

  passed
}

// Whether `cell` passes. `value_at` is only asked about cells inside the grid.
pub fn Test.passes<E>(
  self,
  cell: Cell,
  links: [Link],
  extent: Extent,
  value_at: fn(Cell) -> Value fails E,
) -> Bool fails E {
  proved require @fits(links)

  claim if succeeds { result == @is_met(cell, links, extent, value_at) }

  match @needs {
    :all => @checks.all(check => check.holds(cell, links, extent, value_at))
    :any => @checks.any(check => check.holds(cell, links, extent, value_at))
  }
}

fn Check.holds<E>(
  self,
  cell: Cell,
  links: [Link],
  extent: Extent,
  value_at: fn(Cell) -> Value fails E,
) -> Bool fails E {
  proved require @subject.fits(links), @operand.fits(links)

  subject = @subject.value(cell, links, extent, value_at) else return false
  operand = @operand.value(cell, links, extent, value_at) else return false
  @comparison.holds(subject, operand)
}

fn Term.value<E>(
  self,
  cell: Cell,
  links: [Link],
  extent: Extent,
  value_at: fn(Cell) -> Value fails E,
) -> Value? fails E {
  proved require @fits(links)

  match self {
    :constant(value) => value
    :slot(slot) => value_at(try target_of(links, slot, cell, extent))
  }
}

// This takes no closure, so that its index is proved once, and not for each caller's `value_at`.
fn target_of(links: [Link], slot: Size, cell: Cell, extent: Extent) -> Cell? {
  proved require slot < links.size

  (try links[slot].reference()).target(cell, extent)
}

// The same as `passes`, for a cell that might pass. It asks for no value if the answer is known
// without one, and none for a condition that can't hold.
pub fn Test.passes_sparingly<E>(
  self,
  cell: Cell,
  links: [Link],
  extent: Extent,
  value_at: fn(Cell) -> Value fails E,
) -> Bool fails E {
  proved require @fits(links), @is_possible(cell, links, extent)

  claim if succeeds { result == @is_met(cell, links, extent, value_at) }
  claim before Term.value(term, _, _, _, _) { term is :constant(_) or not @is_certain() } except [
    value_at,
  ]

  match @needs {
    :all => @passes(cell, links, extent, value_at)
    :any => @must_pass() or @checks.any(check => {
      check.can_hold(cell, links, extent) and check.holds(cell, links, extent, value_at)
    })
  }
}

// Returns the cells of `area` that might pass, as far as can be told without any cell's value. The
// rectangles don't overlap.
pub fn Test.possible_parts(self, area: Area, links: [Link], extent: Extent) -> List<Area> {
  proved require @fits(links)

  claim every cell: Cell {
    is_in_any(result, cell) == (area.has(cell) and @is_possible(cell, links, extent))
  }

  if @needs is :any {
    parts = @checks.filter_map(check => check.possible_part(area, links, extent))
    prove every cell: Cell {
      is_in_any(parts, cell) == (area.has(cell) and @is_possible(cell, links, extent))
    }

    if parts.has(area) { return [area] }
    pieces = parts.map(part => Piece { area: part, links: [] })
    return outline(pieces)
  }

  var part = area
  for at, check in @checks {
    invariant every cell: Cell {
      part.has(cell)
        == (area.has(cell)
          and every done in @checks[..at] { done.is_possible(cell, links, extent) })
    }

    part = check.possible_part(part, links, extent) else return []
  }

  [part]
}

fn Check.possible_part(self, area: Area, links: [Link], extent: Extent) -> Area? {
  proved require @subject.fits(links), @operand.fits(links)

  claim every cell: Cell {
    (result is some(part) and part.has(cell))
      == (area.has(cell) and @is_possible(cell, links, extent))
  }

  if @constant_answer() is some(false) { return none }
  @operand.part_with_value(try @subject.part_with_value(area, links, extent), links, extent)
}

fn Term.part_with_value(self, area: Area, links: [Link], extent: Extent) -> Area? {
  proved require @fits(links)

  :slot(slot) = self else return area
  (try links[slot].reference()).sources(area, extent)
}

// Whether the constants alone make every cell pass.
pub fn Test.must_pass(self) -> Bool {
  claim result == @is_certain()

  match @needs {
    :all => @checks.all(check => check.constant_answer() is some(true))
    :any => @checks.any(check => check.constant_answer() is some(true))
  }
}

fn Check.can_hold(self, cell: Cell, links: [Link], extent: Extent) -> Bool {
  proved require @subject.fits(links), @operand.fits(links)

  if @constant_answer() is some(answer) { return answer }
  @subject.has_value(cell, links, extent) and @operand.has_value(cell, links, extent)
}

// Returns none unless both sides are constants.
fn Check.constant_answer(self) -> Bool? {
  :constant(subject) = @subject else return none
  :constant(operand) = @operand else return none
  @comparison.holds(subject, operand)
}

fn Term.has_value(self, cell: Cell, links: [Link], extent: Extent) -> Bool {
  proved require @fits(links)

  match self {
    :constant(_) => true
    :slot(slot) => target_of(links, slot, cell, extent) is not none
  }
}

// Whether there's a link for each of the test's slots.
pub spec fn Test.fits(self, links: [Link]) -> Bool {
  every check in @checks { check.subject.fits(links) and check.operand.fits(links) }
}

spec fn Term.fits(self, links: [Link]) -> Bool {
  if self is :slot(slot) { slot < links.size } else { true }
}

// Whether this test, with `links` in its slots, reads as `conditions` do.
pub spec fn Test.stands_for(self, conditions: [Condition], needs: Needs, links: [Link]) -> Bool {
  @needs == needs
    and @checks.size == conditions.size
    and every i, check in @checks { check.stands_for(conditions[i], links) }
}

spec fn Check.stands_for(self, condition: Condition, links: [Link]) -> Bool {
  @comparison == condition.comparison
    and @subject.stands_for(condition.subject, links)
    and @operand.stands_for(condition.operand, links)
}

spec fn Term.stands_for(self, operand: Operand, links: [Link]) -> Bool {
  match (self, operand) {
    (:constant(kept), :constant(given)) => identical(kept, given)
    (:slot(slot), :cell(reference)) => slot < links.size and links[slot] == Link.of(reference)
    (:slot(slot), :lost) => slot < links.size and links[slot] == lost_link
    else => false
  }
}

// Whether `cell` meets the conditions as a caller wrote them.
pub spec fn are_met(
  conditions: [Condition],
  needs: Needs,
  cell: Cell,
  extent: Extent,
  value_at: fn(Cell) -> Value,
) -> Bool {
  match needs {
    :all => every condition in conditions { condition.is_met(cell, extent, value_at) }
    :any => any condition in conditions { condition.is_met(cell, extent, value_at) }
  }
}

spec fn Condition.is_met(self, cell: Cell, extent: Extent, value_at: fn(Cell) -> Value) -> Bool {
  @subject.meaning(cell, extent, value_at) is some(subject)
    and @operand.meaning(cell, extent, value_at) is some(operand)
    and @comparison.is_true_of(subject, operand)
}

spec fn Operand.meaning(self, cell: Cell, extent: Extent, value_at: fn(Cell) -> Value) -> Value? {
  match self {
    :constant(value) => value
    :cell(reference) => value_at(try reference.target(cell, extent))
    :lost => none
  }
}

// What `passes` means, for claims. It has an answer even if a slot is missing.
pub spec fn Test.is_met<E>(
  self,
  cell: Cell,
  links: [Link],
  extent: Extent,
  value_at: fn(Cell) -> Value fails E,
) -> Bool {
  match @needs {
    :all => every check in @checks { check.is_met(cell, links, extent, value_at) }
    :any => any check in @checks { check.is_met(cell, links, extent, value_at) }
  }
}

// Whether `cell` might pass, as far as can be told without any cell's value.
pub spec fn Test.is_possible(self, cell: Cell, links: [Link], extent: Extent) -> Bool {
  match @needs {
    :all => every check in @checks { check.is_possible(cell, links, extent) }
    :any => any check in @checks { check.is_possible(cell, links, extent) }
  }
}

spec fn Check.is_possible(self, cell: Cell, links: [Link], extent: Extent) -> Bool {
  if @subject is :constant(_) and @operand is :constant(_) { return @is_certain() }
  (if @subject is :slot(slot) { slot_target(links, slot, cell, extent) is not none })
    and if @operand is :slot(slot) { slot_target(links, slot, cell, extent) is not none }
}

// What `must_pass` means, for claims.
pub spec fn Test.is_certain(self) -> Bool {
  match @needs {
    :all => every check in @checks { check.is_certain() }
    :any => any check in @checks { check.is_certain() }
  }
}

spec fn Check.is_certain(self) -> Bool {
  @subject is :constant(subject)
    and @operand is :constant(operand)
    and @comparison.is_true_of(subject, operand)
}

spec fn Check.is_met<E>(
  self,
  cell: Cell,
  links: [Link],
  extent: Extent,
  value_at: fn(Cell) -> Value fails E,
) -> Bool {
  @subject.meaning(cell, links, extent, value_at) is some(subject)
    and @operand.meaning(cell, links, extent, value_at) is some(operand)
    and @comparison.is_true_of(subject, operand)
}

spec fn Term.meaning<E>(
  self,
  cell: Cell,
  links: [Link],
  extent: Extent,
  value_at: fn(Cell) -> Value fails E,
) -> Value? {
  match self {
    :constant(value) => value
    :slot(slot) => slot_value(links, slot, cell, extent, value_at)
  }
}

pub spec fn slot_value<E>(
  links: [Link],
  slot: Size,
  cell: Cell,
  extent: Extent,
  value_at: fn(Cell) -> Value fails E,
) -> Value? {
  target = try slot_target(links, slot, cell, extent)
  value_at(target) catch _ { return none }
}

pub spec fn slot_target(links: [Link], slot: Size, cell: Cell, extent: Extent) -> Cell? {
  if slot < links.size and links[slot].reference() is some(reference) {
    reference.target(cell, extent)
  } else {
    none
  }
}
