// The test that a rule makes of a cell.
import ./grid { Cell, Extent }
import ./references { Reference }
import ./values { Comparison, Value }

// `lost` is what a reference becomes when its cell is removed, like a spreadsheet's #REF!.
pub type Operand = constant(Value) | cell(Reference) | lost

// Reads as "subject is comparison operand". The subject is the tested cell unless you name another.
// A condition is false if either side is lost or outside the grid, whatever the comparison.
pub data Condition {
  subject: Operand = :cell(Reference {}),
  comparison: Comparison,
  operand: Operand,
}

// How many of a rule's conditions have to hold.
pub type Needs = all | any

// A rule's conditions with their references taken out. Edits only change references, so all the
// fragments of a rule share one Test, and each has its own list of references to go in its slots.
// In such a list, none is a lost reference.
pub type Test { needs: Needs, checks: List<Check> }

type Check { subject: Term, comparison: Comparison, operand: Term }
type Term = constant(Value) | slot(Size)

// Splits conditions into a Test and the references for its slots.
pub fn Test.of(conditions: [Condition], needs: Needs) -> (Test, List<Reference?>) {
  var checks = List<Check>(), references = List<Reference?>()
  for condition in conditions {
    subject = to_term(condition.subject, edit references)
    operand = to_term(condition.operand, edit references)
    checks.push(Check { subject, comparison: condition.comparison, operand })
  }

  (Test { needs, checks }, references)
}

fn to_term(operand: Operand, edit references: List<Reference?>) -> Term {
  match operand {
    :constant(value) => return :constant(value)
    :cell(reference) => references.push(reference)
    :lost => references.push(none)
  }

  :slot(references.size - 1)
}

// Puts references back in the slots, which undoes `Test.of`.
pub fn Test.conditions(self, references: [Reference?]) -> List<Condition> {
  @checks.map(check => Condition {
    subject: check.subject.operand(references),
    comparison: check.comparison,
    operand: check.operand.operand(references),
  })
}

fn Term.operand(self, references: [Reference?]) -> Operand {
  match self {
    :constant(value) => :constant(value)
    :slot(slot) => if references[slot] is some(reference) { :cell(reference) } else { :lost }
  }
}

// Whether `cell` passes. `value_at` is only asked about cells inside the grid.
pub fn Test.passes(
  self,
  cell: Cell,
  references: [Reference?],
  extent: Extent,
  value_at: fn(Cell) -> Value,
) -> Bool {
  claim result == @is_met(cell, references, extent, value_at)

  match @needs {
    :all => @checks.all(check => check.holds(cell, references, extent, value_at))
    :any => @checks.any(check => check.holds(cell, references, extent, value_at))
  }
}

fn Check.holds(
  self,
  cell: Cell,
  references: [Reference?],
  extent: Extent,
  value_at: fn(Cell) -> Value,
) -> Bool {
  subject = @subject.value(cell, references, extent, value_at) else return false
  operand = @operand.value(cell, references, extent, value_at) else return false
  @comparison.holds(subject, operand)
}

fn Term.value(
  self,
  cell: Cell,
  references: [Reference?],
  extent: Extent,
  value_at: fn(Cell) -> Value,
) -> Value? {
  match self {
    :constant(value) => value
    :slot(slot) => value_at(try (try references[slot]).target(cell, extent))
  }
}

// What `passes` means, for claims. It has an answer even if a slot is missing.
pub spec fn Test.is_met(
  self,
  cell: Cell,
  references: [Reference?],
  extent: Extent,
  value_at: fn(Cell) -> Value,
) -> Bool {
  match @needs {
    :all => every check in @checks { check.is_met(cell, references, extent, value_at) }
    :any => any check in @checks { check.is_met(cell, references, extent, value_at) }
  }
}

spec fn Check.is_met(
  self,
  cell: Cell,
  references: [Reference?],
  extent: Extent,
  value_at: fn(Cell) -> Value,
) -> Bool {
  @subject.meaning(cell, references, extent, value_at) is some(subject)
    and @operand.meaning(cell, references, extent, value_at) is some(operand)
    and @comparison.is_true_of(subject, operand)
}

spec fn Term.meaning(
  self,
  cell: Cell,
  references: [Reference?],
  extent: Extent,
  value_at: fn(Cell) -> Value,
) -> Value? {
  match self {
    :constant(value) => value
    :slot(slot) => if slot < references.size
        and references[slot] is some(reference)
        and reference.target(cell, extent) is some(target) {
      value_at(target)
    } else {
      none
    }
  }
}
