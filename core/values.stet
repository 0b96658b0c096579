// What a cell or a property holds, and how two such values are compared.

pub type Value = blank | number(F64) | text(Text) | boolean(Bool)

pub type Comparison = equal | not_equal | less | at_most | greater | at_least | contains

// Nothing is converted, so values of different kinds are unequal, and neither is less. A blank
// isn't 0 or "". Only numbers and texts have an order, which for texts is that of their bytes.
pub fn Comparison.holds(self, left: Value, right: Value) -> Bool {
  match self {
    :equal => left == right
    :not_equal => left != right
    :less => is_less(left, right)
    :at_most => is_at_most(left, right)
    :greater => is_less(right, left)
    :at_least => is_at_most(right, left)
    :contains => left is :text(whole) and right is :text(piece) and whole.contains(piece)
  }
}

fn is_less(left: Value, right: Value) -> Bool {
  match (left, right) {
    (:number(a), :number(b)) => a < b
    (:text(a), :text(b)) => a < b
    else => false
  }
}

fn is_at_most(left: Value, right: Value) -> Bool {
  match (left, right) {
    (:number(a), :number(b)) => a <= b
    (:text(a), :text(b)) => a <= b
    else => false
  }
}
