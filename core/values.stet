// What a cell or a property holds, and how two such values are compared.

pub type Value = blank | number(F64) | text(Text) | boolean(Bool)

pub type Comparison = equal | not_equal | less | at_most | greater | at_least | contains

// Nothing is converted, so values of different kinds are unequal, and neither is less. A blank
// isn't 0 or "". Only numbers and texts have an order, which for texts is that of their bytes.
pub fn Comparison.holds(self, left: Value, right: Value) -> Bool {
  claim result == @is_true_of(left, right)

  match self {
    :equal => left == right
    :not_equal => left != right
    :less => is_less(left, right)
    :at_most => is_at_most(left, right)
    :greater => is_less(right, left)
    :at_least => is_at_most(right, left)
    :contains => left is :text(whole) and right is :text(piece) and whole.contains(piece)
  }
}

fn is_less(left: Value, right: Value) -> Bool {
  match (left, right) {
    (:number(a), :number(b)) => a < b
    (:text(a), :text(b)) => a < b
    else => false
  }
}

fn is_at_most(left: Value, right: Value) -> Bool {
  match (left, right) {
    (:number(a), :number(b)) => a <= b
    (:text(a), :text(b)) => a <= b
    else => false
  }
}

// What each comparison means, for claims. It shares nothing with the code above.
pub spec fn Comparison.is_true_of(self, left: Value, right: Value) -> Bool {
  match (left, right) {
    (:number(a), :number(b)) => @accepts(is_below: a < b, is_same: a == b, is_above: a > b)
    (:text(a), :text(b)) => if self is :contains {
      any at in 0..=a.size { appears_at(a.bytes, b.bytes, at) }
    } else {
      @accepts(is_below: a.bytes.less(b.bytes), is_same: a == b, is_above: b.bytes.less(a.bytes))
    }
    (:boolean(a), :boolean(b)) => if a == b { self is :equal } else { self is :not_equal }
    (:blank, :blank) => self is :equal
    else => self is :not_equal
  }
}

// Whether the comparison holds of two values that have an order. With a NaN, all three are false.
spec fn Comparison.accepts(self, is_below: Bool, is_same: Bool, is_above: Bool) -> Bool {
  match self {
    :equal => is_same
    :not_equal => not is_same
    :less => is_below
    :at_most => is_below or is_same
    :greater => is_above
    :at_least => is_above or is_same
    :contains => false
  }
}
