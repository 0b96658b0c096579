fn holding(left: Value, right: Value) -> List<Comparison> {
  Comparison.all.filter(comparison => comparison.holds(left, right))
}

test "numbers are compared by size" {
  expect holding(:number(9.0), :number(10.0)) == [:not_equal, :less, :at_most]
  expect holding(:number(10.0), :number(9.0)) == [:not_equal, :greater, :at_least]
  expect holding(:number(0.0), :number(-0.0)) == [:equal, :at_most, :at_least]
}

test "NaN is only unequal, even to itself" {
  nan = Value.number(0.0 / 0.0)
  expect holding(nan, each(nan, :number(1.0))) == [:not_equal]
}

test "texts are compared by their bytes" {
  expect holding(:text("Late"), :text("late")) == [:not_equal, :less, :at_most]
  expect holding(:text("late"), :text("late")) == [:equal, :at_most, :at_least, :contains]
  expect holding(:text("too late"), :text("late")) == [:not_equal, :greater, :at_least, :contains]
}

test "values of different kinds are only unequal" {
  kinds: List<Value> = [:blank, :number(0.0), :text(""), :boolean(false)]
  for i, left in kinds {
    for j, right in kinds {
      if i != j { expect holding(left, right) == [:not_equal] }
    }
  }
}

test "blanks and booleans have no order" {
  expect holding(:blank, :blank) == [:equal]
  expect holding(:boolean(true), :boolean(true)) == [:equal]
  expect holding(:boolean(false), :boolean(true)) == [:not_equal]
}
