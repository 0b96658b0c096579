// Checks each comparison, as `resolve` applies it, against the model's.
import cellrules { Comparison, Condition, Rule, Value }
import ./builders { area, setter, sheet_of }
import ./model { true_comparisons }

// Lists the comparisons by which a cell that holds `left` matches the constant `right`.
fn matching(left: Value, right: Value) -> List<Comparison> {
  cell = area(0, 1, 0, 1)
  rules = Comparison.all.map(comparison => Rule {
    ..setter(comparison.name, [comparison.name], [cell]),
    conditions: [Condition { comparison, operand: :constant(right) }],
  })

  found = sheet_of(1, 1, rules).resolve(cell, _ => left)
  Comparison.all.filter(one => found.any((_, outcome) => outcome.properties.has(one.name)))
}

test "a text contains a part at its start, in its middle or at its end" {
  expect matching(:text("not too late"), :text(each("not", "too", "late", ""))).has(:contains)
  expect not matching(:text("too late"), :text(each("Late", "tool", "too late!"))).has(:contains)
}

test "texts are ordered by the first byte that differs, and only then by length" {
  (low, high) = each(("apple", "fig"), ("10", "9"), ("Zoo", "a"), ("zoo", "é"), ("fig", "figs"))
  expect matching(:text(low), :text(high)) == [:not_equal, :less, :at_most]
}

test "every two short texts, odd numbers and other values compare as in the model" {
  letters = ["", "a", "b", "A", "é"]
  var texts = letters.flat_map(a => letters.flat_map(b => letters.map(c => "{a}{b}{c}")))
  texts.sort()
  texts.dedup()

  huge = F64.infinity()
  numbers = [-huge, -1.5, -0.0, 0.0, 1.0, 1.0 + F64.epsilon(), F64.max_value(), huge, 0.0 / 0.0]
  others: List<Value> = [:blank, :boolean(false), :boolean(true), :text("1"), :text("true")]
  values = texts.map(text => Value.text(text)) + numbers.map(n => Value.number(n)) + others
  for left in values {
    for right in values {
      expect matching(left, right) == true_comparisons(left, right)
    }
  }
}

test "any two values compare as in the model" (left: Value, right: Value) {
  expect matching(left, right) == true_comparisons(left, right)
}

test "a text contains any part of itself" (before: Text, part: Text, after: Text) {
  expect matching(:text("{before}{part}{after}"), :text(part)).has(:contains)
}
