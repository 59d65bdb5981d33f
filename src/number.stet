// The numbers that signals carry. A measurement is a float, so 0.1 is the same number however many
// digits a bench prints it with. But a 64-bit frame or counter mustn't be mistaken for its
// neighbor.
import decimal { Unbounded }

// From 2^53 on, one float stands for several whole numbers.
const least_large = 9_007_199_254_740_992.0

// This bounds a number's memory, and is enough to write the largest float in full.
const max_digits = 309

pub type Number {
  rounded: F64,
  exact: Unbounded?,  // only for a large number
}

pub fn parse(text: Str) -> Number? {
  rounded = try text.to_float()
  if rounded.abs() < least_large { return Number { rounded, exact: none } }

  (digits, _) = (try decimal.split(text)).significant()
  if digits.size > max_digits { return none }
  Number { rounded, exact: try Unbounded.read(text) }
}

pub fn Number.is_below(self, other: Number) -> Bool {
  if @exact is some(left) and other.exact is some(right) { return left.compare(right) < 0 }
  @rounded < other.rounded
}

// It's written as a float is, unless that would be a different number.
pub fn Number.text(self) -> Text {
  if @exact is some(exact) and Unbounded.of_float(@rounded) != exact { return "{exact}" }
  "{@rounded}"
}
