// The signals and conditions of the slow model in model.tests. A value is only its place in a short
// list, so the model never parses or compares a real number.
import random { Rng }

// Numbers are listed from the least, as the server writes them.
data Signal { name: Text, is_number: Bool, values: List<Text> }

const signals: List<Signal> = [
  Signal { name: "a", is_number: true, values: ["0", "1"] },
  Signal { name: "b", is_number: true, values: ["0", "1"] },
  Signal { name: "bus.volts", is_number: true, values: ["-12.5", "9", "9.001", "12"] },
  Signal { name: "notch", is_number: false, values: ["on", "On", "half-way"] },
]

// The place of each signal's value in its list.
pub type Values = [Int; 4]

pub type Test =
  | compare(signal: Int, symbol: Text, value: Int)
  | opposite(Test)
  | both(Test, Test)
  | either(Test, Test)

pub fn Test.holds(self, values: Values) -> Bool {
  match self {
    :compare(signal, symbol, value) if values[signal] < value => symbol is "<" | "<=" | "!="
    :compare(signal, symbol, value) if values[signal] > value => symbol is ">" | ">=" | "!="
    :compare(_, symbol, _) => symbol is "==" | "<=" | ">="
    :opposite(inner) => not inner.holds(values)
    :both(left, right) => left.holds(values) and right.holds(values)
    :either(left, right) => left.holds(values) or right.holds(values)
  }
}

pub fn Test.named_signals(self) -> List<Int> {
  match self {
    :compare(signal, _, _) => [signal]
    :opposite(inner) => inner.named_signals()
    :both(left, right) | :either(left, right) => left.named_signals() + right.named_signals()
  }
}

// Has only the parentheses that it needs as an operand of `outer`.
pub fn Test.text(self, outer: Str = "or") -> Text {
  bare: Text = match self {
    :compare(id, symbol, value) => "{signals[id].name} {symbol} {signals[id].values[value]}"
    :opposite(inner) => "not {inner.text("not")}"
    :both(left, right) => "{left.text("and")} and {right.text("and")}"
    :either(left, right) => "{left.text()} or {right.text()}"
  }

  is_looser = (self is :either(_, _) and outer != "or") or (self is :both(_, _) and outer == "not")
  if is_looser { "({bare})" } else { bare }
}

pub fn random_test(edit rng: Rng, depth: Int = 3) -> Test {
  if depth <= 0 or rng.chance(0.5) {
    id = rng.below(signals.size)
    symbols = ["==", "!=", "<", "<=", ">", ">="]
    symbol = symbols[rng.below(if signals[id].is_number { 6 } else { 2 })]
    return :compare(id, symbol, rng.below(signals[id].values.size))
  }

  first = random_test(edit rng, depth - 1)
  match rng.below(3) {
    0 => :opposite(first)
    1 => :both(first, random_test(edit rng, depth - 1))
    else => :either(first, random_test(edit rng, depth - 1))
  }
}

pub fn reading(id: Int, values: Values) -> Text {
  "{signals[id].name}={signals[id].values[values[id]]}"
}

// Gives each of these signals a value, and writes the changes among some that no rule names.
pub fn random_changes(edit rng: Rng, ids: [Int], edit values: Values) -> Text {
  var changes = List<Text>()
  for id in ids {
    if rng.chance(0.1) { changes.push("unnamed={rng.below(2)}") }
    values[id] = rng.below(signals[id].values.size)
    exponent = if signals[id].is_number and rng.chance(0.2) { "e0" } else { "" }
    changes.push(reading(id, values) + exponent)
  }

  changes.join(" ")
}
