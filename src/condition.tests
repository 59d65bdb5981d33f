// Says whether a condition holds when volts is 12 and gear is park, or else what's wrong with it.
fn answer(text: Str) -> Text {
  var signals = Signals(), input = syntax.scanner(text)
  signals.set(
    signals.find_or_add("volts", :number),
    :number(number.parse("12") else panic("a number")),
  )
  signals.set(signals.find_or_add("gear", :word), :word("park"))
  var mentions = Mentions {}
  condition = parse(edit input, edit signals, edit mentions) catch e {
    return "{e.column}: {e.message}"
  }

  input.expect_end()
  "{condition.holds(signals)}"
}

fn answers(symbol: Str) -> Text {
  ["11.9", "12.0", "12.1"].map(number => answer("volts {symbol} {number}")).join(" ")
}

test answers {
  "==" => "false true false"
  "!=" => "true false true"
  "<"  => "false false true"
  "<=" => "false true true"
  ">"  => "true false false"
  ">=" => "true true false"
}

test answer {
  "gear == park"                                  => "true"
  "gear==Park"                                    => "false"
  "gear != drive"                                 => "true"
  "gear == park and volts > 12"                   => "false"
  "gear == drive or volts >= 12"                  => "true"
  "gear == park or gear == drive and volts < 0"   => "true"
  "(gear == park or gear == drive) and volts < 0" => "false"
  "not gear == park and volts < 0"                => "false"
  "not (gear == park and volts < 0)"              => "true"
  "gear > park"                                   => "8: expected a number after `>`"
  "gear == 1"                                     => "9: expected a word for gear"
  "volts != limit"                                => "10: expected a number for volts"
  "volts = 1"                                     => "7: expected one of == != < <= > >="
  "(volts > 1"                                    => "11: expected `)`"
  "volts > 1 and"                                 => "14: expected a name"
}

test "a word in quotes is just like the bare word" {
  rest = each("", " and volts > 12", " or volts > 1")
  symbol = each("==", "!=", "<")
  word = each("park", "Park", "_half-way.2", "and", "w".repeat(128))
  expect answer("gear {symbol} \"{word}\"{rest}") == answer("gear {symbol} {word}{rest}")
}

test "quotes hold one word, and nothing else" {
  expect answer(`gear == ""`) == "10: expected a word after the quote"
  expect answer(`gear == "12"`) == "10: expected a word after the quote"
  expect answer(`volts == "12"`) == "11: expected a word after the quote"
  expect answer(`gear == " park"`) == "10: expected a word after the quote"
  expect answer(`gear == "#park"`) == "10: expected a word after the quote"
  expect answer(`gear == "a b"`) == "11: expected a closing quote"
  expect answer(`gear == "park "`) == "14: expected a closing quote"
  expect answer(`gear == "park`) == "14: expected a closing quote"
  expect answer("gear == \"{"w".repeat(129)}\"") == "10: a name can have at most 128 characters"
  expect answer(`volts == "park"`) == "10: expected a number for volts"
  expect answer(`"gear" == park`) == "1: expected a name"
}

test "a condition nests at most 32 deep" {
  expect answer("{"(".repeat(32)}volts > 1{")".repeat(32)}") == "true"
  expect answer("(".repeat(9999)) == "34: a condition can nest at most 32 deep"
  expect answer("not ".repeat(9999)).ends_with("a condition can nest at most 32 deep")
}

test "a condition knows its size, and names each signal once" {
  var signals = Signals()
  var input = syntax.scanner("a > 1 and not (b == on or a > 5)")
  var ids = Set<Id>(), mentions = Mentions {}
  condition = parse(edit input, edit signals, edit mentions)
  condition.add_signals_to(edit ids)
  expect condition.term_count() == 4
  expect ids.keys().map(id => copy signals.name(id)) == ["a", "b"]
}

type Shift = Int where 0 <= it <= 70
type Offset = Int where -3 <= it <= 3

test "whole numbers of any size are compared and shown exactly, however they're written" (
  shift: Shift,
  is_negative: Bool,
  offsets: (Offset, Offset),
) {
  base = (i128(1) << shift) * if is_negative { -1 } else { 1 }
  (actual, wanted) = (base + offsets.0, base + offsets.1)

  var signals = Signals(), sent = "{actual}{each("", ".0", "0e-1")}"
  var value_input = syntax.scanner(sent)
  id = signals.find_or_add("n", :number)
  signals.set(id, syntax.read_value(edit value_input))
  expect signals.value(id).text() == "{actual}"

  for (symbol, is_true) in [
    ("==", actual == wanted),
    ("!=", actual != wanted),
    ("<", actual < wanted),
    ("<=", actual <= wanted),
    (">", actual > wanted),
    (">=", actual >= wanted),
  ] {
    text = "n {symbol} {wanted}"
    var input = syntax.scanner(text), mentions = Mentions {}
    condition = parse(edit input, edit signals, edit mentions)
    expect condition.holds(signals) == is_true
  }
}
