fn value_of(text: Str) -> Value? {
  var input = scanner(text)
  read_value(edit input) catch _ { return none }
}

fn number_in(text: Str) -> Text? {
  :number(amount) = (try value_of(text)) else return none
  amount.text()
}

expect number_in("1") == "1"
expect number_in(" -12.5") == "-12.5"
expect number_in("1e+3") == "1000"

test value_of {
  "on"          => :word("on")
  "gear_2 # hi" => :word("gear_2")
  "2nd"         => none
  "1e999"       => none
  "# on"        => none
  ""            => none
}

test "a name has at most 128 characters" {
  expect value_of("a".repeat(128)) == :word("a".repeat(128))
  expect value_of("a".repeat(129)) is none
}

test "a keyword is a whole word" {
  var input = scanner("notch not")
  expect not eat_keyword(edit input, "not")
  expect read_name(edit input) == "notch"
  expect eat_keyword(edit input, "not")
}
