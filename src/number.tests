fn shown(text: Str) -> Text? { parse(text)?.text() }

test shown {
  "12.0"                     => "12"
  "-0.25"                    => "-0.25"
  "1e300"                    => "1e+300"
  "-9007199254740993"        => "-9007199254740993"
  "1.8446744073709551616e19" => "18446744073709551616"
}

// Lists each relation that holds, which should be just one.
fn order(left: Str, right: Str) -> Text? {
  (one, other) = (try parse(left), try parse(right))
  var symbols = ""
  if one.is_below(other) { symbols.add("<") }
  if one == other { symbols.add("=") }
  if other.is_below(one) { symbols.add(">") }
  symbols
}

test order {
  "0.1", "0.10000000000000001"             => "="
  "-0.0", "0"                              => "="
  "1e19", "10000000000000000000"           => "="
  "9007199254740991", "9007199254740991.5" => "<"
  "9007199254740991.5", "9007199254740992" => "<"
  "-1e300", "0.5"                          => "<"
  "1e300", "-1e300"                        => ">"
}

test "a large number has at most as many digits as the largest float" {
  expect parse(F64.max_value().to_fixed(6)) is not none
  expect parse("1".repeat(309)) is not none
  expect parse("1".repeat(309) + ".1") is none
}
